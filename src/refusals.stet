// What a breeder is told when there's no answer.
import ./bookings { Clash }
import ./old_module { LoadError }
import ./pedigree { Link, NotFound, Pedigree, Problem }
import ./ranking { Match }
import ./report { figure, label, label_at, safe, verdict_text }

pub fn not_loaded(failure: LoadError) -> Text { "can't load the records: {safe(failure.message)}" }

fn link_line(link: Link) -> Text {
  "{safe(link.child.source)}: the {link.role.name} of {label(link.child)} is {safe(link.parent)}"
}

fn problem_text(problem: Problem) -> Text {
  match problem {
    :own_ancestor(links) => {
      steps = links.map(link => "\n  {link_line(link)}").join("")
      "{label(links[0].child)} is listed as its own ancestor:{steps}"
    }
    :stand_in(record) => {
      advice = "remove the row or give the animal another id"
      safe("{record.source}: the id '{record.id}' is a stand-in for an unknown parent, so {advice}")
    }
    :duplicate(first, again) =>
      safe("{again.source}: the id {again.id} is already used at {first.source}")
    :missing_parent(link) => "{link_line(link)}, who has no record"
    :wrong_sex(link) => "{link_line(link)}, who isn't {link.role.sex.name}"
  }
}

pub fn problems(found: [Problem]) -> Text {
  "the records can't be used.\n{found.map(problem_text).join("\n")}"
}

pub fn not_found(failure: NotFound) -> Text {
  if failure.namesakes.is_empty() {
    return safe("there's no {failure.sex.name} with the id or name '{failure.asked}'")
  }

  "that name is shared, so give an id: {failure.namesakes.map(label).join(", ")}"
}

fn why_not_allowed(herd: Pedigree, judged: Match) -> Text {
  if not herd.animals[judged.sire].record.is_available { return "he's listed as not available" }
  if judged.evidence is :unknown_parent { return "he has an unknown parent" }
  "the match is {verdict_text(judged.verdict)} ({figure(judged)})"
}

pub fn unkept(herd: Pedigree, clash: Clash) -> Text {
  why = match clash {
    :two_males(dam, sire, other) =>
      "{label_at(herd, dam)} is booked to both {label_at(herd, sire)} and {label_at(herd, other)}"
    :not_allowed(dam, judged) => {
      booking = "{label_at(herd, dam)} is booked to {label_at(herd, judged.sire)}"
      "{booking}, but {why_not_allowed(herd, judged)}"
    }
    :overbooked(sire, females, limit) => {
      count = females.with_noun("female", "females")
      "{label_at(herd, sire)} is booked for {count}, but his limit is {limit}"
    }
  }

  "the bookings can't be kept: {why}"
}
