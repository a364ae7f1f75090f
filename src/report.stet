// The words that a breeder reads.
import printf
import ./old_module { Record }
import ./pedigree { Link, Pedigree, Problem }

// Records may come from other farms, so their text mustn't be able to steer the terminal.
pub fn safe(text: Str) -> Text { printf.replace_control_chars(text) }

fn label(record: Record) -> Text {
  safe(if record.name.is_empty() { record.id } else { "{record.name} ({record.id})" })
}

fn link_line(link: Link) -> Text {
  "{safe(link.child.source)}: the {link.role.name} of {label(link.child)} is {safe(link.parent)}"
}

fn problem_text(problem: Problem) -> Text {
  match problem {
    :own_ancestor(links) => {
      steps = links.map(link => "\n  {link_line(link)}").join("")
      "{label(links[0].child)} is listed as its own ancestor:{steps}"
    }
    :duplicate(first, again) =>
      safe("{again.source}: the id {again.id} is already used at {first.source}")
    :missing_parent(link) => "{link_line(link)}, who has no record"
    :wrong_sex(link) => "{link_line(link)}, who isn't {link.role.sex.name}"
  }
}

pub fn problems(found: [Problem]) -> Text {
  "the records can't be used.\n{found.map(problem_text).join("\n")}"
}

pub fn summary(herd: Pedigree) -> Text {
  animals = herd.size().with_noun("animal", "animals")
  generations = herd.generation_count().with_noun("generation", "generations")
  gaps = herd.animals.count(animal => animal.sire is none or animal.dam is none)
  "The pedigree is sound: {animals} in {generations}, {gaps} with an unknown parent.\n"
}
