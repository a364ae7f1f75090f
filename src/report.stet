// The words that a breeder reads.
import printf
import ./ancestry { full_record, places_filled }
import ./comparison { Outcome, Row }
import ./kinship
import ./old_module { Record, Sex }
import ./pedigree { Pedigree }
import ./ranking { Evidence, Match, Verdict }
import ./season { Plan }
import ./tables { Column }

const ancestors_per_row = 3

// Records may come from other farms, so their text mustn't be able to steer the terminal.
pub fn safe(text: Str) -> Text { printf.replace_control_chars(text) }

pub fn label(record: Record) -> Text {
  safe(if record.name.is_empty() { record.id } else { "{record.name} ({record.id})" })
}

pub fn label_at(herd: Pedigree, at: Size) -> Text { label(herd.animals[at].record) }

pub fn summary(herd: Pedigree) -> Text {
  animals = herd.size().with_noun("animal", "animals")
  generations = herd.generation_count().with_noun("generation", "generations")
  gaps = herd.animals.count(animal => animal.has_unknown_parent())
  "The pedigree is sound: {animals} in {generations}, {gaps} with an unknown parent.\n"
}

pub table verdict_text(verdict: Verdict) -> Str {
  :unrelated   => "unrelated on record"
  :cannot_tell => "CAN'T TELL"
  :related     => "related"
  :close       => "CLOSE"
  :very_close  => "VERY CLOSE"
}

// Where a warning goes.
type Form =
  | heading   // above a table of `rank` or `plan`
  | sentence  // below the figure in `pair`
  | aside     // at the end of a row of `compare`

table warning(evidence: Evidence, form: Form) -> Str {
  :full           | :heading  => "Well recorded: three full generations are known on both sides."
  :full           | _         => ""
  :thin           | :heading  => "Thin ancestry, his or hers: the true figure may be higher."
  :thin           | :sentence => "That's thin, so the true figure may be higher.\n"
  :thin           | :aside    => " (thin ancestry: may be higher)"
  :unknown_parent | :heading  => "Unknown parent: not ranked, as any of these may be her close relative."
  :unknown_parent | :sentence => "He has an unknown parent, and may be her close relative.\n"
  :unknown_parent | :aside    => " (unknown parent: may be her close relative)"
}

claim every form: Form { warning(:thin, form).contains("may be higher") }

claim every form: Form {
  warning(:unknown_parent, form).contains("may be her close relative")
}

// Only a match that's judged unrelated shows as 0.00%. Rounding down keeps "at least" true.
pub fn figure(judged: Match) -> Text {
  // A doubtful match never gets a bare figure.
  claim if judged.evidence is not :full {
    result == "unknown" or result == "above 0%" or result.starts_with("at least ")
  }

  if judged.verdict is :cannot_tell { return "unknown" }
  hundredths = judged.inbreeding.mul_div(10_000, kinship.one, :floor) else panic("it's at most 1")
  if hundredths == 0 and judged.verdict is not :unrelated {
    return if judged.evidence is :full { "under 0.01%" } else { "above 0%" }
  }

  percent = "{hundredths / 100}.{(hundredths % 100).zero_pad(2)}%"
  if judged.evidence is :full { percent } else { "at least {percent}" }
}

fn known_ancestors(herd: Pedigree, animal: Size) -> Text {
  "{places_filled(herd, animal)} of {full_record}"
}

fn nearest_shared(herd: Pedigree, sire: Size, dam: Size) -> Text {
  shared = ancestry.nearest_first(ancestry.shared(herd, sire, dam))
  if shared.is_empty() { return "none on record" }
  names = shared.first_items(ancestors_per_row).map(found => label_at(herd, found.ancestor))
  others = shared.size - names.size
  if others == 0 { names.join(", ") } else { "{names.join(", ")} and {others} more" }
}

fn ranked_group(herd: Pedigree, dam: Size, matches: [Match], evidence: Evidence) -> Text {
  columns: List<Column> = [
    ("#", :right),
    ("Sire", :left),
    ("Inbreeding", :right),
    ("Verdict", :left),
    ("Ancestry", :right),
    ("Shared ancestors", :left),
  ]
  var rows = List<List<Text>>()
  for at, judged in matches.filter(each => each.evidence == evidence) {
    rows.push([
      if evidence is :unknown_parent { "-" } else { "{at + 1}" },
      label_at(herd, judged.sire),
      figure(judged),
      verdict_text(judged.verdict),
      known_ancestors(herd, judged.sire),
      nearest_shared(herd, judged.sire, dam),
    ])
  }

  tables.section(warning(evidence, :heading), columns, rows)
}

pub fn ranked(herd: Pedigree, dam: Size, matches: [Match]) -> Text {
  if matches.is_empty() { return "No male is available for {label_at(herd, dam)}.\n" }
  var text = "Sires for {label_at(herd, dam)}, by how inbred the cria would be.\n"
  text.add("Her ancestry: {known_ancestors(herd, dam)} known, back to her great-grandparents.\n")
  if places_filled(herd, dam) < full_record {
    text.add("That's too thin to call any male unrelated to her.\n")
  }

  for evidence in Evidence.all { text.add(ranked_group(herd, dam, matches, evidence)) }
  text
}

fn relation(generations_back: Int, sex: Sex) -> Text {
  parent = if sex is :male { "sire" } else { "dam" }
  match generations_back {
    0 => if sex is :male { "himself" } else { "herself" }
    1 => parent
    2 => "grand{parent}"
    3 => "great-grand{parent}"
    else => "{generations_back} generations back"
  }
}

fn shared_table(herd: Pedigree, sire: Size, dam: Size) -> Text {
  shared = ancestry.nearest_first(ancestry.shared(herd, sire, dam))
  if shared.is_empty() { return "No shared ancestor is on record.\n" }
  var rows = List<List<Text>>()
  for found in shared {
    record = herd.animals[found.ancestor].record
    rows.push([
      label(record),
      relation(found.behind_dam, record.sex),
      relation(found.behind_sire, record.sex),
    ])
  }

  tables.format([("Shared ancestor", :left), ("To her", :left), ("To him", :left)], rows)
}

pub fn pair(herd: Pedigree, dam: Size, judged: Match) -> Text {
  claim result.contains(warning(judged.evidence, :sentence))

  sire = judged.sire
  var text = "A cria of {label_at(herd, dam)} by {label_at(herd, sire)}\n"
  if not herd.animals[sire].record.is_available { text.add("He's listed as not available.\n") }
  text.add("Inbreeding: {figure(judged)}\nVerdict: {verdict_text(judged.verdict)}\n")
  text.add("Ancestry: hers {known_ancestors(herd, dam)}, his {known_ancestors(herd, sire)}\n")
  spec warning_at = text.size
  text.add("{warning(judged.evidence, :sentence)}\n{shared_table(herd, sire, dam)}")
  prove appears_at(text.bytes, warning(judged.evidence, :sentence).bytes, warning_at)
  text
}

fn planned_matches(herd: Pedigree, plan: Plan, evidence: Evidence) -> Text {
  columns: List<Column> = [
    ("Female", :left),
    ("Sire", :left),
    ("Inbreeding", :right),
    ("Verdict", :left),
    ("Her ancestry", :right),
    ("His ancestry", :right),
    ("", :left),  // whether she's booked
  ]
  var rows = List<List<Text>>()
  for female, dam in plan.dams {
    if plan.match_for(female) is some(judged) and judged.evidence == evidence {
      rows.push([
        label_at(herd, dam),
        label_at(herd, judged.sire),
        figure(judged),
        verdict_text(judged.verdict),
        known_ancestors(herd, dam),
        known_ancestors(herd, judged.sire),
        if plan.is_booked(female) { "booked" } else { "" },
      ])
    }
  }

  tables.section(warning(evidence, :heading), columns, rows)
}

fn left_without(herd: Pedigree, plan: Plan) -> Text {
  var rows = List<List<Text>>()
  for female, dam in plan.dams {
    if plan.match_for(female) is none {
      has_none = plan.choices.allowed[female].is_empty()
      rows.push([
        label_at(herd, dam),
        if has_none { "no male is allowed" } else { "her allowed males are full" },
      ])
    }
  }

  tables.section("Left without a sire.", [("Female", :left), ("Why", :left)], rows)
}

fn shares(herd: Pedigree, plan: Plan, sires: [Size]) -> Text {
  var rows = List<List<Text>>()
  for sire in sires {
    share = plan.choices.share(plan.picks, sire)
    rows.push([label_at(herd, sire), "{share}", "{plan.choices.limits[sire]}"])
  }

  tables.section(
    "Each male's share.",
    [("Sire", :left), ("Females", :right), ("Limit", :right)],
    rows,
  )
}

fn not_used(herd: Pedigree, sires: [Size]) -> Text {
  if sires.is_empty() { return "" }
  "\nNot used, for an unknown parent: {sires.map(sire => label_at(herd, sire)).join(", ")}\n"
}

pub fn planned(herd: Pedigree, plan: Plan) -> Text {
  var with_sire = 0
  for female in 0..plan.dams.size {
    if plan.match_for(female) is not none { with_sire += 1 }
  }

  males = season.males(herd)
  "Season plan. Females with a sire: {with_sire} of {plan.dams.size}.\n"
    + planned_matches(herd, plan, :full)
    + planned_matches(herd, plan, :thin)
    + left_without(herd, plan)
    + shares(herd, plan, males.usable)
    + not_used(herd, males.unusable)
}

table outcome_text(outcome: Outcome) -> Str {
  :agreed     => "agree"
  :disagreed  => "DIFFER"
  :unfinished => "not compared"
}

fn conclusion(rows: [Row]) -> Text {
  differing = rows.count(row => row.outcome() is :disagreed)
  skipped = rows.count(row => row.outcome() is :unfinished)
  counts = "{rows.size - differing - skipped} agree, {differing} differ, {skipped} not compared"
  match comparison.outcome(rows) {
    :agreed => "The two calculations agree within rounding: {counts}."
    :disagreed => "The two calculations DISAGREE: {counts}."
    :unfinished => "UNFINISHED, as the old module reached --time-limit: {counts}."
  }
}

// `dam` is the female whose matches were compared, or none for the herd's own coefficients.
pub fn compared(herd: Pedigree, dam: Size?, rows: [Row]) -> Text {
  if rows.is_empty() { return "There's no mating to compare.\n" }
  title: Text = if dam is some(at) { "{label_at(herd, at)} with" } else { "Animal" }
  columns: List<Column> = [
    (title, :left),
    ("New coefficient", :left),
    ("Old coefficient", :left),
    ("", :left),  // whether they agree, and any warning
  ]
  var cells = List<List<Text>>()
  for row in rows {
    var remark = Text(outcome_text(row.outcome()))
    if dam is some(at) {
      remark.add(warning(ranking.evidence_for(herd, row.subject, at), :aside))
    }

    cells.push([
      label_at(herd, row.subject),
      row.new_figure.to_fixed(13),
      if row.old_figure is some(old_figure) { old_figure.to_fixed(13) } else { "-" },
      remark,
    ])
  }

  note = "These count only recorded ancestors, so a 0 doesn't mean that a match is safe."
  "{note}\n\n{tables.format(columns, cells)}\n{conclusion(rows)}\n"
}
