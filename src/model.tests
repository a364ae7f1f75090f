// What README.md and NOTES.md say is printed, worked out slowly from the records. It shares no code
// with the planner: it follows ids, and its figures are the old module's. Animals have no names
// here.
import ./old_module { Mating, Record }

fn record_of(records: [Record], id: Str) -> Record {
  records.first_where(record => record.id == id) else panic("{id} has a record")
}

fn parents(records: [Record], id: Str) -> List<Text> {
  record = record_of(records, id)
  [record.sire, record.dam].filter_map(parent => parent)
}

fn generation(records: [Record], id: Str) -> Int {
  parents(records, id).map(parent => generation(records, parent) + 1).max() else 0
}

fn known(records: [Record], id: Str, depth: Int = 3) -> Int {
  if depth == 0 { return 0 }
  parents(records, id).sum(parent => 1 + known(records, parent, depth - 1))
}

// The animal and each of its ancestors, with the number of steps back by the shortest line.
fn steps_back(records: [Record], id: Str) -> Map<Text, Int> {
  var steps = Map<Text, Int>(), level: List<Text> = [id], depth = 0
  while not level.is_empty() {
    for each in level { steps[each] = depth }
    level = level.flat_map(each => parents(records, each)).filter(each => not steps.has(each))
    depth += 1
  }

  steps
}

data Kin { id: Text, to_her: Int, to_him: Int }

// A `group` is 0 if well recorded, 1 if thin and 2 for an unknown parent.
data Pairing { sire: Text, coefficient: F64, group: Int, shared: List<Kin> }

fn pairing(records: [Record], sire: Str, dam: Str) -> Pairing {
  his = steps_back(records, sire)
  shared = steps_back(records, dam)
    .filter_map((id, to_her) => his.get(id).map(to_him => Kin { id, to_her, to_him }))
    .sorted_by(kin => (kin.to_her + kin.to_him, generation(records, kin.id), kin.id[..]))
  is_thin = known(records, sire) < 14 or known(records, dam) < 14
  Pairing {
    sire,
    coefficient: old_module.inbreeding(records, [Mating { sire, dam }], 1m)[0],
    group: if parents(records, sire).size < 2 { 2 } else if is_thin { 1 } else { 0 },
    shared,
  }
}

fn Pairing.verdict(self) -> Text {
  if @coefficient >= 0.125 { return "VERY CLOSE" }
  if @coefficient >= 0.0625 { return "CLOSE" }
  if not @shared.is_empty() { return "related" }
  if @group == 0 { "unrelated on record" } else { "CAN'T TELL" }
}

fn Pairing.figure(self) -> Text {
  if @shared.is_empty() {
    return if @group == 0 { "0.00%" } else { "unknown" }
  }

  if @coefficient < 0.0001 {
    return if @group == 0 { "under 0.01%" } else { "above 0%" }
  }

  percent = ((@coefficient * 10_000.0).floor() / 100.0).to_fixed(2)
  if @group == 0 { "{percent}%" } else { "at least {percent}%" }
}

fn Pairing.nearest(self) -> Text {
  names = @shared.first_items(3).map(kin => kin.id).join(", ")
  match @shared.size {
    0 => "none on record"
    1..=3 => names
    else => "{names} and {@shared.size - 3} more"
  }
}

const headings: List<Text> = [
  "Well recorded: three full generations are known on both sides.",
  "Thin ancestry, his or hers: the true figure may be higher.",
  "Unknown parent: not ranked, as any of these may be her close relative.",
]

// The lines of `rank`, with one space between columns.
pub fn rank(records: [Record], dam: Str) -> List<Text> {
  pairings = records
    .filter(record => record.sex is :male and record.is_available)
    .map(record => pairing(records, record.id, dam))
    .sorted_by(each => {
      (each.coefficient, -known(records, each.sire), generation(records, each.sire), each.sire[..])
    })

  if pairings.is_empty() { return ["No male is available for {dam}."] }

  var lines: List<Text> = [
    "Sires for {dam}, by how inbred the cria would be.",
    "Her ancestry: {known(records, dam)} of 14 known, back to her great-grandparents.",
  ]
  if known(records, dam) < 14 {
    lines.push("That's too thin to call any male unrelated to her.")
  }

  for group, heading in headings {
    for at, each in pairings.filter(each => each.group == group) {
      if at == 0 {
        lines += ["", heading, "# Sire Inbreeding Verdict Ancestry Shared ancestors"]
      }

      place: Text = if group == 2 { "-" } else { "{at + 1}" }
      ancestry = "{known(records, each.sire)} of 14"
      lines.push("{place} {each.sire} {each.figure()} {each.verdict()} {ancestry} {each.nearest()}")
    }
  }

  lines
}

fn relation(ancestor: Record, steps: Int) -> Text {
  words: List<Text> = if ancestor.sex is :male {
    ["himself", "sire", "grandsire", "great-grandsire"]
  } else {
    ["herself", "dam", "granddam", "great-granddam"]
  }

  words.get(steps) else "{steps} generations back"
}

// The lines of `pair`, with one space between columns.
pub fn pair(records: [Record], sire: Str, dam: Str) -> List<Text> {
  both = pairing(records, sire, dam)
  var lines: List<Text> = ["A cria of {dam} by {sire}"]
  if not record_of(records, sire).is_available { lines.push("He's listed as not available.") }
  lines += ["Inbreeding: {both.figure()}", "Verdict: {both.verdict()}"]
  lines.push("Ancestry: hers {known(records, dam)} of 14, his {known(records, sire)} of 14")
  if both.group == 1 { lines.push("That's thin, so the true figure may be higher.") }
  if both.group == 2 {
    lines.push("He has an unknown parent, and may be her close relative.")
  }

  if both.shared.is_empty() { return lines + ["", "No shared ancestor is on record."] }

  lines += ["", "Shared ancestor To her To him"]
  for kin in both.shared {
    ancestor = record_of(records, kin.id)
    lines.push("{kin.id} {relation(ancestor, kin.to_her)} {relation(ancestor, kin.to_him)}")
  }

  lines
}
