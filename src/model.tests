// What README.md and NOTES.md say is printed, worked out slowly from the records. It shares no code
// with the planner: it follows ids, and its figures are the old module's. Animals have no names
// here.
import ./old_module { Mating, Record }

fn record_of(records: [Record], id: Str) -> Record {
  records.first_where(record => record.id == id) else panic("{id} has a record")
}

fn parents(records: [Record], id: Str) -> List<Text> {
  record = record_of(records, id)
  [record.sire, record.dam].filter_map(parent => parent)
}

fn generation(records: [Record], id: Str) -> Int {
  parents(records, id).map(parent => generation(records, parent) + 1).max() else 0
}

fn known(records: [Record], id: Str, depth: Int = 3) -> Int {
  if depth == 0 { return 0 }
  parents(records, id).sum(parent => 1 + known(records, parent, depth - 1))
}

// The animal and each of its ancestors, with the number of steps back by the shortest line.
fn steps_back(records: [Record], id: Str) -> Map<Text, Int> {
  var steps = Map<Text, Int>(), level: List<Text> = [id], depth = 0
  while not level.is_empty() {
    for each in level { steps[each] = depth }
    level = level.flat_map(each => parents(records, each)).filter(each => not steps.has(each))
    depth += 1
  }

  steps
}

data Kin { id: Text, to_her: Int, to_him: Int }

// A `group` is 0 if well recorded, 1 if thin and 2 for an unknown parent.
data Pairing { sire: Text, coefficient: F64, group: Int, shared: List<Kin> }

fn pairing(records: [Record], sire: Str, dam: Str) -> Pairing {
  his = steps_back(records, sire)
  shared = steps_back(records, dam)
    .filter_map((id, to_her) => his.get(id).map(to_him => Kin { id, to_her, to_him }))
    .sorted_by(kin => (kin.to_her + kin.to_him, generation(records, kin.id), kin.id[..]))
  is_thin = known(records, sire) < 14 or known(records, dam) < 14
  Pairing {
    sire,
    coefficient: old_module.inbreeding(records, [Mating { sire, dam }], 1m)[0],
    group: if parents(records, sire).size < 2 { 2 } else if is_thin { 1 } else { 0 },
    shared,
  }
}

fn Pairing.verdict(self) -> Text {
  if @coefficient >= 0.125 { return "VERY CLOSE" }
  if @coefficient >= 0.0625 { return "CLOSE" }
  if not @shared.is_empty() { return "related" }
  if @group == 0 { "unrelated on record" } else { "CAN'T TELL" }
}

fn Pairing.figure(self) -> Text {
  if @shared.is_empty() {
    return if @group == 0 { "0.00%" } else { "unknown" }
  }

  if @coefficient < 0.0001 {
    return if @group == 0 { "under 0.01%" } else { "above 0%" }
  }

  percent = ((@coefficient * 10_000.0).floor() / 100.0).to_fixed(2)
  if @group == 0 { "{percent}%" } else { "at least {percent}%" }
}

fn Pairing.nearest(self) -> Text {
  names = @shared.first_items(3).map(kin => kin.id).join(", ")
  match @shared.size {
    0 => "none on record"
    1..=3 => names
    else => "{names} and {@shared.size - 3} more"
  }
}

const headings: List<Text> = [
  "Well recorded: three full generations are known on both sides.",
  "Thin ancestry, his or hers: the true figure may be higher.",
  "Unknown parent: not ranked, as any of these may be her close relative.",
]

// Every available male, in the order that he has within his group.
fn in_order(records: [Record], dam: Str) -> List<Pairing> {
  records
    .filter(record => record.sex is :male and record.is_available)
    .map(record => pairing(records, record.id, dam))
    .sorted_by(each => {
      (each.coefficient, -known(records, each.sire), generation(records, each.sire), each.sire[..])
    })
}

// The lines of `rank`, with one space between columns.
pub fn rank(records: [Record], dam: Str) -> List<Text> {
  pairings = in_order(records, dam)
  if pairings.is_empty() { return ["No male is available for {dam}."] }

  var lines: List<Text> = [
    "Sires for {dam}, by how inbred the cria would be.",
    "Her ancestry: {known(records, dam)} of 14 known, back to her great-grandparents.",
  ]
  if known(records, dam) < 14 {
    lines.push("That's too thin to call any male unrelated to her.")
  }

  for group, heading in headings {
    for at, each in pairings.filter(each => each.group == group) {
      if at == 0 {
        lines += ["", heading, "# Sire Inbreeding Verdict Ancestry Shared ancestors"]
      }

      place: Text = if group == 2 { "-" } else { "{at + 1}" }
      ancestry = "{known(records, each.sire)} of 14"
      lines.push("{place} {each.sire} {each.figure()} {each.verdict()} {ancestry} {each.nearest()}")
    }
  }

  lines
}

fn relation(ancestor: Record, steps: Int) -> Text {
  words: List<Text> = if ancestor.sex is :male {
    ["himself", "sire", "grandsire", "great-grandsire"]
  } else {
    ["herself", "dam", "granddam", "great-granddam"]
  }

  words.get(steps) else "{steps} generations back"
}

// The lines of `pair`, with one space between columns.
pub fn pair(records: [Record], sire: Str, dam: Str) -> List<Text> {
  both = pairing(records, sire, dam)
  var lines: List<Text> = ["A cria of {dam} by {sire}"]
  if not record_of(records, sire).is_available { lines.push("He's listed as not available.") }
  lines += ["Inbreeding: {both.figure()}", "Verdict: {both.verdict()}"]
  lines.push("Ancestry: hers {known(records, dam)} of 14, his {known(records, sire)} of 14")
  if both.group == 1 { lines.push("That's thin, so the true figure may be higher.") }
  if both.group == 2 {
    lines.push("He has an unknown parent, and may be her close relative.")
  }

  if both.shared.is_empty() { return lines + ["", "No shared ancestor is on record."] }

  lines += ["", "Shared ancestor To her To him"]
  for kin in both.shared {
    ancestor = record_of(records, kin.id)
    lines.push("{kin.id} {relation(ancestor, kin.to_her)} {relation(ancestor, kin.to_him)}")
  }

  lines
}

fn allowed(records: [Record], dam: Str) -> List<Pairing> {
  in_order(records, dam)
    .filter(each => each.group < 2 and not each.verdict().contains("CLOSE"))
    .sorted_by(each => each.group)
}

fn limit(records: [Record], sire: Str, per_male: Int) -> Int {
  record_of(records, sire).max_females.map(own => Int(own)) else per_male
}

// Tries every plan. They're listed in the order of the last aim, and the sort is stable. Returns
// none if no plan has every booking in it.
fn best_plan(
  records: [Record],
  dams: [Text],
  per_male: Int,
  bookings: [(Text, Text)],
) -> List<(Text, Pairing)>? {
  var plans: List<List<(Text, Pairing)>> = [[]]
  for dam in dams {
    hers = allowed(records, dam)
    plans = plans.flat_map(so_far => {
      with_room = hers.filter(each => {
        so_far.count(made => made.1.sire == each.sire) < limit(records, each.sire, per_male)
      })

      with_room.map(each => so_far + [(dam, each)]) + [so_far]
    })
  }

  plans.retain(each => {
    bookings.all(((dam, sire)) => each.any(made => made.0 == dam and made.1.sire == sire))
  })

  if plans.is_empty() { return none }
  plans.sorted_by(each => {
    (-each.size, each.count(made => made.1.group == 1), each.sum(made => made.1.coefficient))
  })[0]
}

fn titled(title: Str, columns: Str, rows: [Text]) -> List<Text> {
  if rows.is_empty() { [] } else { [Text(""), Text(title), Text(columns)] + rows }
}

// The lines of `plan` with no female named, with one space between columns, or none if it's
// refused. A booking is a female's id and a male's.
pub fn plan(records: [Record], per_male: Int, bookings: [(Text, Text)] = []) -> List<Text>? {
  available = records.filter(record => record.is_available).sorted_by(record => record.id[..])
  usual = available.filter(record => record.sex is :female).map(record => record.id)
  booked = bookings.map(booking => booking.0)
  dams = Set.of(usual + booked).keys().sorted()
  males = available.filter(record => record.sex is :male).map(record => record.id)
  best = try best_plan(records, dams, per_male, bookings)

  var lines: List<Text> = ["Season plan. Females with a sire: {best.size} of {dams.size}."]
  for group in 0..2 {
    rows = best.filter(made => made.1.group == group).map(((dam, each)) => {
      counts = "{known(records, dam)} of 14 {known(records, each.sire)} of 14"
      mark = if booked.has(dam) { " booked" } else { "" }
      "{dam} {each.sire} {each.figure()} {each.verdict()} {counts}{mark}"
    })

    lines += titled(
      headings[group],
      "Female Sire Inbreeding Verdict Her ancestry His ancestry",
      rows,
    )
  }

  without = dams.filter(dam => not best.any(made => made.0 == dam)).map(dam => {
    has_none = allowed(records, dam).is_empty()
    if has_none { "{dam} no male is allowed" } else { "{dam} her allowed males are full" }
  })

  shares = males.filter(sire => parents(records, sire).size == 2).map(sire => {
    "{sire} {best.count(made => made.1.sire == sire)} {limit(records, sire, per_male)}"
  })

  lines += titled("Left without a sire.", "Female Why", without)
  lines += titled("Each male's share.", "Sire Females Limit", shares)
  unused = males.filter(sire => parents(records, sire).size < 2)
  if unused.is_empty() {
    lines
  } else {
    lines + ["", "Not used, for an unknown parent: {unused.join(", ")}"]
  }
}
