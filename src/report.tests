import ./bookings { find_bookings }
import ./herds { HerdSize, female, male }
import ./kinship { Coefficient, Matrix }
import ./model
import ./refusals

fn ranking_text(records: [Record], dam_id: Str) -> Text {
  herd = Pedigree.check(records)
  dam = herds.position(herd, dam_id)
  ranked(herd, dam, ranking.rank(herd, Matrix.of(herd), dam))
}

test "a male with an unknown parent is never shown as a safe match" (seed: u64, size: HerdSize) {
  records = herds.random_herd(seed, size)
  doubtful = records.filter(record => {
    record.sex is :male and record.is_available and (record.sire is none or record.dam is none)
  })

  for dam in records.filter(record => record.sex is :female) {
    text = ranking_text(records, dam.id)
    (ranked_part, rest) = text.cut_text("Unknown parent: not ranked")
    for sire in doubtful {
      expect not ranked_part.lines().any(line => line.words().get(1) == sire.id)
      row = (rest else "").lines().first_where(line => line.words().get(1) == sire.id)
        else panic("{sire.id} isn't listed")
      expect row.contains("CAN'T TELL") or row.contains("at least")
      expect not row.contains("unrelated") and not row.contains(" 0.00%")
    }
  }
}

fn squeezed(text: Str) -> List<Text> { text.lines().map(line => line.words().list().join(" ")) }

// The two outsiders are well recorded, which few animals in a random herd are.
test "rank and pair print what a plain model does" (seed: u64, size: HerdSize, choice: u8) {
  set_time_limit(120s)
  records = herds.random_herd(seed, size)
    + herds.family_tree("his", :male, none, none)
    + herds.family_tree("her", :female, none, none)
  herd = Pedigree.check(records)
  matrix = Matrix.of(herd)
  dams = records.filter(record => record.sex is :female and record.is_available)
  dam_id = dams[Int(choice) % dams.size].id
  expect squeezed(ranking_text(records, dam_id)) == model.rank(records, dam_id)

  dam = herds.position(herd, dam_id)
  for sire, animal in herd.animals {
    if animal.record.sex is :female { continue }
    expect squeezed(pair(herd, dam, ranking.judge(herd, matrix, sire, dam)))
      == model.pair(records, animal.record.id, dam_id)
  }
}

// The plan, or why there's none.
fn plan_text(records: [Record], per_male: season.PerMale, asked: [(Text, Text)] = []) -> Text {
  herd = Pedigree.check(records)
  bookings = find_bookings(herd, asked)
  dams = season.females(herd, [], bookings)
  plan = season.plan(herd, Matrix.of(herd), dams, bookings, per_male) catch clash {
    return refusals.unkept(herd, clash)
  }

  planned(herd, plan)
}

test "plan prints or refuses what a plain model does, with bookings or without" (
  seed: u64,
  is_tight: Bool,
) {
  set_time_limit(120s)
  records = herds.breeding_herd(seed)
  per_male = if is_tight { 1 } else { 2 }
  for bookings in [List<(Text, Text)>(), herds.random_bookings(seed, records)] {
    text = plan_text(records, per_male, bookings)
    if model.plan(records, per_male, bookings) is some(lines) {
      expect squeezed(text) == lines
    } else {
      expect not bookings.is_empty() and text.starts_with("the bookings can't be kept: ")
    }

    // The order of the records and of the bookings makes no difference, and nor do repeats.
    expect plan_text(records.reversed(), per_male, bookings.reversed() + bookings) == text
  }
}

test "a plan doesn't let a name steer the terminal" {
  records = [male("s"), female("d"), male("m", "s", "d"), female("f")]
  expect not plan_text(records.map(record => Record { ..record, name: "\x1b[2J" }), 1)
    .contains("\x1b")
}

test "a refusal of bookings doesn't let a name steer the terminal" {
  records = [male("s"), female("d"), male("m", "s", "d"), female("f"), female("g")]
  named = records.map(record => Record { ..record, name: "\x1b[2J" })
  second = each(("f", "s"), ("d", "m"), ("g", "m"))
  text = plan_text(named, 1, [("f", "m"), (second.0, second.1)])
  expect text.starts_with("the bookings can't be kept: ") and not text.contains("\x1b")
}

test "pair lists every shared ancestor, however many there are" {
  herd = Pedigree.check(herds.sibling_line(600))
  dam = herds.position(herd, "f600")
  judged = ranking.judge(herd, Matrix.of(herd), herds.position(herd, "m600"), dam)
  (_, listed) = pair(herd, dam, judged).cut_text("To him\n")
  expect (listed else "").lines().map(line => Text(line.cut(' ').0)).sorted()
    == herds.sibling_line(599).map(record => record.id).sorted()
}

fn related_figure(inbreeding: Coefficient, evidence: Evidence) -> Text {
  figure(Match { sire: 0, inbreeding, evidence, verdict: :related })
}

const under_a_hundredth = kinship.one / 10_000

expect related_figure(each(0, 1, under_a_hundredth), :full) == "under 0.01%"
expect related_figure(each(0, 1, under_a_hundredth), each(:thin, :unknown_parent)) == "above 0%"
expect related_figure(under_a_hundredth + 1, :full) == "0.01%"
expect related_figure(kinship.one / 16 - 1, :thin) == "at least 6.24%"
expect related_figure(kinship.one, :full) == "100.00%"

expect ranking_text([female("a")], "a") == "No male is available for a.\n"
expect ranking_text([female("a"), male("b")], "a").contains("too thin to call any male unrelated")
expect not ranking_text([Record { ..female("a"), name: "\x1b[2J" }], "a").contains("\x1b")

expect relation(0, :male) == "himself" and relation(0, :female) == "herself"
expect relation(1, :female) == "dam"

test "a disagreement is shown, even if the comparison didn't finish" {
  herd = Pedigree.check([female("a"), female("b")])
  rows = [
    Row { subject: 0, new_figure: 0.25, old_figure: 0.5 },
    Row { subject: 1, new_figure: 0.0, old_figure: none },
  ]
  expect compared(herd, none, rows) == """
    These count only recorded ancestors, so a 0 doesn't mean that a match is safe.

    Animal  New coefficient  Old coefficient
    a       0.2500000000000  0.5000000000000  DIFFER
    b       0.0000000000000  -                not compared

    The two calculations DISAGREE: 0 agree, 1 differ, 1 not compared.

    """
}
