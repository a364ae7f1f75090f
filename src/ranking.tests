import grants
import ./herds { female, male, position }
import ./old_module { Record }

fn verdicts(records: [Record], dam: Str) -> List<Text> {
  herd = Pedigree.check(records)
  rank(herd, Matrix.of(herd), position(herd, dam))
    .map(each => "{herd.animals[each.sire].record.id} {each.evidence.name} {each.verdict.name}")
}

fn farm() -> List<Record> { old_module.load(grants.readable("testdata/farm")) }

test "males of thin or unknown ancestry come after the rest, whatever their figures" {
  expect verdicts(farm(), "H16") == [
    "R15 full unrelated",
    "H21 full related",
    "H20 full close",
    "H19 full very_close",
    "H17 full very_close",
    "R13 thin cannot_tell",
    "H22 thin close",
    "H13 thin very_close",
    "H24 unknown_parent cannot_tell",
    "H23 unknown_parent cannot_tell",
  ]
}

test "no male is unrelated to a female whose own parents are unknown" {
  found = verdicts(farm() + [female("bought")], "bought")
  expect found.size == 10 and found.all(line => line.ends_with("cannot_tell"))
}

test "a male of unknown parents is still known to be his daughter's father" {
  expect verdicts([male("s"), female("d", "s")], "d") == ["s unknown_parent very_close"]
}

test "an ancestor too distant to register still makes a pair related" {
  var records: List<Record> = [male("root")]
  for side in ["his", "her"] {
    for n in 0..40 {
      sire: Text = if n == 0 { "root" } else { "{side}{n - 1}" }
      records.push(male("{side}{n}", sire, "{side} dam"))
    }

    records.extend([female("{side} dam"), female("{side} daughter", "{side}39", "{side} dam")])
  }

  herd = Pedigree.check(records)
  judged = judge(herd, Matrix.of(herd), position(herd, "his39"), position(herd, "her daughter"))
  expect judged.inbreeding == 0 and judged.verdict is :related
}

expect verdicts([female("alone")], "alone") == []

test "CLOSE starts at exactly 6.25%, and VERY CLOSE at exactly 12.5%" {
  evidence = each(Evidence.all)
  edges = [(1 << 56) - 1, 1 << 56, (1 << 57) - 1, 1 << 57]
  expect edges.map(inbreeding => verdict_for(inbreeding, true, evidence))
    == [:related, :close, :close, :very_close]
}

// The verdict on s for f1, whose dam is f2, and so on. He's the sire of those from `first` to
// `last`, and being the sire of the nth adds 2^-(n + 1).
fn verdict_on_forefather(first: Int, last: Int) -> Verdict {
  var records: List<Record> = [male("s"), female("f{last + 1}")]
  for n in 1..first { records.push(female("f{n}", none, "f{n + 1}")) }
  for n in first..=last { records.push(female("f{n}", "s", "f{n + 1}")) }
  herd = Pedigree.check(records)
  judge(herd, Matrix.of(herd), position(herd, "s"), position(herd, "f1")).verdict
}

test verdict_on_forefather {
  4, 30 => :related     // just under 6.25%
  3, 3  => :close       // 6.25%
  3, 30 => :close       // just under 12.5%
  2, 2  => :very_close  // 12.5%
}
