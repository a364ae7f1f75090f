import ./herds { female, male }

fn ids(herd: Pedigree, animals: [Size]) -> List<Text> {
  animals.map(at => herd.animals[at].record.id)
}

test "the females are those who are available, or else those named, once each and by id" {
  herd = Pedigree.check([
    Record { ..female("F9"), name: "Luna" },
    Record { ..female("F10", "M1", "F9"), is_available: false },
    female("F2", "M1", "F9"),
    male("M1"),
  ])
  expect ids(herd, females(herd, [])) == ["F2", "F9"]
  expect ids(herd, females(herd, ["luna", "F10", "F9"])) == ["F10", "F9"]
  expect females(herd, ["F2", "M1"]) fails pedigree.NotFound { asked: "M1", .. }
}

fn sires(records: [Record], dams: [Text], per_male: PerMale) -> List<Text> {
  herd = Pedigree.check(records)
  made = plan(herd, Matrix.of(herd), females(herd, dams), per_male)
  List.filled_by(dams.size, at => {
    made.match_for(at).map(judged => herd.animals[judged.sire].record.id) else "-"
  })
}

// Three females share one male, and the general limit is 2.
fn under_own_limit(max_females: u16?) -> Text {
  records = [
    Record { ..male("m", "sire", "dam"), max_females },
    male("sire"),
    female("dam"),
    Record { ..female("a"), max_females: 0 },
    female("b"),
    female("c"),
  ]
  sires(records, ["a", "b", "c"], 2).join("")
}

test under_own_limit {
  none => "mm-"
  0    => "---"
  1    => "m--"
  3    => "mmm"
}

test "a female goes without, rather than have a close, doubtful or unavailable male" {
  records = [
    female("f", "sire", "dam"),
    male("sire", "grandsire", "granddam"),
    female("aunt", "grandsire", "granddam"),
    male("cousin", "outsider", "aunt"),
    male("no dam", "outsider"),
    male("no sire", "Unknown", "stranger"),
    Record { ..male("sold", "outsider", "stranger"), is_available: false },
    male("grandsire"),
    male("outsider"),
    female("dam"),
    female("granddam"),
    female("stranger"),
  ]
  expect sires(records, ["f"], 10) == ["-"]

  distant = [male("half cousin", "outsider", "half aunt"), female("half aunt", "grandsire")]
  expect sires(records[..] + distant, ["f"], 10) == ["half cousin"]
}
