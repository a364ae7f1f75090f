import ./bookings { Clash }
import ./herds { female, male }
import ./old_module { Record }

fn ids(herd: Pedigree, animals: [Size]) -> List<Text> {
  animals.map(at => herd.animals[at].record.id)
}

fn booking(herd: Pedigree, dam: Str, sire: Str) -> Booking {
  Booking { dam: herds.position(herd, dam), sire: herds.position(herd, sire) }
}

test "the females are those who are available, or else those named, once each and by id" {
  herd = Pedigree.check([
    Record { ..female("F9"), name: "Luna" },
    Record { ..female("F10", "M1", "F9"), is_available: false },
    female("F2", "M1", "F9"),
    male("M1"),
  ])
  expect ids(herd, females(herd, [], [])) == ["F2", "F9"]
  expect ids(herd, females(herd, ["luna", "F10", "F9"], [])) == ["F10", "F9"]
  expect females(herd, ["F2", "M1"], []) fails pedigree.NotFound { asked: "M1", .. }

  // Booking a female adds her, and doesn't count as naming her.
  booked = [booking(herd, "F10", "M1"), booking(herd, "F9", "M1")]
  expect ids(herd, females(herd, [], booked)) == ["F10", "F2", "F9"]
  expect ids(herd, females(herd, ["Luna"], booked)) == ["F10", "F9"]
}

fn sires(
  records: [Record],
  dams: [Text],
  per_male: PerMale,
  booked: [(Text, Text)] = [],
) -> List<Text> {
  herd = Pedigree.check(records)
  bookings = booked.map(((dam, sire)) => booking(herd, dam, sire))
  made = plan(herd, Matrix.of(herd), females(herd, dams, bookings), bookings, per_male)
  List.filled_by(dams.size, at => {
    made.match_for(at).map(judged => herd.animals[judged.sire].record.id) else "-"
  })
}

// Three females share one male, and the general limit is 2.
fn under_own_limit(max_females: u16?) -> Text {
  records = [
    Record { ..male("m", "sire", "dam"), max_females },
    male("sire"),
    female("dam"),
    Record { ..female("a"), max_females: 0 },
    female("b"),
    female("c"),
  ]
  sires(records, ["a", "b", "c"], 2).join("")
}

test under_own_limit {
  none => "mm-"
  0    => "---"
  1    => "m--"
  3    => "mmm"
}

test "a female goes without, rather than have a close, doubtful or unavailable male" {
  records = [
    female("f", "sire", "dam"),
    male("sire", "grandsire", "granddam"),
    female("aunt", "grandsire", "granddam"),
    male("cousin", "outsider", "aunt"),
    male("no dam", "outsider"),
    male("no sire", "Unknown", "stranger"),
    Record { ..male("sold", "outsider", "stranger"), is_available: false },
    male("grandsire"),
    male("outsider"),
    female("dam"),
    female("granddam"),
    female("stranger"),
  ]
  expect sires(records, ["f"], 10) == ["-"]

  distant = [male("half cousin", "outsider", "half aunt"), female("half aunt", "grandsire")]
  expect sires(records[..] + distant, ["f"], 10) == ["half cousin"]
}

// Three females and two males, none of them related. All would rather have m than n.
fn with_booked(booked: [(Text, Text)]) -> Text {
  males = [male("m", "sire", "dam"), male("n", "sire", "dam"), male("sire")]
  records = males[..] + [female("dam"), female("a"), female("b"), female("c")]
  sires(records, ["a", "b", "c"], 1, booked).join("")
}

expect with_booked([]) == "mn-"
expect with_booked([("a", "n")]) == "nm-"
expect with_booked([("c", "m")]) == "n-m"
expect with_booked([("c", "m"), ("b", "n"), ("c", "m")]) == "-nm"
expect with_booked([("a", "m"), ("a", "m"), ("a", "n")]) fails Clash.two_males(_, _, _)
expect with_booked([("a", "m"), ("b", "m")]) fails Clash.overbooked(_, 2, 1)
expect with_booked([("a", "sire")]) fails Clash.not_allowed(_, _)
