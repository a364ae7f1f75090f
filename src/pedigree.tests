import random
import ./herds { HerdSize, female, male }

fn problems(records: [Record]) -> List<Problem> {
  _ = Pedigree.check(records) catch e { return e.problems }
  []
}

expect Pedigree.check([]).generation_count() == 0

test "a generation follows the later parent's" {
  herd = Pedigree.check([male("a", "d", "b"), female("b", "d", "c"), female("c"), male("d")])
  expect herd.animals.map(animal => "{animal.record.id}{animal.generation}")
    == ["c0", "d0", "b1", "a2"]
}

test "each animal keeps the parents that its record names" (seed: u64, size: HerdSize) {
  records = herds.random_herd(seed, size)
  herd = Pedigree.check(records)
  expect herd.size() == size
  for record in records {
    animal = herd.animals[herds.position(herd, record.id)]
    expect animal.record == record
    expect animal.sire.map(at => herd.animals[at].record.id) == record.sire
    expect animal.dam.map(at => herd.animals[at].record.id) == record.dam
  }
}

test "the order of the records makes no difference" (seed: u64, size: HerdSize) {
  records = herds.random_herd(seed, size)
  expect Pedigree.check(records) == Pedigree.check(records.reversed())
  expect Pedigree.check(records) == Pedigree.check(records.sorted_by(record => record.id[..]))
}

test "a changed parent is refused exactly when it makes a loop, which is shown" (
  seed: u64,
  size: HerdSize,
  child_number: u8,
) {
  records = herds.random_herd(seed, size)
  at = Int(child_number) % size
  for parent in records {
    var changed = copy records
    if parent.sex is :male { changed[at].sire = parent.id } else { changed[at].dam = parent.id }
    found = problems(changed)
    if not herds.lineage(records, parent.id).has(records[at].id) {
      expect found == []
      continue
    }

    [:own_ancestor(links)] = found else panic("the loop wasn't found")
    expect links.any(link => link.child == changed[at])
    for step, link in links {
      expect changed.has(link.child)
      expect (if link.role is :sire { link.child.sire } else { link.child.dam }) == link.parent
      expect link.parent == links[(step + 1) % links.size].child.id
    }
  }
}

test "a loop of any length is shown whole, without the animals that only descend from it" {
  length = each(1, 2, 3, 300)
  ring = List.filled_by(length, n => male("r{n}", "r{(n + 1) % length}", "dam"))
  records = [female("cria", "r0"), female("dam")] + ring
  [:own_ancestor(links)] = problems(records) else panic("the loop wasn't found")
  expect links.map(link => link.child.id).sorted() == ring.map(record => record.id).sorted()
  expect problems(records.reversed()) == problems(records)
}

test "an id with two rows is refused, even if they're the same" (seed: u64, size: HerdSize) {
  records = herds.random_herd(seed, size)
  for record in records {
    expect problems(records + [record]) == [:duplicate(record, record)]
  }
}

// One of the eight words that README.md lists, in any mix of capitals.
fn random_stand_in(edit rng: random.Rng) -> Text {
  words: List<Text> = ["unknown", "unk", "none", "n/a", "na", "?", "-", "0"]
  var word = ""
  for c in words[rng.below(words.size)].chars {
    word.add(if rng.below(2) == 0 { "{c}" } else { "{c}".upper_ascii() })
  }

  word
}

test "a stand-in for a parent makes the same pedigree as a blank" (seed: u64, size: HerdSize) {
  records = herds.random_herd(seed, size)
  var rng = random.new(seed), written = copy records
  for edit record in written {
    if record.sire is none and rng.below(4) > 0 { record.sire = random_stand_in(edit rng) }
    if record.dam is none and rng.below(4) > 0 { record.dam = random_stand_in(edit rng) }
  }

  expect Pedigree.check(written) == Pedigree.check(records)
}

test "a row for a stand-in is refused, whether or not it's a parent" (seed: u64, size: HerdSize) {
  records = herds.random_herd(seed, size)
  var rng = random.new(seed)
  row = male(random_stand_in(edit rng))
  expect problems(records + [row]) == [:stand_in(row)]
  expect problems(records + [row, female("cria", row.id)]) == [:stand_in(row)]
  expect problems(records + [row, row]) == [:stand_in(row), :stand_in(row)]
}

test "an id that's only like a stand-in is an ordinary one" {
  id = each("00", "0.0", "O", "NA1", "n.a.", "n/", "??", "--", "un", "unknown sire", "un\u{212a}")
  expect Pedigree.check([male(id), female("cria", id)]).animals[1].sire == 0
  expect problems([female("cria", id)]) is [:missing_parent(_)]
}

test "a loop comes first, even among other problems" {
  expect problems([female("a", "a")]) is [:own_ancestor([_]), :wrong_sex(_)]
  expect problems([male("a"), male("a", "b"), male("b", "a", "x")])
    is [:own_ancestor([_, _]), :duplicate(_, _), :missing_parent(_)]
  expect problems([male("0", "0"), male("a", "a")])
    is [:own_ancestor([Link { parent: "a", .. }]), :stand_in(_)]
}

test "an animal is found by its id, or by a name that's its alone" {
  herd = Pedigree.check([
    Record { ..female("a"), name: "Luna" },
    Record { ..female("b"), name: "a" },
    Record { ..female("c"), name: "Star" },
    Record { ..female("d"), name: "star" },
    Record { ..male("e"), name: "Luna" },
    female("f"),
  ])
  expect herd.find("a", :female) == 0 and herd.find("LUNA", :female) == 0
  expect herd.find("Luna", :male) == 4
  expect herd.find("Star", :female) fails NotFound { namesakes: [_, _], .. }
  expect herd.find(each("e", "", "g"), :female) fails NotFound { namesakes: [], .. }
}
