import ./herds { HerdSize, female, male, position }
import ./kinship { Matrix }

test "shared ancestors are those in both lineages, and any of them makes for inbreeding" (
  seed: u64,
  size: HerdSize,
) {
  records = herds.random_herd(seed, size)
  herd = Pedigree.check(records)
  matrix = Matrix.of(herd)
  dam = position(herd, "a0")
  hers = herds.lineage(records, "a0")
  for sire, animal in herd.animals {
    ids = shared(herd, sire, dam).map(found => herd.animals[found.ancestor].record.id)
    expect ids.sorted()
      == herds.lineage(records, animal.record.id).intersection(hers).keys().sorted()
    expect ids.is_empty() == (matrix.between(sire, dam) == 0)
  }
}

test "an ancestor is as near as its shortest line, and may be one of the pair" {
  herd = Pedigree.check([female("c", "s", "b"), female("b", "s"), male("s", "g"), male("g")])
  expect nearest_first(shared(herd, position(herd, "s"), position(herd, "c"))) == [
    Shared { ancestor: position(herd, "s"), behind_sire: 0, behind_dam: 1 },
    Shared { ancestor: position(herd, "g"), behind_sire: 1, behind_dam: 2 },
  ]
}

test "places are counted for three generations" {
  herd = Pedigree.check(herds.sibling_line(4) + [male("half", none, "f4")])
  expect ["m0", "m1", "m2", "m3", "m4", "half"].map(id => places_filled(herd, position(herd, id)))
    == [0, 2, 6, 14, 14, 7]
}
