import ./herds { HerdSize, female, male }
import ./old_module { Mating, Record }

fn inbreeding(records: [Record], sire: Str, dam: Str) -> F64 {
  herd = Pedigree.check(records)
  to_float(Matrix.of(herd).between(herds.position(herd, sire), herds.position(herd, dam)))
}

test "a sire bred to his daughter, and then to theirs" {
  records = [female("c", "s", "b"), female("b", "s", "a"), female("a", "s"), male("s")]
  expect ["a", "b", "c"].map(dam => inbreeding(records, "s", dam)) == [0.25, 0.375, 0.4375]
}

test "a pedigree far too deep for the old module follows Wright's recurrence" {
  records = herds.sibling_line(120)
  var previous = 0.0, expected = 0.0
  for n in 0..=120 {
    expect (inbreeding(records, "m{n}", "f{n}") - expected).abs() < 1e-14
    next = (1.0 + 2.0 * expected + previous) / 4.0
    previous = expected
    expected = next
  }
}

// These herds are shallow enough that neither calculation has to round.
test "every possible mating agrees with the old module" (seed: u64, size: HerdSize) {
  records = herds.random_herd(seed, size)
  herd = Pedigree.check(records)
  matrix = Matrix.of(herd)
  var matings = List<Mating>(), coefficients = List<F64>()
  for sire, he in herd.animals {
    for dam, she in herd.animals {
      if he.record.sex is :female or she.record.sex is :male { continue }
      matings.push(Mating { sire: he.record.id, dam: she.record.id })
      coefficients.push(to_float(matrix.between(sire, dam)))
    }
  }

  expect coefficients == old_module.inbreeding(records, matings, 1m)
}
