import ./herds { HerdSize }

fn row(old_figure: F64?) -> Row { Row { subject: 0, new_figure: 0.25, old_figure } }

expect outcome([row(0.25), row(0.25 + 1e-14)]) == :agreed
expect outcome([row(0.25), row(none)]) == :unfinished

expect outcome([row(each(0.250000001, 0.249999999, F64.infinity(), F64.nan())), row(none)])
  == :disagreed

test "the two agree on shuffled herds whose generations overlap" (seed: u64, size: HerdSize) {
  records = herds.random_herd(seed, size)
  herd = Pedigree.check(records)
  rows = compare(herd, births(herd), 1m)
  expect rows.size == records.count(record => record.sire is not none and record.dam is not none)
  expect outcome(rows) == :agreed
}

// The sire is bred to each daughter in turn, which is deep but has few paths.
test "the two agree where both have to round" {
  var records: List<old_module.Record> = [herds.male("s"), herds.female("d0")]
  for n in 0..100 { records.push(herds.female("d{n + 1}", "s", "d{n}")) }
  herd = Pedigree.check(records)
  expect outcome(compare(herd, births(herd), 1m)) == :agreed
}
