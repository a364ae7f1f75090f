// Made-up herds for the other modules' tests.
import ./old_module { Record }

pub fn male(id: Str, take sire: Text? = none, take dam: Text? = none) -> Record {
  Record { id, sex: :male, sire, dam }
}

pub fn female(id: Str, take sire: Text? = none, take dam: Text? = none) -> Record {
  Record { id, sex: :female, sire, dam }
}

// m0 and f0 are founders, and each later pair, such as m1 and f1, are children of the pair before.
pub fn sibling_line(generations: Int) -> List<Record> {
  var records: List<Record> = [male("m0"), female("f0")]
  for n in 0..generations {
    records.push(male("m{n + 1}", "m{n}", "f{n}"))
    records.push(female("f{n + 1}", "m{n}", "f{n}"))
  }

  records
}
