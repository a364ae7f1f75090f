// Made-up herds for the other modules' tests.
import random
import ./old_module { Record, Sex }
import ./pedigree { Pedigree }

pub fn male(id: Str, take sire: Text? = none, take dam: Text? = none) -> Record {
  Record { id, sex: :male, sire, dam }
}

pub fn female(id: Str, take sire: Text? = none, take dam: Text? = none) -> Record {
  Record { id, sex: :female, sire, dam }
}

// m0 and f0 are founders, and each later pair, such as m1 and f1, are children of the pair before.
pub fn sibling_line(generations: Int) -> List<Record> {
  var records: List<Record> = [male("m0"), female("f0")]
  for n in 0..generations {
    records.push(male("m{n + 1}", "m{n}", "f{n}"))
    records.push(female("f{n + 1}", "m{n}", "f{n}"))
  }

  records
}

// One animal and its 14 ancestors, numbered as in a pedigree chart: the parents of 1 are 2 and 3,
// and those of n are 2n and 2n + 1. The ancestor numbered `gap` is left blank in its child's
// record. The great-grandparents are all by `patriarch`, and no ancestor is available.
pub fn family_tree(prefix: Str, sex: Sex, gap: Int?, patriarch: Text?) -> List<Record> {
  List.filled_by(15, at => {
    n = at + 1
    Record {
      id: "{prefix}{n}",
      sex: if n == 1 { sex } else if n % 2 == 0 { :male } else { :female },
      sire: if n >= 8 { patriarch } else if gap == 2 * n { none } else { "{prefix}{2 * n}" },
      dam: if n >= 8 or gap == 2 * n + 1 { none } else { "{prefix}{2 * n + 1}" },
      is_available: n == 1,
    }
  })
}

pub type HerdSize = Int where 2 <= it <= 32

// Each parent is any earlier animal of the right sex, so generations overlap, or now and then is
// unknown. Neither the ids nor the order of the records follow the animals' ages.
pub fn random_herd(seed: u64, size: HerdSize) -> List<Record> {
  var rng = random.new(seed), ids = List.filled_by(size, n => "a{n}")
  rng.shuffle(edit ids)
  var records = List<Record>(), males = List<Text>(), females = List<Text>()
  for at, id in ids {
    sire = random_parent(edit rng, males)
    dam = random_parent(edit rng, females)
    is_available = rng.below(5) > 0
    if at % 2 == 0 {
      records.push(Record { ..male(id, sire, dam), is_available })
      males.push(id)
    } else {
      records.push(female(id, sire, dam))
      females.push(id)
    }
  }

  rng.shuffle(edit records)
  records
}

// Recent animals are likelier, which makes for deep pedigrees.
fn random_parent(edit rng: random.Rng, ids: [Text]) -> Text? {
  if ids.size < 2 or rng.below(12) == 0 { return none }
  ids[max(rng.below(ids.size), rng.below(ids.size))]
}

// Four generations, each bred from the last, and wide enough that many matches are allowed. Only
// the youngest are available, about four of each sex, and any animal may have a limit.
pub fn breeding_herd(seed: u64) -> List<Record> {
  var rng = random.new(seed), records = List<Record>()
  width = 10 + rng.below(15)
  for generation in 0..4 {
    for n in 0..if generation == 3 { 4 } else { width } {
      for sex in Sex.all {
        is_founder = generation == 0
        sire = "male{rng.below(width) * 4 + generation - 1}"
        dam = "female{rng.below(width) * 4 + generation - 1}"
        records.push(Record {
          id: "{sex.name}{n * 4 + generation}",
          sex,
          sire: if is_founder or rng.below(30) == 0 { none } else { sire },
          dam: if is_founder or rng.below(30) == 0 { none } else { dam },
          is_available: generation == 3 and rng.below(8) > 0,
          max_females: if rng.below(4) == 0 { u16(rng.below(4)) } else { none },
        })
      }
    }
  }

  rng.shuffle(edit records)
  records
}

// Up to three pairs of a female's id and a male's. They're mostly of available animals, and may
// repeat or clash.
pub fn random_bookings(seed: u64, records: [Record]) -> List<(Text, Text)> {
  var rng = random.new(~seed)
  List.filled_by(1 + rng.below(3), _ => {
    (random_id(edit rng, records, :female), random_id(edit rng, records, :male))
  })
}

fn random_id(edit rng: random.Rng, records: [Record], sex: Sex) -> Text {
  all = records.filter(record => record.sex == sex)
  available = all.filter(record => record.is_available)
  pool = if available.is_empty() or rng.below(8) == 0 { all } else { available }
  pool[rng.below(pool.size)].id
}

// The ids of an animal and of all its ancestors, worked out plainly from the records.
pub fn lineage(records: [Record], id: Str) -> Set<Text> {
  record = records.first_where(record => record.id == id) else panic("{id} has a record")
  var ids = Set.of([record.id])
  if record.sire is some(sire) { ids.add_all(lineage(records, sire)) }
  if record.dam is some(dam) { ids.add_all(lineage(records, dam)) }
  ids
}

pub fn position(herd: Pedigree, id: Str) -> Size { herd.find_id(id) else panic("{id} is missing") }
