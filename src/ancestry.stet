// Which ancestors two animals share, and how much of an animal's ancestry is on record.
import ./pedigree { Animal, Pedigree }

spec fn is_parent(parent: Int, child: Animal) -> Bool {
  (child.sire is some(sire) and sire == parent) or (child.dam is some(dam) and dam == parent)
}

// An animal's lineage is the animal itself, and the parents of every animal in its lineage.
pub spec fn in_lineage(herd: Pedigree, animal: Int, other: Int) -> Bool {
  decreases max(herd.animals.size - other, 0)

  if other < 0 { return false }
  other == animal or any child in other + 1..herd.animals.size {
    is_parent(other, herd.animals[child]) and in_lineage(herd, animal, child)
  }
}

// For each animal in this one's lineage, how many generations back it is by the shortest line.
fn generations_back(herd: Pedigree, animal: Size) -> List<Int?> {
  require animal < herd.animals.size
  claim result.size == herd.animals.size
  claim every at in 0..result.size { (result[at] is not none) == in_lineage(herd, animal, at) }

  var back = List<Int?>.filled(herd.animals.size, none)
  back[animal] = 0
  for at in reverse 0..herd.animals.size {
    invariant every other in 0..back.size {
      (back[other] is not none)
        == (other == animal or any child in at..back.size {
          is_parent(other, herd.animals[child]) and in_lineage(herd, animal, child)
        })
    }

    steps = back[at] else continue
    if herd.animals[at].sire is some(sire) { back[sire] = shorter(back[sire], steps + 1) }
    if herd.animals[at].dam is some(dam) { back[dam] = shorter(back[dam], steps + 1) }
  }

  back
}

fn shorter(known: Int?, steps: Int) -> Int { min(known else steps, steps) }

// An ancestor, and how many generations it's behind each of a pair. That's 0 if it's one of them.
pub data Shared { ancestor: Size, behind_sire: Int, behind_dam: Int }

pub spec fn is_shared(herd: Pedigree, sire: Int, dam: Int, other: Int) -> Bool {
  in_lineage(herd, sire, other) and in_lineage(herd, dam, other)
}

pub fn shared(herd: Pedigree, sire: Size, dam: Size) -> List<Shared> {
  claim every found in result { is_shared(herd, sire, dam, found.ancestor) }
  claim every at in 0..herd.animals.size {
    if is_shared(herd, sire, dam, at) { result.any(found => found.ancestor == at) }
  }

  // None is listed twice.
  claim every i in 0..result.size {
    every j in 0..i { result[j].ancestor < result[i].ancestor }
  }

  his = generations_back(herd, sire)
  hers = generations_back(herd, dam)
  var all = List<Shared>()
  for ancestor in 0..herd.animals.size {
    if his[ancestor] is some(behind_sire) and hers[ancestor] is some(behind_dam) {
      all.push(Shared { ancestor, behind_sire, behind_dam })
    }
  }

  all
}

pub fn nearest_first(all: [Shared]) -> List<Shared> {
  claim is_permutation(result, all)

  all.sorted_by(found => found.behind_sire + found.behind_dam)
}

// Two parents, four grandparents and eight great-grandparents.
pub const full_record = 14

// How many of those places are filled. An ancestor who fills two of them counts twice.
pub fn places_filled(herd: Pedigree, animal: Size) -> Int {
  claim (result == full_record) == has_full_generations(herd, animal, 3)

  with_parents(herd, animal, parent => {
    with_parents(herd, parent, grandparent => with_parents(herd, grandparent, _ => 0))
  })
}

// Counts an animal's known parents, and what `behind` counts for each of them.
inline fn with_parents(herd: Pedigree, animal: Size, behind: fn(Size) -> Int) -> Int {
  var count = 0
  if herd.animals[animal].sire is some(sire) { count += 1 + behind(sire) }
  if herd.animals[animal].dam is some(dam) { count += 1 + behind(dam) }
  count
}

pub spec fn has_full_generations(herd: Pedigree, animal: Int, count: Int) -> Bool {
  if count <= 0 { return true }
  0 <= animal < herd.animals.size
    and herd.animals[animal].sire is some(sire)
    and herd.animals[animal].dam is some(dam)
    and has_full_generations(herd, sire, count - 1)
    and has_full_generations(herd, dam, count - 1)
}
