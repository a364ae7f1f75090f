// Checks that the records make sense together, and puts the animals in order of generation.
part proofs/pedigree

import graph
import unicode
import ./old_module { Record, Sex }

// What breeders write where a parent isn't known.
const stand_ins: List<Text> = ["unknown", "unk", "none", "n/a", "na", "?", "-", "0"]

fn is_stand_in(id: Str) -> Bool { stand_ins.has(id.lower_ascii()) }

// The record as it would be with a blank in place of each parent that's a stand-in.
fn with_blanks(record: Record) -> Record {
  claim result == Record { ..record, sire: result.sire, dam: result.dam }
  claim result.sire == if record.sire is some(id) and is_stand_in(id) { none } else { record.sire }
  claim result.dam == if record.dam is some(id) and is_stand_in(id) { none } else { record.dam }

  Record { ..record, sire: named_parent(record.sire), dam: named_parent(record.dam) }
}

fn named_parent(cell: Text?) -> Text? {
  id = try cell
  if is_stand_in(id) { none } else { id }
}

// A parent is given by its position in the pedigree, and is none if it's unknown.
pub data Animal { record: Record, sire: Size?, dam: Size?, generation: Size }

pub fn Animal.has_unknown_parent(self) -> Bool { @sire is none or @dam is none }

// Parents come before their children, so no animal in a Pedigree is its own ancestor.
pub type Pedigree { pub readonly animals: List<Animal> }
  where every at in 0..animals.size {
    comes_before(animals[at].sire, at) and comes_before(animals[at].dam, at)
  }
  // Each animal's parents are the ones that its record names, and an id names only one animal.
  claim every animal in @animals { has_named_parents(animal, @animals) }
  claim have_different_ids(@animals.map(animal => animal.record))
  // The harm: a stand-in passes for an animal, and so for a known or a shared ancestor.
  claim every animal in @animals { not is_stand_in(animal.record.id) }

spec fn has_named_parents(animal: Animal, animals: [Animal]) -> Bool {
  is_named(animal.sire, animal.record.sire, animals)
    and is_named(animal.dam, animal.record.dam, animals)
}

spec fn have_different_ids(records: [Record]) -> Bool {
  every i in 0..records.size {
    every j in 0..i { records[i].id != records[j].id }
  }
}

// A parent is unknown exactly when the record leaves it blank.
spec fn is_named(parent: Int?, id: Text?, animals: [Animal]) -> Bool {
  at = parent else return id is none
  0 <= at < animals.size and id == animals[at].record.id
}

fn comes_before(parent: Size?, child: Int) -> Bool {
  if parent is some(at) { at < child } else { true }
}

pub table Role | sex: Sex {
  sire         | :male
  dam          | :female
}

// One record's naming of a parent.
pub data Link { child: Record, role: Role, parent: Text }

pub type Problem =
  | own_ancestor(List<Link>)  // each link's parent is the next one's child, round to the first
  | stand_in(Record)
  | duplicate(Record, Record)
  | missing_parent(Link)
  | wrong_sex(Link)

pub data Refused { problems: List<Problem> }

// The pedigree has one animal for each of these records, and no other. A stand-in is left blank.
pub spec fn Pedigree.is_of(self, records: [Record]) -> Bool {
  is_permutation(@animals.map(animal => animal.record), records.map(with_blanks))
}

spec fn names_as_parent(child: Record, parent: Record) -> Bool {
  child.sire == parent.id or child.dam == parent.id
}

// Each of these records names the next as its sire or its dam.
spec fn is_line_of_descent(line: [Record], records: [Record]) -> Bool {
  every record in line { records.has(record) }
    and every at in 1..line.size { names_as_parent(line[at - 1], line[at]) }
}

// The harm: records pass the check though they list an animal as its own ancestor.
pub proof fn no_loop_passes(records: [Record], line: [Record]) {
  require line.size >= 2, is_line_of_descent(line, records)
  claim if Pedigree.check(records) returns _ { line[0].id != line[line.size - 1].id }

  if Pedigree.check(records) returns herd { ancestors_come_first(herd, records, line) }
}

pub fn Pedigree.check(records: [Record]) -> Pedigree {
  claim if succeeds { result.is_of(records) }

  // Sorting first makes the result the same for any order of the records.
  sorted = records.map(with_blanks).sorted_by(record => record.id[..])
  var problems = List<Problem>(), sexes = Map<Text, Sex>()
  for at, record in sorted {
    invariant every earlier in sorted[..at] { sexes.has(earlier.id) }
    invariant if problems.is_empty() { have_different_ids(sorted[..at]) }
    invariant if problems.is_empty() {
      every earlier in sorted[..at] { not is_stand_in(earlier.id) }
    }

    if is_stand_in(record.id) {
      problems.push(:stand_in(record))
    } else if sexes.has(record.id) {
      problems.push(:duplicate(sorted[at - 1], record))
    }

    sexes[record.id] = record.sex
  }

  links = sorted.flat_map(links_of)
  var edges = List<(Text, Text)>()
  for link in links {
    sex = sexes.get(link.parent) else {
      problems.push(:missing_parent(link))
      continue
    }

    if sex != link.role.sex { problems.push(:wrong_sex(link)) }
    edges.push((link.child.id, link.parent))
  }

  match graph.dependency_order(sexes.keys(), edges) {
    :cycle(ids) => problems.insert(0, :own_ancestor(links_around(ids, links)))
    :sorted(ids) => if problems.is_empty() { return by_generation(sorted, ids) }
  }

  fail Refused { problems }
}

fn links_of(child: Record) -> List<Link> {
  var links = List<Link>()
  if child.sire is some(parent) { links.push(Link { child, role: :sire, parent }) }
  if child.dam is some(parent) { links.push(Link { child, role: :dam, parent }) }
  links
}

fn links_around(cycle: [Text], links: [Link]) -> List<Link> {
  List.filled_by(cycle.size, at => {
    parent = cycle[(at + 1) % cycle.size]
    links.first_where(link => link.child.id == cycle[at] and link.parent == parent)
      else panic("a cycle is made of links")
  })
}

// An animal's generation is one more than its later parent's, since the two may differ.
fn by_generation(records: [Record], parents_first: [Text]) -> Pedigree {
  proved require have_different_ids(records)
  proved require every record in records { not is_stand_in(record.id) }
  claim is_permutation(result.animals.map(animal => animal.record), records)

  by_id = Map.of(records, record => (record.id, record))
  var generations = Map<Text, Size>()
  for id in parents_first {
    after_parents = links_of(by_id[id]).map(link => generations[link.parent] + 1)
    generations[id] = after_parents.max() else 0
  }

  var animals = List<Animal>(), positions = Map<Text, Size>()
  oldest_first = records.sorted_by(record => generations[record.id])
  for at, record in oldest_first {
    invariant animals.map(animal => animal.record) == oldest_first[..at]
    invariant every id, position in positions {
      position < animals.size and animals[position].record.id == id
    }

    invariant every animal in animals { has_named_parents(animal, animals) }

    sire = record.sire.map(id => positions[id])
    dam = record.dam.map(id => positions[id])
    animals.push(Animal { record, sire, dam, generation: generations[record.id] })
    positions[record.id] = at
  }

  Pedigree { animals }
}

pub fn Pedigree.size(self) -> Size { @animals.size }

pub fn Pedigree.generation_count(self) -> Int {
  if @animals.last() is some(youngest) { youngest.generation + 1 } else { 0 }
}

pub fn Pedigree.find_id(self, id: Str) -> Size? {
  @animals.find_where(animal => animal.record.id == id)
}

// These are positions in the pedigree, in order of id.
pub spec fn Pedigree.is_in_order_of_id(self, positions: [Size]) -> Bool {
  every at in positions { at < @animals.size } and every i in 0..positions.size {
    every j in i..positions.size {
      @animals[positions[i]].record.id <= @animals[positions[j]].record.id
    }
  }
}

// The positions of the animals that pass a test, in order of id.
pub fn Pedigree.by_id(self, is_wanted: fn(Size) -> Bool) -> List<Size> {
  claim every at in 0..@animals.size { result.count_of(at) == Int(is_wanted(at)) }
  claim @is_in_order_of_id(result)

  var wanted = List<Size>()
  for at in 0..@animals.size {
    if is_wanted(at) { wanted.push(at) }
  }

  wanted.sorted_by(at => @animals[at].record.id[..])
}

// No animal answers to what was asked for, or several namesakes do.
pub data NotFound { asked: Text, sex: Sex, namesakes: List<Record> }

// Finds the animal of this sex that has this id, or else the only one that has this name.
pub fn Pedigree.find(self, asked: Str, sex: Sex) -> Size {
  claim if succeeds { result < @animals.size }

  if @find_id(asked) is some(at) and @animals[at].record.sex == sex { return at }
  key = unicode.name_key(asked)
  var named = List<Size>()
  for at, animal in @animals {
    name = animal.record.name
    if animal.record.sex == sex and not name.is_empty() and unicode.name_key(name) == key {
      named.push(at)
    }
  }

  [only] = named else fail NotFound { asked, sex, namesakes: named.map(at => @animals[at].record) }
  only
}
