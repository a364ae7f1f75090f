// What `check` prints.
part of report

pub fn summary(herd: Pedigree) -> Text {
  animals = herd.size().with_noun("animal", "animals")
  generations = herd.generation_count().with_noun("generation", "generations")
  gaps = herd.animals.count(animal => animal.has_unknown_parent())
  "The pedigree is sound: {animals} in {generations}, {gaps} with an unknown parent.\n"
}
