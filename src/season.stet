// Plans a season: which females are in it, which males each may have, and who gets whom.
import ./aims { Choices }
import ./kinship { Matrix }
import ./pedigree { Pedigree }
import ./ranking { Match }
import ./search

pub type PerMale = Int where 1 <= it <= 999

// The choices and the picks are in the same order as `dams`.
pub data Plan { dams: List<Size>, choices: Choices, picks: List<Size> }

pub fn Plan.match_for(self, female: Int) -> Match? { @choices.picked(female, @picks[female]) }

// The positions of the animals that pass a test, in order of id.
pub fn by_id(herd: Pedigree, is_wanted: fn(Size) -> Bool) -> List<Size> {
  var wanted = List<Size>()
  for at in 0..herd.animals.size {
    if is_wanted(at) { wanted.push(at) }
  }

  wanted.sorted_by(at => herd.animals[at].record.id[..])
}

// The females who were asked for, or with none, all who are available.
pub fn females(herd: Pedigree, asked: [Text]) -> List<Size> {
  named = asked.map(female => herd.find(female, :female))
  by_id(herd, at => {
    record = herd.animals[at].record
    if asked.is_empty() { record.sex is :female and record.is_available } else { named.has(at) }
  })
}

fn is_allowed(judged: Match) -> Bool {
  judged.evidence is not :unknown_parent and judged.verdict is :unrelated | :cannot_tell | :related
}

pub fn plan(herd: Pedigree, matrix: Matrix, dams: [Size], per_male: PerMale) -> Plan {
  proved require matrix.is_for(herd)

  choices = Choices {
    allowed: dams.map(dam => ranking.rank(herd, matrix, dam).filter(is_allowed)),
    limits: herd.animals.map(animal => {
      if animal.record.max_females is some(own) { Size(own) } else { per_male }
    }),
  }

  Plan { dams, picks: search.best_picks(choices), choices }
}
