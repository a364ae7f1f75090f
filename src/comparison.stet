// Checks the matrix's coefficients against the old module's.
import ./kinship { Matrix }
import ./old_module { Mating }
import ./pedigree { Pedigree }
import ./ranking

// Each calculation's rounding is far below this, and a breeder reads only to 0.0001.
const tolerance = 1e-12

// A mating to compare, and the animal that it's listed under.
pub data Case { subject: Size, sire: Size, dam: Size }

// There's no old figure if the old module ran out of time.
pub data Row { subject: Size, new_figure: F64, old_figure: F64? }

pub table Outcome | exit_code: u8 {
  agreed          | 0
  disagreed       | 3
  unfinished      | 4
}

// Both lists of cases are in order of generation, so the old module meets its slowest ones last.
pub fn births(herd: Pedigree) -> List<Case> {
  var cases = List<Case>()
  for subject, animal in herd.animals {
    if animal.sire is some(sire) and animal.dam is some(dam) {
      cases.push(Case { subject, sire, dam })
    }
  }

  cases
}

pub fn possible_matings(herd: Pedigree, dam: Size) -> List<Case> {
  var cases = List<Case>()
  for sire, animal in herd.animals {
    if ranking.is_candidate(animal) { cases.push(Case { subject: sire, sire, dam }) }
  }

  cases
}

pub fn compare(herd: Pedigree, cases: [Case], time_limit: Duration) -> List<Row> {
  claim result.size == cases.size

  records = herd.animals.map(animal => animal.record)
  matings = cases.map(each => Mating { sire: records[each.sire].id, dam: records[each.dam].id })
  old_figures = old_module.inbreeding(records, matings, time_limit)
  matrix = Matrix.of(herd)
  List.filled_by(cases.size, at => Row {
    subject: cases[at].subject,
    new_figure: kinship.to_float(matrix.between(cases[at].sire, cases[at].dam)),
    old_figure: old_figures.get(at),
  })
}

pub fn Row.outcome(self) -> Outcome {
  old_figure = @old_figure else return :unfinished
  if (@new_figure - old_figure).abs() <= tolerance { :agreed } else { :disagreed }
}

pub fn outcome(rows: [Row]) -> Outcome {
  claim (result is :agreed) == every row in rows {
    row.old_figure is some(old_figure) and (row.new_figure - old_figure).abs() <= 1e-12
  }

  if rows.any(row => row.outcome() is :disagreed) { return :disagreed }
  if rows.any(row => row.outcome() is :unfinished) { :unfinished } else { :agreed }
}
