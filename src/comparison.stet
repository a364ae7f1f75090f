// Checks the matrix's coefficients against the old module's.
import ./kinship { Matrix }
import ./old_module { Mating }
import ./pedigree { Pedigree }
import ./ranking

// Each calculation's rounding is far below this, and a breeder reads only to 0.0001.
const tolerance = 1e-12

// A mating to compare, and the animal that it's listed under.
pub data Case { subject: Size, sire: Size, dam: Size }

// There's no old figure if the old module ran out of time.
pub data Row { subject: Size, new_figure: F64, old_figure: F64? }

pub table Outcome | exit_code: u8 {
  agreed          | 0
  disagreed       | 3
  unfinished      | 4
}

// There's one case for each animal whose parents are both known, and it's their mating.
pub spec fn are_all_births(cases: [Case], herd: Pedigree) -> Bool {
  every each in cases {
    each.subject < herd.animals.size
      and herd.animals[each.subject].sire == each.sire
      and herd.animals[each.subject].dam == each.dam
  }
    and every at, animal in herd.animals {
      cases.count(each => each.subject == at)
        == if animal.sire is none or animal.dam is none { 0 } else { 1 }
    }
}

// There's one case for each available male, and it's his mating with this female.
pub spec fn are_all_matches(cases: [Case], herd: Pedigree, dam: Int) -> Bool {
  every each in cases {
    each.subject < herd.animals.size and each.sire == each.subject and each.dam == dam
  }
    and every at, animal in herd.animals {
      cases.count(each => each.subject == at)
        == if animal.record.sex is :male and animal.record.is_available { 1 } else { 0 }
    }
}

// Both lists of cases are in order of generation, so the old module meets its slowest ones last.
pub fn births(herd: Pedigree) -> List<Case> {
  claim are_all_births(result, herd)

  var cases = List<Case>()
  for subject, animal in herd.animals {
    if animal.sire is some(sire) and animal.dam is some(dam) {
      cases.push(Case { subject, sire, dam })
    }
  }

  cases
}

pub fn possible_matings(herd: Pedigree, dam: Size) -> List<Case> {
  claim are_all_matches(result, herd, dam)

  var cases = List<Case>()
  for sire, animal in herd.animals {
    if ranking.is_candidate(animal) { cases.push(Case { subject: sire, sire, dam }) }
  }

  cases
}

pub fn compare(herd: Pedigree, cases: [Case], time_limit: Duration) -> List<Row> {
  claim result.size == cases.size
  claim every at, row in result {
    row.subject == cases[at].subject
      and row.new_figure == kinship.to_float(kinship.textbook(herd, cases[at].sire, cases[at].dam))
  }

  // The old module is asked about every case, and each old figure is its own answer to that case.
  claim any old_module.inbreeding(_, matings, _) returned answers {
    matings.size == cases.size and every at, row in result {
      matings[at].sire == herd.animals[cases[at].sire].record.id
        and matings[at].dam == herd.animals[cases[at].dam].record.id
        and identical(row.old_figure, answers.get(at))
    }
  }

  records = herd.animals.map(animal => animal.record)
  matings = cases.map(each => Mating { sire: records[each.sire].id, dam: records[each.dam].id })
  old_figures = old_module.inbreeding(records, matings, time_limit)
  matrix = Matrix.of(herd)
  List.filled_by(cases.size, at => Row {
    subject: cases[at].subject,
    new_figure: kinship.to_float(matrix.between(cases[at].sire, cases[at].dam)),
    old_figure: old_figures.get(at),
  })
}

pub fn Row.outcome(self) -> Outcome {
  old_figure = @old_figure else return :unfinished
  if (@new_figure - old_figure).abs() <= tolerance { :agreed } else { :disagreed }
}

// The old module has a figure for this row, and it isn't the new one to within rounding.
spec fn differs(row: Row) -> Bool {
  row.old_figure is some(old_figure) and not ((row.new_figure - old_figure).abs() <= 1e-12)
}

// The exit code that README.md promises for these rows.
pub spec fn promised_exit_code(rows: [Row]) -> Int {
  if rows.any(row => differs(row)) { return 3 }
  if rows.any(row => row.old_figure is none) { 4 } else { 0 }
}

pub fn outcome(rows: [Row]) -> Outcome {
  claim (result is :agreed) == every row in rows {
    row.old_figure is some(old_figure) and (row.new_figure - old_figure).abs() <= 1e-12
  }

  claim result.exit_code == promised_exit_code(rows)

  if rows.any(row => row.outcome() is :disagreed) { return :disagreed }
  if rows.any(row => row.outcome() is :unfinished) { :unfinished } else { :agreed }
}
