// The kinship matrix. Two animals' kinship is the inbreeding coefficient of a cria of theirs.
import ./pedigree { Pedigree }

// Coefficients are whole numbers of 2^-60ths. The method only adds and halves, so they're exact for
// about 30 generations, and equal matings tie exactly.
pub const one = 1 << 60
pub type Coefficient = Int where 0 <= it <= one

// The textbook's definition, for the claims. An unknown parent adds nothing.
pub spec fn textbook(herd: Pedigree, a: Int?, b: Int?) -> Int {
  claim 0 <= result <= one
  decreases max((a else -1) + (b else -1) + 2, 0)

  first = a else return 0
  second = b else return 0
  if not (0 <= first < herd.animals.size and 0 <= second < herd.animals.size) { return 0 }

  younger = herd.animals[max(first, second)]
  older = min(first, second)
  if first == second {
    (one + textbook(herd, younger.sire, younger.dam)) / 2
  } else {
    (textbook(herd, younger.sire, older) + textbook(herd, younger.dam, older)) / 2
  }
}

// The matrix is symmetric, so each row stops at the diagonal.
pub type Matrix { rows: List<List<Coefficient>> }
  claim every a in 0..@rows.size { @rows[a].size == a + 1 }

pub spec fn Matrix.is_for(self, herd: Pedigree) -> Bool {
  @rows.size == herd.animals.size and are_right(@rows, herd)
}

spec fn are_right(rows: [List<Coefficient>], herd: Pedigree) -> Bool {
  every a in 0..rows.size {
    rows[a].size == a + 1 and every b in 0..=a { rows[a][b] == textbook(herd, a, b) }
  }
}

// A pedigree is in order of generation, so each row needs only rows that are already filled in.
pub fn Matrix.of(herd: Pedigree) -> Matrix {
  claim result.is_for(herd)

  var rows = List<List<Coefficient>>()
  for at in 0..herd.animals.size {
    invariant rows.size == at and are_right(rows, herd)

    rows.push(next_row(rows, herd))
  }

  Matrix { rows }
}

fn next_row(rows: [List<Coefficient>], herd: Pedigree) -> List<Coefficient> {
  proved require rows.size < herd.animals.size and are_right(rows, herd)
  claim result.size == rows.size + 1
  claim every other in 0..=rows.size { result[other] == textbook(herd, rows.size, other) }

  animal = herd.animals[rows.size]
  var row = List<Coefficient>()
  row.reserve(rows.size + 1)
  for other in 0..rows.size {
    row.push((look_up(rows, animal.sire, other) + look_up(rows, animal.dam, other)) / 2)
  }

  row.push((one + look_up(rows, animal.sire, animal.dam)) / 2)
  row
}

fn look_up(rows: [List<Coefficient>], a: Size?, b: Size?) -> Coefficient {
  first = a else return 0
  second = b else return 0
  rows[max(first, second)][min(first, second)]
}

// The inbreeding coefficient of a cria of these two.
pub fn Matrix.between(self, sire: Size, dam: Size) -> Coefficient { look_up(@rows, sire, dam) }

pub proof fn is_the_textbook_figure(matrix: Matrix, herd: Pedigree, sire: Size, dam: Size) {
  require matrix.is_for(herd), sire < herd.animals.size, dam < herd.animals.size
  claim matrix.between(sire, dam) == textbook(herd, sire, dam)
}

pub fn to_float(coefficient: Coefficient) -> F64 { F64(coefficient) / F64(one) }
