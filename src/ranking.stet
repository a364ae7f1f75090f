// Judges each match, and puts them in order.
import ./ancestry { full_record, has_full_generations, is_shared, places_filled }
import ./kinship { Coefficient, Matrix, textbook }
import ./pedigree { Animal, Pedigree }

// How far a match's coefficient can be trusted, from best to worst. An unknown ancestor adds
// nothing to a coefficient, so the males that we know least about would otherwise look the best.
pub type Evidence = full | thin | unknown_parent

pub type Verdict = unrelated | cannot_tell | related | close | very_close

pub data Match { sire: Size, inbreeding: Coefficient, evidence: Evidence, verdict: Verdict }

const first_cousins = kinship.one / 16
const half_siblings = kinship.one / 8

pub fn evidence_for(herd: Pedigree, sire: Size, dam: Size) -> Evidence {
  if herd.animals[sire].has_unknown_parent() { return :unknown_parent }
  if places_filled(herd, sire) == full_record and places_filled(herd, dam) == full_record {
    :full
  } else {
    :thin
  }
}

// A distant enough ancestor rounds to a coefficient of 0, so that doesn't show there's none.
fn verdict_for(inbreeding: Coefficient, shares_ancestor: Bool, evidence: Evidence) -> Verdict {
  if inbreeding >= half_siblings { return :very_close }
  if inbreeding >= first_cousins { return :close }
  if shares_ancestor { return :related }
  if evidence is :full { :unrelated } else { :cannot_tell }
}

// A match only counts as well recorded, or as unrelated, if the records bear that out.
pub spec fn is_honest(judged: Match, herd: Pedigree, dam: Int) -> Bool {
  is_recorded = has_full_generations(herd, judged.sire, 3) and has_full_generations(herd, dam, 3)
  (judged.evidence is :full) == is_recorded
    and (judged.evidence is :unknown_parent) == not has_full_generations(herd, judged.sire, 1)
    and if judged.verdict is :unrelated {
      is_recorded and every at in 0..herd.animals.size { not is_shared(herd, judged.sire, dam, at) }
    }
}

// The verdict that README.md promises: VERY CLOSE from 12.5%, and CLOSE from 6.25%.
pub spec fn promised_verdict(herd: Pedigree, sire: Int, dam: Int) -> Verdict {
  inbreeding = textbook(herd, sire, dam)
  if inbreeding * 10_000 >= 1250 * kinship.one { return :very_close }
  if inbreeding * 10_000 >= 625 * kinship.one { return :close }
  if any at in 0..herd.animals.size { is_shared(herd, sire, dam, at) } { return :related }
  if has_full_generations(herd, sire, 3) and has_full_generations(herd, dam, 3) {
    :unrelated
  } else {
    :cannot_tell
  }
}

pub spec fn is_right(judged: Match, herd: Pedigree, dam: Int) -> Bool {
  is_honest(judged, herd, dam)
    and judged.inbreeding == textbook(herd, judged.sire, dam)
    and judged.verdict == promised_verdict(herd, judged.sire, dam)
}

pub fn judge(herd: Pedigree, matrix: Matrix, sire: Size, dam: Size) -> Match {
  proved require matrix.is_for(herd)
  claim result.sire == sire and is_right(result, herd, dam)

  inbreeding = matrix.between(sire, dam)
  evidence = evidence_for(herd, sire, dam)
  shares_ancestor = not ancestry.shared(herd, sire, dam).is_empty()
  Match { sire, inbreeding, evidence, verdict: verdict_for(inbreeding, shares_ancestor, evidence) }
}

pub fn is_candidate(animal: Animal) -> Bool {
  animal.record.sex is :male and animal.record.is_available
}

pub fn rank(herd: Pedigree, matrix: Matrix, dam: Size) -> List<Match> {
  proved require matrix.is_for(herd)
  claim every each in result { each.sire < herd.animals.size }
  claim every at in 0..herd.animals.size {
    record = herd.animals[at].record
    result.count(each => each.sire == at)
      == if record.sex is :male and record.is_available { 1 } else { 0 }
  }

  claim every each in result { is_right(each, herd, dam) }
  claim every i in 0..result.size {
    every j in i..result.size {
      Int(result[i].evidence) <= Int(result[j].evidence)
        and if result[i].evidence == result[j].evidence {
          result[i].inbreeding < result[j].inbreeding
            or (result[i].inbreeding == result[j].inbreeding
              and Int(result[i].verdict) <= Int(result[j].verdict))
        }
    }
  }

  // The harm: a male whose record leaves a parent blank passes for a safe match.
  claim every each in result {
    record = herd.animals[each.sire].record
    if record.sire is none or record.dam is none {
      each.verdict is not :unrelated and each.evidence is :unknown_parent
    }
  }

  // The harm: of two matches that look alike, the male we know less about seems the better choice.
  claim every i in 0..result.size {
    every j in i..result.size {
      if result[i].evidence == result[j].evidence
          and result[i].inbreeding == result[j].inbreeding
          and result[i].verdict == result[j].verdict {
        places_filled(herd, result[i].sire) >= places_filled(herd, result[j].sire)
      }
    }
  }

  var matches = List<Match>()
  for sire, animal in herd.animals {
    if is_candidate(animal) { matches.push(judge(herd, matrix, sire, dam)) }
  }

  // The sort is stable, so other ties stay in the pedigree's order, by generation and then id.
  matches.sort_by(each => {
    (Int(each.evidence), each.inbreeding, Int(each.verdict), -places_filled(herd, each.sire))
  })

  matches
}
