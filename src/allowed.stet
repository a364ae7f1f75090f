// Which males a plan may give a female, whether or not she's booked.
import ./kinship { Matrix, textbook }
import ./old_module { Record }
import ./pedigree { Pedigree }
import ./ranking { Match }

pub fn is_allowed(judged: Match) -> Bool {
  judged.evidence is not :unknown_parent and judged.verdict is :unrelated | :cannot_tell | :related
}

// He's available, his record names both parents, and their cria would be under 6.25% inbred.
pub spec fn may_cover(herd: Pedigree, sire: Int, dam: Int) -> Bool {
  0 <= sire < herd.animals.size
    and herd.animals[sire].record
      is Record { sex: :male, is_available: true, sire: some(_), dam: some(_), .. }
    and textbook(herd, sire, dam) * 10_000 < 625 * kinship.one
}

// These are all the matches that a female may have, as `pair` judges them.
pub spec fn are_all_allowed(matches: [Match], herd: Pedigree, dam: Int) -> Bool {
  every judged in matches {
    may_cover(herd, judged.sire, dam) and ranking.is_right(judged, herd, dam)
  }
    and every sire in 0..herd.animals.size {
      if may_cover(herd, sire, dam) {
        any judged in matches { judged.sire == sire }
      }
    }
}

pub fn allowed_for(herd: Pedigree, matrix: Matrix, dam: Size) -> List<Match> {
  proved require matrix.is_for(herd)
  claim are_all_allowed(result, herd, dam)

  ranked = ranking.rank(herd, matrix, dam)
  prove every judged in ranked { is_allowed(judged) == may_cover(herd, judged.sire, dam) }
  ranked.filter(is_allowed)
}
