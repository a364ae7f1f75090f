// What `rank` lists, and in what order.
import server/scenarios
import ../main { expect_output }

with scenarios

const ranking_for_luna: [u8] = embed "../../testdata/rank_luna.txt"

test "sires are ranked for a female, by her id or her name" {
  for female in ["H16", "luna"] {
    expect_output("-r testdata/farm rank {female}", ranking_for_luna.utf8_lossy())
  }
}

test "of males with the same figure and verdict, the best recorded comes first" {
  stdout = """
    Sires for Luna (F1), by how inbred the cria would be.
    Her ancestry: 0 of 14 known, back to her great-grandparents.
    That's too thin to call any male unrelated to her.

    Thin ancestry, his or hers: the true figure may be higher.
    #  Sire        Inbreeding  Verdict     Ancestry  Shared ancestors
    1  Cedar (M3)     unknown  CAN'T TELL   6 of 14  none on record
    2  Dune (M0)      unknown  CAN'T TELL   4 of 14  none on record
    3  Birch (M2)     unknown  CAN'T TELL   4 of 14  none on record
    4  Alder (M1)     unknown  CAN'T TELL   2 of 14  none on record

    Unknown parent: not ranked, as any of these may be her close relative.
    #  Sire        Inbreeding  Verdict     Ancestry  Shared ancestors
    -  Rusty (G2)     unknown  CAN'T TELL   3 of 14  none on record
    -  Ghost (G1)     unknown  CAN'T TELL   0 of 14  none on record

    """
  expect_output("-r testdata/tied_males rank Luna", stdout)
}

test "the figure comes before the ancestry count, and the id after it" {
  stdout = """
    Sires for Luna (F1), by how inbred the cria would be.
    Her ancestry: 2 of 14 known, back to her great-grandparents.
    That's too thin to call any male unrelated to her.

    Thin ancestry, his or hers: the true figure may be higher.
    #  Sire             Inbreeding  Verdict     Ancestry  Shared ancestors
    1  Cedar (M3)          unknown  CAN'T TELL   2 of 14  none on record
    2  Elm (M4)            unknown  CAN'T TELL   2 of 14  none on record
    3  Birch (M2)  at least 12.50%  VERY CLOSE   4 of 14  Inca (S1)
    4  Alder (M1)  at least 12.50%  VERY CLOSE   2 of 14  Inca (S1)

    """
  expect_output("-r testdata/tied_figures rank Luna", stdout)
}
