// What `pair` shows of one match.
import server/scenarios
import ../main { expect_output }

with scenarios

test "one pair is shown with all that they share" {
  stdout = """
    A cria of Luna (H16) by Moss (H21)
    Inbreeding: 3.12%
    Verdict: related
    Ancestry: hers 14 of 14, his 14 of 14

    Shared ancestor  To her           To him
    Apollo (H09)     grandsire        great-grandsire
    Daisy (H12)      granddam         great-granddam
    Inca (H01)       great-grandsire  4 generations back
    Quilla (H02)     great-granddam   4 generations back
    Tupac (H07)      great-grandsire  4 generations back
    Sisa (H08)       great-granddam   4 generations back

    """
  expect_output("-r testdata/farm pair Luna Moss", stdout)
}

test "a male of unknown parents isn't called unrelated when he's asked for" {
  stdout = """
    A cria of Fern (R16) by Inca (H01)
    He's listed as not available.
    Inbreeding: unknown
    Verdict: CAN'T TELL
    Ancestry: hers 14 of 14, his 0 of 14
    He has an unknown parent, and may be her close relative.

    No shared ancestor is on record.

    """
  expect_output("-r testdata/farm pair Fern Inca", stdout)
}

test "her own sire is an ancestor that the two share" {
  stdout = """
    A cria of Luna (F1) by Atlas (M1)
    He's listed as not available.
    Inbreeding: at least 25.00%
    Verdict: VERY CLOSE
    Ancestry: hers 4 of 14, his 2 of 14
    That's thin, so the true figure may be higher.

    Shared ancestor  To her     To him
    Atlas (M1)       sire       himself
    Quilla (F0)      granddam   dam
    Inca (M0)        grandsire  sire

    """
  expect_output("-r testdata/own_sire pair Luna Atlas", stdout)
}

test "an ancestor who's too distant to register is still shown, and not as 0.00%" {
  stdout = """
    A cria of F1 by Inca (M1)
    Inbreeding: above 0%
    Verdict: related
    Ancestry: hers 3 of 14, his 0 of 14
    He has an unknown parent, and may be her close relative.

    Shared ancestor  To her               To him
    Inca (M1)        13 generations back  himself

    """
  expect_output("-r testdata/distant_ancestor pair F1 Inca", stdout)
}
