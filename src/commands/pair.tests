// What `pair` shows of one match.
import server/scenarios
import ../main { expect_output }

with scenarios

test "one pair is shown with all that they share" {
  stdout = """
    A cria of Luna (H16) by Moss (H21)
    Inbreeding: 3.12%
    Verdict: related
    Ancestry: hers 14 of 14, his 14 of 14

    Shared ancestor  To her           To him
    Apollo (H09)     grandsire        great-grandsire
    Daisy (H12)      granddam         great-granddam
    Inca (H01)       great-grandsire  4 generations back
    Quilla (H02)     great-granddam   4 generations back
    Tupac (H07)      great-grandsire  4 generations back
    Sisa (H08)       great-granddam   4 generations back

    """
  expect_output("-r testdata/farm pair Luna Moss", stdout)
}

test "a male of unknown parents isn't called unrelated when he's asked for" {
  stdout = """
    A cria of Fern (R16) by Inca (H01)
    He's listed as not available.
    Inbreeding: unknown
    Verdict: CAN'T TELL
    Ancestry: hers 14 of 14, his 0 of 14
    He has an unknown parent, and may be her close relative.

    No shared ancestor is on record.

    """
  expect_output("-r testdata/farm pair Fern Inca", stdout)
}
