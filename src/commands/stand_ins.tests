// Words such as "Unknown" in place of a parent.
import server/scenarios
import ../main { every_command, expect_bad_records, expect_output }

with scenarios

test "all eight stand-ins are unknown parents, but not an id or a name like one" {
  stdout = "The pedigree is sound: 6 animals in 3 generations, 4 with an unknown parent.\n"
  expect_output("-r testdata/stand_in_words check", stdout)
}

test "a sire called Unknown isn't a known parent, or a shared one" {
  stdout = """
    Sires for Luna (F1), by how inbred the cria would be.
    Her ancestry: 0 of 14 known, back to her great-grandparents.
    That's too thin to call any male unrelated to her.

    Thin ancestry, his or hers: the true figure may be higher.
    #  Sire       Inbreeding  Verdict     Ancestry  Shared ancestors
    1  Moss (M2)     unknown  CAN'T TELL   2 of 14  none on record

    Unknown parent: not ranked, as any of these may be her close relative.
    #  Sire        Inbreeding  Verdict     Ancestry  Shared ancestors
    -  Rusty (M1)     unknown  CAN'T TELL   1 of 14  none on record

    """
  expect_output("-r testdata/unknown_sire rank Luna", stdout)
}

test "a stand-in for a great-grandsire leaves the ancestry thin" {
  stdout = """
    A cria of Luna (L1) by Zephyr (Z1)
    Inbreeding: unknown
    Verdict: CAN'T TELL
    Ancestry: hers 14 of 14, his 13 of 14
    That's thin, so the true figure may be higher.

    No shared ancestor is on record.

    """
  expect_output("-r testdata/unknown_great_grandsire pair Luna Zephyr", stdout)
}

test "both calculations take a stand-in for an unknown parent" {
  stdout = """
    These count only recorded ancestors, so a 0 doesn't mean that a match is safe.

    Animal     New coefficient  Old coefficient
    Atlas (A)  0.0000000000000  0.0000000000000  agree
    Comet (C)  0.1250000000000  0.1250000000000  agree

    The two calculations agree within rounding: 2 agree, 0 differ, 0 not compared.

    """
  expect_output("-r testdata/zero_parents compare", stdout)
}

test "a row whose id is a stand-in is refused by every command" {
  message = "the records can't be used.\n"
    + "herd.csv:7: the id 'Unknown' is a stand-in for an unknown parent, "
    + "so remove the row or give the animal another id"
  for command in every_command("Luna", "Moss") {
    expect_bad_records("-r testdata/unknown_row {command}", message)
  }
}
