// How the files are read: their cells, quotes and headings.
import grants
import server/scenarios
import ../main { alpaca, every_command, expect_bad_records, expect_output, farm_with }
import ../old_module { OldModule }

with scenarios

const open_quote =
  "a quote isn't closed on its line. Close it, or take the line break out of the cell."

test "a file that can't be loaded is reported" {
  message = "can't load the records: herd.csv:2: the id is blank"
  expect_bad_records("-r testdata/no_id check", message)
}

test "a loader that gives no answer isn't taken for an empty herd" {
  message = "can't load the records: the loader gave no answer"
  OldModule.load.answer_next(each(:timed_out, :canceled, :malformed))
  expect_bad_records("-r testdata/farm check", message)
}

test "a max_females that isn't a number is refused by every command" {
  message = "can't load the records: "
    + "herd.csv:3: max_females must be a whole number from 0 to 999 or blank, not 'n/a'"
  for command in every_command("Luna", "Alder") {
    expect_bad_records("-r testdata/bad_limit {command}", message)
  }
}

test "a quote that isn't closed on its line is refused by every command" {
  (folder, line) = each(
    ("comma_in_open_quote", 2),
    ("three_ditto_marks", 3),
    ("ditto_over_gelding", 2),
    ("note_of_two_lines", 4),
  )
  message = "can't load the records: new.csv:{line}: {open_quote}"
  for command in every_command("Luna", "Nero") {
    expect_bad_records("-r testdata/{folder} {command}", message)
  }
}

test "an open quote is reported ahead of an earlier bad row, and blank lines count" {
  message = "can't load the records: herd.csv:4: {open_quote}"
  expect_bad_records("-r testdata/bad_row_then_quote check", message)
}

test "commas and quotes within one line are read" {
  stdout = """
    Sires for Luna (H16), by how inbred the cria would be.
    Her ancestry: 14 of 14 known, back to her great-grandparents.

    Well recorded: three full generations are known on both sides.
    #  Sire             Inbreeding  Verdict              Ancestry  Shared ancestors
    1  Otto (N2)             0.00%  unrelated on record  14 of 14  none on record
    2  Zephyr (R15)          0.00%  unrelated on record  14 of 14  none on record
    3  Moss (H21)            3.12%  related              14 of 14  Apollo (H09), Daisy (H12), Inca (H01) and 3 more
    4  Pico, "Jr" (N3)       3.12%  related              14 of 14  Apollo (H09), Daisy (H12), Inca (H01) and 3 more
    5  Jasper (H20)          6.25%  CLOSE                14 of 14  Apollo (H09), Daisy (H12), Inca (H01) and 3 more
    6  Comet (H19)          12.50%  VERY CLOSE           14 of 14  Atlas (H13), Apollo (H09), Clover (H10) and 4 more
    7  Orion (H17)          25.00%  VERY CLOSE           14 of 14  Atlas (H13), Bella (H14), Apollo (H09) and 11 more
    8  Nero (N1)            25.00%  VERY CLOSE           14 of 14  Atlas (H13), Bella (H14), Apollo (H09) and 11 more

    Thin ancestry, his or hers: the true figure may be higher.
    #  Sire              Inbreeding  Verdict     Ancestry  Shared ancestors
    1  Rowan (R13)          unknown  CAN'T TELL   6 of 14  none on record
    2  Flint (H22)   at least 6.25%  CLOSE       10 of 14  Clover (H10), Condor (H03), Misti (H04)
    3  Atlas (H13)  at least 25.00%  VERY CLOSE   6 of 14  Atlas (H13), Apollo (H09), Clover (H10) and 4 more

    Unknown parent: not ranked, as any of these may be her close relative.
    #  Sire         Inbreeding  Verdict     Ancestry  Shared ancestors
    -  Rusty (H24)     unknown  CAN'T TELL   7 of 14  none on record
    -  Ghost (H23)     unknown  CAN'T TELL   0 of 14  none on record

    """
  with OldModule = farm_with(grants.readable("testdata/closed_quotes")) {
    expect_output("-r herd rank Luna", stdout)
  }
}

test "a male who's marked no under Available? isn't planned or listed" {
  with OldModule = farm_with(grants.readable("testdata/marked_no")) {
    plan = alpaca("-r herd plan Luna").stdout
    expect plan.contains("\nLuna (H16)  Zephyr (R15) ") and not plan.contains("Nero")
  }
}

test "Available? and Max females count, but Available 2026 doesn't" {
  stdout = """
    Season plan. Females with a sire: 2 of 2.

    Well recorded: three full generations are known on both sides.
    Female        Sire          Inbreeding  Verdict              Her ancestry  His ancestry
    Luna (H16)    Otto (N2)          0.00%  unrelated on record      14 of 14      14 of 14
    Pepper (H18)  Zephyr (R15)       0.00%  unrelated on record      14 of 14      14 of 14

    Each male's share.
    Sire          Females  Limit
    Atlas (H13)         0     10
    Orion (H17)         0     10
    Comet (H19)         0     10
    Jasper (H20)        0     10
    Moss (H21)          0     10
    Flint (H22)         0     10
    Otto (N2)           1      1
    Rowan (R13)         0     10
    Zephyr (R15)        1     10

    Not used, for an unknown parent: Ghost (H23), Rusty (H24)

    """
  with OldModule = farm_with(grants.readable("testdata/loose_headings")) {
    expect_output("-r herd plan Luna Pepper", stdout)
  }
}

test "two headings that count as the same column are refused" {
  message = "can't load the records: new.csv:1: there are two available columns"
  expect_bad_records("-r testdata/two_available_columns check", message)
}
