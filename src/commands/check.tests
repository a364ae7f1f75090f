// The check of the pedigree, which comes before every command.
import server/scenarios
import ../main { every_command, expect_bad_records, expect_output }

with scenarios

test "a sound pedigree is summed up" {
  stdout = "The pedigree is sound: 40 animals in 5 generations, 18 with an unknown parent.\n"
  expect_output("-r testdata/farm check", stdout)
}

test "a loop stops every command, and is shown" {
  message = """
    the records can't be used.
    Abel (1) is listed as its own ancestor:
      herd.csv:3: the dam of Abel (1) is 2
      herd.csv:4: the sire of Bea (2) is 3
      herd.csv:5: the sire of Cain (3) is 1
    """
  for command in every_command("Dot", "Cain") {
    expect_bad_records("-r testdata/loop {command}", message)
  }
}

test "a loop is found though it runs through two files" {
  message = """
    the records can't be used.
    Bea (F2) is listed as its own ancestor:
      b.csv:2: the sire of Bea (F2) is M1
      a.csv:3: the dam of Abel (M1) is F2
    """
  expect_bad_records("-r testdata/loop_across_files rank Luna", message)
}

test "repeated ids and wrong or missing parents are all listed at once" {
  message = """
    the records can't be used.
    herd.csv:5: the id 1 is already used at herd.csv:2
    herd.csv:3: the dam of Bea (2) is 1, who isn't female
    herd.csv:4: the sire of Cain (3) is I, who has no record
    """
  expect_bad_records("-r testdata/muddled check", message)
}
