// These run the real main and the real Rust module, on the herds in testdata/.
import server/scenarios { CommandResult, run_command }

fn with_tool(scene: fn()) { scenarios.run(main, autostart: false, scene) }

test "a sound pedigree is summed up" with scenarios {
  stdout = "The pedigree is sound: 40 animals in 5 generations, 18 with an unknown parent.\n"
  with_tool(() => {
    expect run_command("-r testdata/farm check") == CommandResult { stdout }
  })
}

test "a loop stops the program, and is shown" with scenarios {
  stderr = """
    alpaca: the records can't be used.
    Abel (1) is listed as its own ancestor:
      herd.csv:3: the dam of Abel (1) is 2
      herd.csv:4: the sire of Bea (2) is 3
      herd.csv:5: the sire of Cain (3) is 1

    """
  with_tool(() => {
    expect run_command("-r testdata/loop check") == CommandResult { exit_code: 1, stderr }
  })
}

test "other mistakes are all listed at once" with scenarios {
  stderr = """
    alpaca: the records can't be used.
    herd.csv:5: the id 1 is already used at herd.csv:2
    herd.csv:3: the dam of Bea (2) is 1, who isn't female
    herd.csv:4: the sire of Cain (3) is I, who has no record

    """
  with_tool(() => {
    expect run_command("-r testdata/muddled check") == CommandResult { exit_code: 1, stderr }
  })
}

test "a file that can't be loaded is reported" with scenarios {
  stderr = "alpaca: can't load the records: herd.csv:2: the id is blank\n"
  with_tool(() => {
    expect run_command("-r testdata/no_id check") == CommandResult { exit_code: 1, stderr }
  })
}
