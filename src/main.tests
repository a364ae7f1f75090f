// The helpers that run the real main, and the tests of its command line and its output stream.
// commands/ has a file of tests for each other subject. Unless a test names a fake, the real Rust
// module reads testdata/.
import grants
import server/scenarios { CommandResult, run_command, start_command }
import ./fakes { FakeOldModule }

with scenarios

fn with_tool(scene: fn()) { scenarios.run(main, autostart: false, scene) }

// Runs one command to its end.
pub fn alpaca(arguments: Str) -> CommandResult {
  var ran = CommandResult {}
  with_tool(() => { ran = run_command(arguments) })
  ran
}

pub fn expect_output(arguments: Str, stdout: Str) {
  expect alpaca(arguments) == CommandResult { stdout }
}

pub fn expect_bad_records(arguments: Str, message: Str) {
  expect alpaca(arguments) == CommandResult { exit_code: 1, stderr: "alpaca: {message}\n" }
}

pub fn expect_refusal(arguments: Str, message: Str) {
  expect alpaca(arguments) == CommandResult { exit_code: 2, stderr: "alpaca: {message}\n" }
}

pub fn every_command(female: Str, male: Str) -> List<Text> {
  ["check", "rank {female}", "pair {female} {male}", "plan", "compare", "compare {female}"]
}

// The real loader reads both folders, and the command gets their records as if they were in one.
pub fn farm_with(added: grants.Readable) -> FakeOldModule {
  farm = old_module.load(grants.readable("testdata/farm"))
  FakeOldModule { records: farm + old_module.load(added) }
}

test "a wrong command exits with 2" {
  for arguments in ["check", "-r testdata/farm", "-r testdata/farm compare Orion"] {
    expect alpaca(arguments) is CommandResult { exit_code: 2, stdout: "", .. }
  }
}

test "a second folder is refused, however and wherever it's given" {
  first = each("--records ", "--records=", "-r ", "-r") + "testdata/loop"
  second = each("--records ", "--records=", "-r ", "-r") + each("testdata/farm", "testdata/loop")
  for command in every_command("Luna", "Moss") {
    expect_refusal("{first} {second} {command}", "--records was given twice (see --help)")
    expect_refusal("{first} {command} {second}", "--records was given twice (see --help)")
    expect_refusal("{command} {first} {second}", "--records was given twice (see --help)")
  }
}

test "a second --per-male or --time-limit is refused, even if it's the same" {
  for second in ["1", "2"] {
    expect_refusal(
      "-r testdata/farm plan --per-male 1 Luna --per-male {second}",
      "--per-male was given twice (see --help)",
    )
    expect_refusal(
      "-r testdata/farm compare --time-limit 1s --time-limit={second}s",
      "--time-limit was given twice (see --help)",
    )
  }
}

test "a reader that goes away ends the program quietly" {
  with_tool(() => {
    process = start_command("-r testdata/farm rank Luna")
    process.close_output()
    expect process.wait_for_exit(1m) == 141 and process.stderr() == ""
  })
}
