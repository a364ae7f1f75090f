// What `compare` shows, and how it exits.
import server/scenarios { CommandResult }
import ../fakes { FakeOldModule }
import ../herds
import ../main { alpaca, expect_output }
import ../old_module { OldModule }

with scenarios

// It should say [0, 0, 0.25, 0.25] for the births, and [0.25, 0.25, 0.375] for f1's matches.
fn old_module_saying(figures: [F64]) -> FakeOldModule {
  FakeOldModule { records: herds.sibling_line(2), figures }
}

fn expect_comparison(command: Str, figures: [F64], exit_code: Int, conclusion: Str) {
  with OldModule = old_module_saying(figures) {
    ran = alpaca("-r herd {command}")
    expect ran.exit_code == exit_code and ran.stdout.lines().last() == conclusion
  }
}

test "the herd's coefficients, or a female's matches, are compared" {
  whole = alpaca("-r testdata/farm compare")
  expect whole.exit_code == 0
  expect whole.stdout.contains("\nPepper (H18)  0.1250000000000  0.1250000000000  agree\n")
  expect whole.stdout.ends_with("agree within rounding: 22 agree, 0 differ, 0 not compared.\n")

  hers = alpaca("-r testdata/farm compare Luna")
  expect hers.exit_code == 0
  expect hers.stdout.contains("\nMoss (H21)       0.0312500000000  0.0312500000000  agree\n")
  expect hers.stdout.lines()
    .any(line => line.starts_with("Ghost") and line.contains("unknown parent"))
  expect hers.stdout.ends_with("agree within rounding: 10 agree, 0 differ, 0 not compared.\n")
}

test "a female is compared with the available males, each with his warning" {
  stdout = """
    These count only recorded ancestors, so a 0 doesn't mean that a match is safe.

    Luna (F1) with  New coefficient  Old coefficient
    Ghost (M3)      0.0000000000000  0.0000000000000  agree (unknown parent: may be her close relative)
    Orion (M2)      0.2500000000000  0.2500000000000  agree (thin ancestry: may be higher)

    The two calculations agree within rounding: 2 agree, 0 differ, 0 not compared.

    """
  expect_output("-r testdata/brother_and_stranger compare Luna", stdout)
}

test "a herd with no birth to compare isn't said to agree" {
  with OldModule = FakeOldModule { records: [herds.male("a"), herds.female("b", "a")] } {
    expect_output("-r herd compare", "There's no mating to compare.\n")
  }
}

test "a disagreement exits with 3, and is shown" {
  stdout = """
    These count only recorded ancestors, so a 0 doesn't mean that a match is safe.

    Animal  New coefficient  Old coefficient
    f1      0.0000000000000  0.0000000000000  agree
    m1      0.0000000000000  0.0000000000000  agree
    f2      0.2500000000000  0.2500000000000  agree
    m2      0.2500000000000  0.2500000000100  DIFFER

    The two calculations DISAGREE: 3 agree, 1 differ, 0 not compared.

    """
  with OldModule = old_module_saying([0.0, 0.0, 0.25, 0.25000000001]) {
    expect alpaca("-r herd compare") == CommandResult { exit_code: 3, stdout }
  }
}

test "a female's matches exit with 3 if one differs" {
  conclusion = "The two calculations DISAGREE: 2 agree, 1 differ, 0 not compared."
  expect_comparison("compare f1", [0.25, 0.0, 0.375], 3, conclusion)
}

test "a comparison that runs out of time exits with 4, however far it got" {
  done = each(0..4)
  counts = "{done} agree, 0 differ, {4 - done} not compared"
  conclusion = "UNFINISHED, as the old module reached --time-limit: {counts}."
  expect_comparison("compare", [0.0, 0.0, 0.25].first_items(done), 4, conclusion)
}

test "a disagreement outranks running out of time" {
  conclusion = "The two calculations DISAGREE: 0 agree, 1 differ, 3 not compared."
  expect_comparison("compare", [0.5], 3, conclusion)
}

test "the old module gets ten seconds, or what --time-limit says" {
  (option, limit) = each(("", 10s), ("--time-limit 90s", 90s))
  with OldModule = old_module_saying([]) {
    started = Clock.monotonic()
    expect alpaca("-r herd compare {option}").exit_code == 4
    expect (Clock.monotonic() - started).seconds() == limit.seconds()
  }
}
