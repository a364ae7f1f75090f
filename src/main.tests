// These run the real main and, unless they name a fake, the real Rust module on testdata/.
import grants
import server/scenarios { CommandResult, run_command, start_command }
import ./fakes { FakeOldModule }
import ./herds
import ./old_module { OldModule, Record }

with scenarios

const ranking_for_luna: [u8] = embed "../testdata/rank_luna.txt"

fn with_tool(scene: fn()) { scenarios.run(main, autostart: false, scene) }

// Runs one command to its end.
fn alpaca(arguments: Str) -> CommandResult {
  var ran = CommandResult {}
  with_tool(() => { ran = run_command(arguments) })
  ran
}

fn expect_output(arguments: Str, stdout: Str) {
  expect alpaca(arguments) == CommandResult { stdout }
}

fn expect_bad_records(arguments: Str, message: Str) {
  expect alpaca(arguments) == CommandResult { exit_code: 1, stderr: "alpaca: {message}\n" }
}

fn expect_refusal(arguments: Str, message: Str) {
  expect alpaca(arguments) == CommandResult { exit_code: 2, stderr: "alpaca: {message}\n" }
}

fn every_command(female: Str, male: Str) -> List<Text> {
  ["check", "rank {female}", "pair {female} {male}", "plan", "compare", "compare {female}"]
}

// The real loader reads both folders, and the command gets their records as if they were in one.
fn farm_with(added: grants.Readable) -> FakeOldModule {
  farm = old_module.load(grants.readable("testdata/farm"))
  FakeOldModule { records: farm + old_module.load(added) }
}

test "a sound pedigree is summed up" {
  stdout = "The pedigree is sound: 40 animals in 5 generations, 18 with an unknown parent.\n"
  expect_output("-r testdata/farm check", stdout)
}

test "a loop stops every command, and is shown" {
  message = """
    the records can't be used.
    Abel (1) is listed as its own ancestor:
      herd.csv:3: the dam of Abel (1) is 2
      herd.csv:4: the sire of Bea (2) is 3
      herd.csv:5: the sire of Cain (3) is 1
    """
  for command in every_command("Dot", "Cain") {
    expect_bad_records("-r testdata/loop {command}", message)
  }
}

test "repeated ids and wrong or missing parents are all listed at once" {
  message = """
    the records can't be used.
    herd.csv:5: the id 1 is already used at herd.csv:2
    herd.csv:3: the dam of Bea (2) is 1, who isn't female
    herd.csv:4: the sire of Cain (3) is I, who has no record
    """
  expect_bad_records("-r testdata/muddled check", message)
}

test "a file that can't be loaded is reported" {
  message = "can't load the records: herd.csv:2: the id is blank"
  expect_bad_records("-r testdata/no_id check", message)
}

test "sires are ranked for a female, by her id or her name" {
  for female in ["H16", "luna"] {
    expect_output("-r testdata/farm rank {female}", ranking_for_luna.utf8_lossy())
  }
}

test "of males with the same figure and verdict, the best recorded comes first" {
  stdout = """
    Sires for Luna (F1), by how inbred the cria would be.
    Her ancestry: 0 of 14 known, back to her great-grandparents.
    That's too thin to call any male unrelated to her.

    Thin ancestry, his or hers: the true figure may be higher.
    #  Sire        Inbreeding  Verdict     Ancestry  Shared ancestors
    1  Cedar (M3)     unknown  CAN'T TELL   6 of 14  none on record
    2  Dune (M0)      unknown  CAN'T TELL   4 of 14  none on record
    3  Birch (M2)     unknown  CAN'T TELL   4 of 14  none on record
    4  Alder (M1)     unknown  CAN'T TELL   2 of 14  none on record

    Unknown parent: not ranked, as any of these may be her close relative.
    #  Sire        Inbreeding  Verdict     Ancestry  Shared ancestors
    -  Rusty (G2)     unknown  CAN'T TELL   3 of 14  none on record
    -  Ghost (G1)     unknown  CAN'T TELL   0 of 14  none on record

    """
  expect_output("-r testdata/tied_males rank Luna", stdout)
}

test "the figure comes before the ancestry count, and the id after it" {
  stdout = """
    Sires for Luna (F1), by how inbred the cria would be.
    Her ancestry: 2 of 14 known, back to her great-grandparents.
    That's too thin to call any male unrelated to her.

    Thin ancestry, his or hers: the true figure may be higher.
    #  Sire             Inbreeding  Verdict     Ancestry  Shared ancestors
    1  Cedar (M3)          unknown  CAN'T TELL   2 of 14  none on record
    2  Elm (M4)            unknown  CAN'T TELL   2 of 14  none on record
    3  Birch (M2)  at least 12.50%  VERY CLOSE   4 of 14  Inca (S1)
    4  Alder (M1)  at least 12.50%  VERY CLOSE   2 of 14  Inca (S1)

    """
  expect_output("-r testdata/tied_figures rank Luna", stdout)
}

test "a male can't be the dam" {
  expect_refusal("-r testdata/farm rank Orion", "there's no female with the id or name 'Orion'")
}

test "one pair is shown with all that they share" {
  stdout = """
    A cria of Luna (H16) by Moss (H21)
    Inbreeding: 3.12%
    Verdict: related
    Ancestry: hers 14 of 14, his 14 of 14

    Shared ancestor  To her           To him
    Apollo (H09)     grandsire        great-grandsire
    Daisy (H12)      granddam         great-granddam
    Inca (H01)       great-grandsire  4 generations back
    Quilla (H02)     great-granddam   4 generations back
    Tupac (H07)      great-grandsire  4 generations back
    Sisa (H08)       great-granddam   4 generations back

    """
  expect_output("-r testdata/farm pair Luna Moss", stdout)
}

test "a male of unknown parents isn't called unrelated when he's asked for" {
  stdout = """
    A cria of Fern (R16) by Inca (H01)
    He's listed as not available.
    Inbreeding: unknown
    Verdict: CAN'T TELL
    Ancestry: hers 14 of 14, his 0 of 14
    He has an unknown parent, and may be her close relative.

    No shared ancestor is on record.

    """
  expect_output("-r testdata/farm pair Fern Inca", stdout)
}

test "the herd's coefficients, or a female's matches, are compared" {
  whole = alpaca("-r testdata/farm compare")
  expect whole.exit_code == 0
  expect whole.stdout.contains("\nPepper (H18)  0.1250000000000  0.1250000000000  agree\n")
  expect whole.stdout.ends_with("agree within rounding: 22 agree, 0 differ, 0 not compared.\n")

  hers = alpaca("-r testdata/farm compare Luna")
  expect hers.exit_code == 0
  expect hers.stdout.contains("\nMoss (H21)       0.0312500000000  0.0312500000000  agree\n")
  expect hers.stdout.lines()
    .any(line => line.starts_with("Ghost") and line.contains("unknown parent"))
  expect hers.stdout.ends_with("agree within rounding: 10 agree, 0 differ, 0 not compared.\n")
}

test "a sire called Unknown isn't a known parent, or a shared one" {
  stdout = """
    Sires for Luna (F1), by how inbred the cria would be.
    Her ancestry: 0 of 14 known, back to her great-grandparents.
    That's too thin to call any male unrelated to her.

    Thin ancestry, his or hers: the true figure may be higher.
    #  Sire       Inbreeding  Verdict     Ancestry  Shared ancestors
    1  Moss (M2)     unknown  CAN'T TELL   2 of 14  none on record

    Unknown parent: not ranked, as any of these may be her close relative.
    #  Sire        Inbreeding  Verdict     Ancestry  Shared ancestors
    -  Rusty (M1)     unknown  CAN'T TELL   1 of 14  none on record

    """
  expect_output("-r testdata/unknown_sire rank Luna", stdout)
}

test "a stand-in for a great-grandsire leaves the ancestry thin" {
  stdout = """
    A cria of Luna (L1) by Zephyr (Z1)
    Inbreeding: unknown
    Verdict: CAN'T TELL
    Ancestry: hers 14 of 14, his 13 of 14
    That's thin, so the true figure may be higher.

    No shared ancestor is on record.

    """
  expect_output("-r testdata/unknown_great_grandsire pair Luna Zephyr", stdout)
}

test "all eight stand-ins are unknown parents, but not an id or a name like one" {
  stdout = "The pedigree is sound: 6 animals in 3 generations, 4 with an unknown parent.\n"
  expect_output("-r testdata/stand_in_words check", stdout)
}

test "both calculations take a stand-in for an unknown parent" {
  stdout = """
    These count only recorded ancestors, so a 0 doesn't mean that a match is safe.

    Animal     New coefficient  Old coefficient
    Atlas (A)  0.0000000000000  0.0000000000000  agree
    Comet (C)  0.1250000000000  0.1250000000000  agree

    The two calculations agree within rounding: 2 agree, 0 differ, 0 not compared.

    """
  expect_output("-r testdata/zero_parents compare", stdout)
}

test "a row whose id is a stand-in is refused by every command" {
  message = "the records can't be used.\n"
    + "herd.csv:7: the id 'Unknown' is a stand-in for an unknown parent, "
    + "so remove the row or give the animal another id"
  for command in every_command("Luna", "Moss") {
    expect_bad_records("-r testdata/unknown_row {command}", message)
  }
}

test "a max_females that isn't a number is refused by every command" {
  message = "can't load the records: "
    + "herd.csv:3: max_females must be a whole number from 0 to 999 or blank, not 'n/a'"
  for command in every_command("Luna", "Alder") {
    expect_bad_records("-r testdata/bad_limit {command}", message)
  }
}

test "a quote that isn't closed on its line is refused by every command" {
  (folder, line) = each(
    ("comma_in_open_quote", 2),
    ("three_ditto_marks", 3),
    ("ditto_over_gelding", 2),
    ("note_of_two_lines", 4),
  )
  message = "can't load the records: new.csv:{line}: a quote isn't closed on its line. "
    + "Close it, or take the line break out of the cell."
  for command in every_command("Luna", "Nero") {
    expect_bad_records("-r testdata/{folder} {command}", message)
  }
}

test "commas and quotes within one line are read" {
  stdout = """
    Sires for Luna (H16), by how inbred the cria would be.
    Her ancestry: 14 of 14 known, back to her great-grandparents.

    Well recorded: three full generations are known on both sides.
    #  Sire             Inbreeding  Verdict              Ancestry  Shared ancestors
    1  Otto (N2)             0.00%  unrelated on record  14 of 14  none on record
    2  Zephyr (R15)          0.00%  unrelated on record  14 of 14  none on record
    3  Moss (H21)            3.12%  related              14 of 14  Apollo (H09), Daisy (H12), Inca (H01) and 3 more
    4  Pico, "Jr" (N3)       3.12%  related              14 of 14  Apollo (H09), Daisy (H12), Inca (H01) and 3 more
    5  Jasper (H20)          6.25%  CLOSE                14 of 14  Apollo (H09), Daisy (H12), Inca (H01) and 3 more
    6  Comet (H19)          12.50%  VERY CLOSE           14 of 14  Atlas (H13), Apollo (H09), Clover (H10) and 4 more
    7  Orion (H17)          25.00%  VERY CLOSE           14 of 14  Atlas (H13), Bella (H14), Apollo (H09) and 11 more
    8  Nero (N1)            25.00%  VERY CLOSE           14 of 14  Atlas (H13), Bella (H14), Apollo (H09) and 11 more

    Thin ancestry, his or hers: the true figure may be higher.
    #  Sire              Inbreeding  Verdict     Ancestry  Shared ancestors
    1  Rowan (R13)          unknown  CAN'T TELL   6 of 14  none on record
    2  Flint (H22)   at least 6.25%  CLOSE       10 of 14  Clover (H10), Condor (H03), Misti (H04)
    3  Atlas (H13)  at least 25.00%  VERY CLOSE   6 of 14  Atlas (H13), Apollo (H09), Clover (H10) and 4 more

    Unknown parent: not ranked, as any of these may be her close relative.
    #  Sire         Inbreeding  Verdict     Ancestry  Shared ancestors
    -  Rusty (H24)     unknown  CAN'T TELL   7 of 14  none on record
    -  Ghost (H23)     unknown  CAN'T TELL   0 of 14  none on record

    """
  with OldModule = farm_with(grants.readable("testdata/closed_quotes")) {
    expect_output("-r herd rank Luna", stdout)
  }
}

test "a male who's marked no under Available? isn't planned or listed" {
  with OldModule = farm_with(grants.readable("testdata/marked_no")) {
    plan = alpaca("-r herd plan Luna").stdout
    expect plan.contains("\nLuna (H16)  Zephyr (R15) ") and not plan.contains("Nero")
  }
}

test "Available? and Max females count, but Available 2026 doesn't" {
  stdout = """
    Season plan. Females with a sire: 2 of 2.

    Well recorded: three full generations are known on both sides.
    Female        Sire          Inbreeding  Verdict              Her ancestry  His ancestry
    Luna (H16)    Otto (N2)          0.00%  unrelated on record      14 of 14      14 of 14
    Pepper (H18)  Zephyr (R15)       0.00%  unrelated on record      14 of 14      14 of 14

    Each male's share.
    Sire          Females  Limit
    Atlas (H13)         0     10
    Orion (H17)         0     10
    Comet (H19)         0     10
    Jasper (H20)        0     10
    Moss (H21)          0     10
    Flint (H22)         0     10
    Otto (N2)           1      1
    Rowan (R13)         0     10
    Zephyr (R15)        1     10

    Not used, for an unknown parent: Ghost (H23), Rusty (H24)

    """
  with OldModule = farm_with(grants.readable("testdata/loose_headings")) {
    expect_output("-r herd plan Luna Pepper", stdout)
  }
}

test "two headings that count as the same column are refused" {
  message = "can't load the records: new.csv:1: there are two available columns"
  expect_bad_records("-r testdata/two_available_columns check", message)
}

test "a reader that goes away ends the program quietly" {
  with_tool(() => {
    process = start_command("-r testdata/farm rank Luna")
    process.close_output()
    expect process.wait_for_exit(1m) == 141 and process.stderr() == ""
  })
}

// It should say [0, 0, 0.25, 0.25] for the births, and [0.25, 0.25, 0.375] for f1's matches.
fn old_module_saying(figures: [F64]) -> FakeOldModule {
  FakeOldModule { records: herds.sibling_line(2), figures }
}

test "a disagreement exits with 3, and is shown" {
  stdout = """
    These count only recorded ancestors, so a 0 doesn't mean that a match is safe.

    Animal  New coefficient  Old coefficient
    f1      0.0000000000000  0.0000000000000  agree
    m1      0.0000000000000  0.0000000000000  agree
    f2      0.2500000000000  0.2500000000000  agree
    m2      0.2500000000000  0.2500000000100  DIFFER

    The two calculations DISAGREE: 3 agree, 1 differ, 0 not compared.

    """
  with OldModule = old_module_saying([0.0, 0.0, 0.25, 0.25000000001]) {
    expect alpaca("-r herd compare") == CommandResult { exit_code: 3, stdout }
  }
}

fn expect_comparison(command: Str, figures: [F64], exit_code: Int, conclusion: Str) {
  with OldModule = old_module_saying(figures) {
    ran = alpaca("-r herd {command}")
    expect ran.exit_code == exit_code and ran.stdout.lines().last() == conclusion
  }
}

test "a female's matches exit with 3 if one differs" {
  conclusion = "The two calculations DISAGREE: 2 agree, 1 differ, 0 not compared."
  expect_comparison("compare f1", [0.25, 0.0, 0.375], 3, conclusion)
}

test "a comparison that runs out of time exits with 4, however far it got" {
  done = each(0..4)
  counts = "{done} agree, 0 differ, {4 - done} not compared"
  conclusion = "UNFINISHED, as the old module reached --time-limit: {counts}."
  expect_comparison("compare", [0.0, 0.0, 0.25].first_items(done), 4, conclusion)
}

test "the old module gets ten seconds, or what --time-limit says" {
  (option, limit) = each(("", 10s), ("--time-limit 90s", 90s))
  with OldModule = old_module_saying([]) {
    started = Clock.monotonic()
    expect alpaca("-r herd compare {option}").exit_code == 4
    expect (Clock.monotonic() - started).seconds() == limit.seconds()
  }
}

test "a disagreement outranks running out of time" {
  conclusion = "The two calculations DISAGREE: 0 agree, 1 differ, 3 not compared."
  expect_comparison("compare", [0.5], 3, conclusion)
}

test "a herd with no birth to compare isn't said to agree" {
  with OldModule = FakeOldModule { records: [herds.male("a"), herds.female("b", "a")] } {
    expect_output("-r herd compare", "There's no mating to compare.\n")
  }
}

test "a loader that gives no answer isn't taken for an empty herd" {
  message = "can't load the records: the loader gave no answer"
  OldModule.load.answer_next(each(:timed_out, :canceled, :malformed))
  expect_bad_records("-r testdata/farm check", message)
}

test "a wrong command exits with 2" {
  for arguments in ["check", "-r testdata/farm", "-r testdata/farm compare Orion"] {
    expect alpaca(arguments) is CommandResult { exit_code: 2, stdout: "", .. }
  }
}

// What each command has to say about one male.
data Wording { figure: Text, verdict: Text, heading: Text, caution: Text, doubt: Text }

// Runs every command that shows his1 as a match for her1.
fn expect_wording(records: [Record], coefficient: F64, wording: Wording) {
  with OldModule = FakeOldModule { records, figures: [coefficient] } {
    pair = alpaca("-r herd pair her1 his1").stdout.lines()
    expect pair[1] == "Inbreeding: {wording.figure}" and pair[2] == "Verdict: {wording.verdict}"
    expect pair[4] == wording.caution

    [.., heading, _, row] = alpaca("-r herd rank her1").stdout.lines() else panic("no table")
    expect heading == wording.heading
    expect row.words().list().join(" ").contains("his1 {wording.figure} {wording.verdict} ")

    // A plan words the match alike, if it's allowed.
    plan = alpaca("-r herd plan her1").stdout.lines()
    if wording.verdict == "CLOSE" or wording.heading.starts_with("Unknown parent") {
      expect plan[4].ends_with("no male is allowed")
    } else {
      expect plan[2] == wording.heading
      expect plan[4].words()
        .list()
        .join(" ")
        .starts_with("her1 his1 {wording.figure} {wording.verdict} ")
    }

    compared = alpaca("-r herd compare her1").stdout.lines()
    expect compared[0].ends_with("a 0 doesn't mean that a match is safe.")
    expect compared[3].starts_with("his1 ") and compared[3].ends_with("  agree{wording.doubt}")
  }
}

test "a gap at any place in either family tree is warned of by every command" {
  gap = each(2..=15)
  is_his = each(true, false)
  is_related = each(true, false)
  patriarch: Text? = if is_related { "patriarch" } else { none }
  records = herds.family_tree("his", :male, if is_his { gap } else { none }, patriarch)
    + herds.family_tree("her", :female, if is_his { none } else { gap }, patriarch)
    + [Record { ..herds.male("patriarch"), is_available: false }]

  // The great-grandparents are half-siblings, and the gap hides four, two or one of the eight.
  (coefficient, percent) = match gap {
    2..=3 => (0.0625, "6.25%")
    4..=7 => (0.09375, "9.37%")
    else => (0.109375, "10.93%")
  }

  figure: Text = if is_related { "at least {percent}" } else { "unknown" }
  verdict: Text = if is_related { "CLOSE" } else { "CAN'T TELL" }
  wording = if is_his and gap <= 3 {
    Wording {
      figure,
      verdict,
      heading: "Unknown parent: not ranked, as any of these may be her close relative.",
      caution: "He has an unknown parent, and may be her close relative.",
      doubt: " (unknown parent: may be her close relative)",
    }
  } else {
    Wording {
      figure,
      verdict,
      heading: "Thin ancestry, his or hers: the true figure may be higher.",
      caution: "That's thin, so the true figure may be higher.",
      doubt: " (thin ancestry: may be higher)",
    }
  }

  expect_wording(records, if is_related { coefficient } else { 0.0 }, wording)
}

test "with no gap, the same two are unrelated, and there's no warning" {
  records =
    herds.family_tree("his", :male, none, none) + herds.family_tree("her", :female, none, none)
  expect_wording(records, 0.0, Wording {
    figure: "0.00%",
    verdict: "unrelated on record",
    heading: "Well recorded: three full generations are known on both sides.",
    caution: "",
    doubt: "",
  })
}

test "a female gives way to one who has no other match" {
  stdout = """
    Season plan. Females with a sire: 2 of 2.

    Thin ancestry, his or hers: the true figure may be higher.
    Female      Sire        Inbreeding  Verdict     Her ancestry  His ancestry
    Bella (F1)  Birch (M2)     unknown  CAN'T TELL       2 of 14       2 of 14
    Luna (F2)   Alder (M1)     unknown  CAN'T TELL       2 of 14       2 of 14

    Each male's share.
    Sire        Females  Limit
    Alder (M1)        1      1
    Birch (M2)        1      1

    """
  expect_output("-r testdata/one_good_match plan --per-male 1", stdout)
}

test "a plan has as many well-recorded matches as it can" {
  stdout = """
    Season plan. Females with a sire: 4 of 4.

    Well recorded: three full generations are known on both sides.
    Female        Sire          Inbreeding  Verdict              Her ancestry  His ancestry
    Luna (H16)    Moss (H21)         3.12%  related                  14 of 14      14 of 14
    Pepper (H18)  Zephyr (R15)       0.00%  unrelated on record      14 of 14      14 of 14
    Fern (R16)    Orion (H17)        0.00%  unrelated on record      14 of 14      14 of 14

    Thin ancestry, his or hers: the true figure may be higher.
    Female       Sire         Inbreeding  Verdict     Her ancestry  His ancestry
    Hazel (H15)  Flint (H22)     unknown  CAN'T TELL       6 of 14      10 of 14

    Each male's share.
    Sire          Females  Limit
    Atlas (H13)         0      1
    Orion (H17)         1      1
    Comet (H19)         0      1
    Jasper (H20)        0      1
    Moss (H21)          1      1
    Flint (H22)         1      1
    Rowan (R13)         0      1
    Zephyr (R15)        1      1

    Not used, for an unknown parent: Ghost (H23), Rusty (H24)

    """
  expect_output("-r testdata/farm plan Pepper Luna Hazel Fern --per-male 1", stdout)
}

test "a plan has the lowest total inbreeding" {
  stdout = """
    Season plan. Females with a sire: 2 of 2.

    Thin ancestry, his or hers: the true figure may be higher.
    Female      Sire            Inbreeding  Verdict     Her ancestry  His ancestry
    Bella (F1)  Birch (M2)  at least 1.56%  related          4 of 14       4 of 14
    Luna (F2)   Alder (M1)         unknown  CAN'T TELL       3 of 14       2 of 14

    Each male's share.
    Sire        Females  Limit
    Alder (M1)        1      1
    Birch (M2)        1      1

    """
  expect_output("-r testdata/lowest_total plan --per-male 1", stdout)
}

test "a plan says who goes without and why, and which males aren't used" {
  stdout = """
    Season plan. Females with a sire: 3 of 6.

    Thin ancestry, his or hers: the true figure may be higher.
    Female      Sire        Inbreeding  Verdict     Her ancestry  His ancestry
    Bella (F1)  Alder (M1)     unknown  CAN'T TELL       2 of 14       2 of 14
    Daisy (F2)  Alder (M1)     unknown  CAN'T TELL       0 of 14       2 of 14
    Hazel (F3)  Birch (M2)     unknown  CAN'T TELL       2 of 14       2 of 14

    Left without a sire.
    Female       Why
    Iris (F4)    no male is allowed
    Luna (F5)    her allowed males are full
    Willow (F7)  her allowed males are full

    Each male's share.
    Sire        Females  Limit
    Alder (M1)        2      2
    Birch (M2)        1      1
    Cedar (M3)        0      0

    Not used, for an unknown parent: Ghost (M4), Rusty (M5)

    """
  expect_output("-r testdata/own_limits plan --per-male 1", stdout)
}

test "named females are planned once each, and the first by id chooses first" {
  stdout = """
    Season plan. Females with a sire: 3 of 3.

    Thin ancestry, his or hers: the true figure may be higher.
    Female       Sire        Inbreeding  Verdict     Her ancestry  His ancestry
    Bella (F10)  Birch (M2)     unknown  CAN'T TELL       0 of 14       4 of 14
    Daisy (F2)   Alder (M1)     unknown  CAN'T TELL       0 of 14       2 of 14
    Luna (F9)    Alder (M1)     unknown  CAN'T TELL       0 of 14       2 of 14

    Each male's share.
    Sire        Females  Limit
    Alder (M1)        2     10
    Birch (M2)        1      1

    """
  expect_output("-r testdata/named_females plan luna Daisy Bella F9", stdout)
}

test "a female whose only match is CLOSE goes without" {
  stdout = """
    Season plan. Females with a sire: 0 of 1.

    Left without a sire.
    Female     Why
    Luna (F1)  no male is allowed

    Each male's share.
    Sire         Females  Limit
    Jasper (M1)        0     10

    """
  expect_output("-r testdata/only_a_cousin plan", stdout)
}

test "a female whom rank would refuse is refused, with no plan" {
  expect_refusal(
    "-r testdata/one_good_match plan Bella Alder",
    "there's no female with the id or name 'Alder'",
  )
}

test "--per-male is from 1 to 999" {
  for limit in ["0", "1000", "-1", "1.5", "1e2", "0x10", "1_0", "ten", ""] {
    expect alpaca("-r testdata/farm plan --per-male={limit}")
      is CommandResult { exit_code: 2, stdout: "", .. }
  }

  most = alpaca("-r testdata/only_a_cousin plan --per-male 999")
  expect most.stdout.ends_with("0    999\n")
}

test "a plan with no females and no males is only its count" {
  with OldModule = FakeOldModule {} {
    expect_output("-r herd plan", "Season plan. Females with a sire: 0 of 0.\n")
  }
}

test "a booked female gets her male, and the others are planned around her" {
  stdout = """
    Season plan. Females with a sire: 4 of 4.

    Well recorded: three full generations are known on both sides.
    Female      Sire          Inbreeding  Verdict              Her ancestry  His ancestry
    Luna (H16)  Zephyr (R15)       0.00%  unrelated on record      14 of 14      14 of 14  booked
    Fern (R16)  Orion (H17)        0.00%  unrelated on record      14 of 14      14 of 14

    Thin ancestry, his or hers: the true figure may be higher.
    Female        Sire         Inbreeding  Verdict     Her ancestry  His ancestry
    Hazel (H15)   Flint (H22)     unknown  CAN'T TELL       6 of 14      10 of 14
    Pepper (H18)  Rowan (R13)     unknown  CAN'T TELL      14 of 14       6 of 14

    Each male's share.
    Sire          Females  Limit
    Atlas (H13)         0      1
    Orion (H17)         1      1
    Comet (H19)         0      1
    Jasper (H20)        0      1
    Moss (H21)          0      1
    Flint (H22)         1      1
    Rowan (R13)         1      1
    Zephyr (R15)        1      1

    Not used, for an unknown parent: Ghost (H23), Rusty (H24)

    """
  expect_output(
    "-r testdata/farm plan Pepper Luna Hazel Fern --per-male 1 --book Luna=Zephyr",
    stdout,
  )
}

test "a booked female joins those who are named, though another male ranks higher for her" {
  stdout = """
    Season plan. Females with a sire: 2 of 2.

    Well recorded: three full generations are known on both sides.
    Female        Sire          Inbreeding  Verdict              Her ancestry  His ancestry
    Luna (H16)    Moss (H21)         3.12%  related                  14 of 14      14 of 14  booked
    Pepper (H18)  Zephyr (R15)       0.00%  unrelated on record      14 of 14      14 of 14

    Each male's share.
    Sire          Females  Limit
    Atlas (H13)         0     10
    Orion (H17)         0     10
    Comet (H19)         0     10
    Jasper (H20)        0     10
    Moss (H21)          1     10
    Flint (H22)         0     10
    Rowan (R13)         0     10
    Zephyr (R15)        1     10

    Not used, for an unknown parent: Ghost (H23), Rusty (H24)

    """
  expect_output("-r testdata/farm plan Pepper --book Luna=Moss", stdout)
}

test "a booked female who's marked no joins the usual females" {
  stdout = """
    Season plan. Females with a sire: 2 of 3.

    Well recorded: three full generations are known on both sides.
    Female      Sire        Inbreeding  Verdict  Her ancestry  His ancestry
    Luna (H16)  Moss (H21)       3.12%  related      14 of 14      14 of 14

    Thin ancestry, his or hers: the true figure may be higher.
    Female       Sire          Inbreeding  Verdict     Her ancestry  His ancestry
    Hazel (H15)  Zephyr (R15)     unknown  CAN'T TELL       6 of 14      14 of 14  booked

    Left without a sire.
    Female        Why
    Pepper (H18)  her allowed males are full

    Each male's share.
    Sire          Females  Limit
    Moss (H21)          1      1
    Zephyr (R15)        1      1

    """
  expect_output("-r testdata/two_sires plan --book Hazel=Zephyr --per-male 1", stdout)
}

test "a booking is kept though another female then goes without" {
  stdout = """
    Season plan. Females with a sire: 1 of 2.

    Thin ancestry, his or hers: the true figure may be higher.
    Female     Sire      Inbreeding  Verdict     Her ancestry  His ancestry
    Cleo (F1)  Ash (M1)     unknown  CAN'T TELL       2 of 14       2 of 14  booked

    Left without a sire.
    Female     Why
    Dora (F2)  her allowed males are full

    Each male's share.
    Sire        Females  Limit
    Ash (M1)          1      1
    Birch (M2)        0      1

    """
  expect_output("-r testdata/bookings plan --per-male 1 --book F1=M1", stdout)
}

test "the same pair twice counts once, and a male's other places are shared out" {
  stdout = """
    Season plan. Females with a sire: 3 of 3.

    Thin ancestry, his or hers: the true figure may be higher.
    Female     Sire      Inbreeding  Verdict     Her ancestry  His ancestry
    Cleo (F1)  Ash (M1)     unknown  CAN'T TELL       2 of 14       2 of 14  booked
    Dora (F2)  Ash (M1)     unknown  CAN'T TELL       2 of 14       2 of 14
    Eve (F3)   Ash (M1)     unknown  CAN'T TELL       2 of 14       2 of 14  booked

    Each male's share.
    Sire        Females  Limit
    Ash (M1)          3      3
    Birch (M2)        0      1

    """
  bookings = "--book Eve=Ash --book F1=M1 --book cleo=ash"
  expect_output("-r testdata/room_for_bookings plan {bookings} --per-male 1", stdout)
}

test "a second folder is refused, however and wherever it's given" {
  first = each("--records ", "--records=", "-r ", "-r") + "testdata/loop"
  second = each("--records ", "--records=", "-r ", "-r") + each("testdata/farm", "testdata/loop")
  for command in every_command("Luna", "Moss") {
    expect_refusal("{first} {second} {command}", "--records was given twice (see --help)")
    expect_refusal("{first} {command} {second}", "--records was given twice (see --help)")
    expect_refusal("{command} {first} {second}", "--records was given twice (see --help)")
  }
}

test "a second --per-male or --time-limit is refused, even if it's the same" {
  for second in ["1", "2"] {
    expect_refusal(
      "-r testdata/farm plan --per-male 1 Luna --per-male {second}",
      "--per-male was given twice (see --help)",
    )
    expect_refusal(
      "-r testdata/farm compare --time-limit 1s --time-limit={second}s",
      "--time-limit was given twice (see --help)",
    )
  }
}

test "a booking needs a female, an = and a male, and is split at the first =" {
  plan = "-r testdata/bookings plan --book"
  expect_refusal("{plan} Cleo=Asher", "there's no male with the id or name 'Asher'")
  expect_refusal("{plan} Ash=Cleo", "there's no female with the id or name 'Ash'")
  expect_refusal("{plan} Cleo=Ash=Birch", "there's no male with the id or name 'Ash=Birch'")
  expect_refusal("{plan} Cleo=", "there's no male with the id or name ''")
  for booking in ["Cleo", "Cleo Ash", "=Ash"] {
    expect_refusal("{plan} {booking}", "--book takes NAME=VALUE (see --help)")
  }
}

test "a female who's booked to two males is refused, in the same words for any order" {
  why = "the bookings can't be kept: Cleo (F1) is booked to both Ash (M1) and Birch (M2)"
  expect_refusal("-r testdata/bookings plan --book Cleo=Ash --book F1=Birch", why)
  expect_refusal("-r testdata/bookings plan --book F1=Birch --book Cleo=Ash", why)
}

fn expect_unkept(arguments: Str, why: Str) {
  expect_refusal("-r testdata/{arguments}", "the bookings can't be kept: {why}")
}

test "a booking can't use a male who's unavailable, unknown or close kin" {
  expect_unkept(
    "own_limits plan --book Luna=Sold",
    "Luna (F5) is booked to Sold (M6), but he's listed as not available",
  )
  expect_unkept(
    "own_limits plan --book Luna=Rusty",
    "Luna (F5) is booked to Rusty (M5), but he has an unknown parent",
  )
  expect_unkept(
    "only_a_cousin plan --book Luna=Jasper",
    "Luna (F1) is booked to Jasper (M1), but the match is CLOSE (at least 6.25%)",
  )
  expect_unkept(
    "farm plan --book Luna=Orion",
    "Luna (H16) is booked to Orion (H17), but the match is VERY CLOSE (25.00%)",
  )
}

test "bookings can't take a male over his limit" {
  expect_unkept(
    "bookings plan --book Cleo=Ash --book Eve=Ash --per-male 1",
    "Ash (M1) is booked for 2 females, but his limit is 1",
  )
  expect_unkept(
    "own_limits plan --book Luna=Cedar",
    "Cedar (M3) is booked for 1 female, but his limit is 0",
  )
}
