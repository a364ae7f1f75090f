// No command shows a match as safe if the male has an unknown parent, or the ancestry is thin.
import server/scenarios
import ../fakes { FakeOldModule }
import ../herds
import ../main { alpaca }
import ../old_module { OldModule, Record }

with scenarios

// What each command has to say about one male.
data Wording { figure: Text, verdict: Text, heading: Text, caution: Text, doubt: Text }

// Runs every command that shows his1 as a match for her1.
fn expect_wording(records: [Record], coefficient: F64, wording: Wording) {
  with OldModule = FakeOldModule { records, figures: [coefficient] } {
    pair = alpaca("-r herd pair her1 his1").stdout.lines()
    expect pair[1] == "Inbreeding: {wording.figure}" and pair[2] == "Verdict: {wording.verdict}"
    expect pair[4] == wording.caution

    [.., heading, _, row] = alpaca("-r herd rank her1").stdout.lines() else panic("no table")
    expect heading == wording.heading
    expect row.words().list().join(" ").contains("his1 {wording.figure} {wording.verdict} ")

    // A plan words the match alike, if it's allowed.
    plan = alpaca("-r herd plan her1").stdout.lines()
    if wording.verdict == "CLOSE" or wording.heading.starts_with("Unknown parent") {
      expect plan[4].ends_with("no male is allowed")
    } else {
      expect plan[2] == wording.heading
      expect plan[4].words()
        .list()
        .join(" ")
        .starts_with("her1 his1 {wording.figure} {wording.verdict} ")
    }

    compared = alpaca("-r herd compare her1").stdout.lines()
    expect compared[0].ends_with("a 0 doesn't mean that a match is safe.")
    expect compared[3].starts_with("his1 ") and compared[3].ends_with("  agree{wording.doubt}")
  }
}

test "a gap at any place in either family tree is warned of by every command" {
  gap = each(2..=15)
  is_his = each(true, false)
  is_related = each(true, false)
  patriarch: Text? = if is_related { "patriarch" } else { none }
  records = herds.family_tree("his", :male, if is_his { gap } else { none }, patriarch)
    + herds.family_tree("her", :female, if is_his { none } else { gap }, patriarch)
    + [Record { ..herds.male("patriarch"), is_available: false }]

  // The great-grandparents are half-siblings, and the gap hides four, two or one of the eight.
  (coefficient, percent) = match gap {
    2..=3 => (0.0625, "6.25%")
    4..=7 => (0.09375, "9.37%")
    else => (0.109375, "10.93%")
  }

  figure: Text = if is_related { "at least {percent}" } else { "unknown" }
  verdict: Text = if is_related { "CLOSE" } else { "CAN'T TELL" }
  wording = if is_his and gap <= 3 {
    Wording {
      figure,
      verdict,
      heading: "Unknown parent: not ranked, as any of these may be her close relative.",
      caution: "He has an unknown parent, and may be her close relative.",
      doubt: " (unknown parent: may be her close relative)",
    }
  } else {
    Wording {
      figure,
      verdict,
      heading: "Thin ancestry, his or hers: the true figure may be higher.",
      caution: "That's thin, so the true figure may be higher.",
      doubt: " (thin ancestry: may be higher)",
    }
  }

  expect_wording(records, if is_related { coefficient } else { 0.0 }, wording)
}

test "with no gap, the same two are unrelated, and there's no warning" {
  records =
    herds.family_tree("his", :male, none, none) + herds.family_tree("her", :female, none, none)
  expect_wording(records, 0.0, Wording {
    figure: "0.00%",
    verdict: "unrelated on record",
    heading: "Well recorded: three full generations are known on both sides.",
    caution: "",
    doubt: "",
  })
}
