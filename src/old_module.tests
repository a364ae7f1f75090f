import sim
import ./herds

test "every file in the folder is loaded" {
  records = load(grants.readable("testdata/farm"))
  expect records.size == 40
  expect records[8] == Record {
    id: "H09",
    name: "Apollo",
    sex: :male,
    sire: "H01",
    dam: "H02",
    is_available: false,
    source: "hillside.csv:10",
  }

  expect records[24].source == "riverside.csv:2"
}

// It has a byte-order mark, CR LF, quotes, a blank row, and other columns in another order.
test "a spreadsheet's export is read" {
  expect load(grants.readable("testdata/spreadsheet")) == [
    Record { id: "a", name: "Ñusta \"Nu\", II", sex: :female, source: "Export.CSV:2" },
    Record { id: "b", sex: :male, dam: "a", source: "Export.CSV:4" },
  ]
}

// Each file has an animal of its own, and one of the subfolders is named like a CSV file.
test "hidden files, subfolders and other kinds of file aren't read" {
  expect load(grants.readable("testdata/clutter")).map(record => record.id) == ["listed"]
}

test "max_females is read as a number, or as none if it's blank or the file has no such column" {
  expect load(grants.readable("testdata/limits")).map(record => record.max_females)
    == [0, 999, 7, 12, none, 3, none]
}

fn refusal(folder: grants.Readable) -> Text {
  _ = load(folder) catch e { return e.message }
  "loaded"
}

const open_quote =
  "a quote isn't closed on its line. Close it, or take the line break out of the cell."

test "a malformed file is refused, with the line" {
  expect refusal(grants.readable("testdata/empty")) == "the folder has no .csv files"
  expect refusal(grants.readable("testdata/no_dam_column")) == "herd.csv:1: there's no dam column"
  expect refusal(grants.readable("testdata/open_quote")) == "herd.csv:2: {open_quote}"
  expect refusal(grants.readable("testdata/no_id")) == "herd.csv:2: the id is blank"
  expect refusal(grants.readable("testdata/bad_sex")) == "herd.csv:2: sex must be F or M, not 'X'"
  expect refusal(grants.readable("testdata/short_row"))
    == "herd.csv:3: expected 4 cells, but found 3"
  expect refusal(grants.readable("testdata/bad_available"))
    == "herd.csv:2: available must be yes, no or blank, not 'sold'"
  expect refusal(grants.readable("testdata/long_row"))
    == "herd.csv:2: expected 4 cells, but found 5"
  expect refusal(grants.readable("testdata/two_sire_columns"))
    == "herd.csv:1: there are two sire columns"
  expect refusal(grants.readable("testdata/no_header")) == "herd.csv: it has no header row"
  expect refusal(grants.readable("testdata/latin1")) == "herd.csv: it isn't UTF-8 text"
}

test "a quote that's left open isn't closed by one in another animal's row" {
  expect refusal(grants.readable("testdata/stray_quote")) == "herd.csv:5: {open_quote}"
  expect refusal(grants.readable("testdata/ditto_marks")) == "herd.csv:3: {open_quote}"
}

test "the old module gives the textbook figures for relatives" {
  // Luna with an outsider, her aunt's son, her half-brother, her brother and her father.
  matings = ["R15", "H20", "H19", "H17", "H13"].map(sire => Mating { sire, dam: "H16" })
  expect inbreeding(load(grants.readable("testdata/farm")), matings, 1m)
    == [0.0, 0.0625, 0.125, 0.25, 0.25]
}

fn sibling_mating(generation: Int) -> Mating {
  Mating { sire: "m{generation}", dam: "f{generation}" }
}

test "the old module gives Wright's series for repeated brother-sister mating" {
  expect inbreeding(herds.sibling_line(5), [0, 1, 2, 3, 4, 5].map(sibling_mating), 1m)
    == [0.0, 0.25, 0.375, 0.5, 0.59375, 0.671875]
}

test "an old module that breaks off in good time isn't taken to have finished" {
  sim.allow_panics(1)
  OldModule.inbreeding.answer_next(each(:ok, :malformed))
  expect tasks.isolated(
    () => inbreeding(herds.sibling_line(0), [sibling_mating(0)], 1m)
  ) fails tasks.StopReport { .. }
}
