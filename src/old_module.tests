test "every file in the folder is loaded" {
  records = load(grants.readable("testdata/farm"))
  expect records.size == 40
  expect records[8] == Record {
    id: "H09",
    name: "Apollo",
    sex: :male,
    sire: "H01",
    dam: "H02",
    is_available: false,
    source: "hillside.csv:10",
  }

  expect records[24].source == "riverside.csv:2"
}

// It has a byte-order mark, CR LF, quotes, a blank row, and other columns in another order.
test "a spreadsheet's export is read" {
  expect load(grants.readable("testdata/spreadsheet")) == [
    Record { id: "a", name: "Ñusta \"Nu\", II", sex: :female, source: "Export.CSV:2" },
    Record { id: "b", sex: :male, dam: "a", source: "Export.CSV:5" },
  ]
}

fn refusal(folder: grants.Readable) -> Text {
  _ = load(folder) catch e { return e.message }
  "loaded"
}

test "a malformed file is refused, with the line" {
  expect refusal(grants.readable("testdata/empty")) == "the folder has no .csv files"
  expect refusal(grants.readable("testdata/no_dam_column")) == "herd.csv:1: there's no dam column"
  expect refusal(grants.readable("testdata/open_quote")) == "herd.csv:2: a quote isn't closed"
  expect refusal(grants.readable("testdata/no_id")) == "herd.csv:2: the id is blank"
  expect refusal(grants.readable("testdata/bad_sex")) == "herd.csv:2: sex must be F or M, not 'X'"
  expect refusal(grants.readable("testdata/short_row"))
    == "herd.csv:3: expected 4 cells, but found 3"
  expect refusal(grants.readable("testdata/bad_available"))
    == "herd.csv:2: available must be yes, no or blank, not 'sold'"
}
