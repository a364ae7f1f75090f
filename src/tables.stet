// Lays out every table that's printed.
import unicode

// A title, which may be blank, and the side that the column's cells line up on.
pub type Column = (Text, unicode.Align)

pub fn format(columns: [Column], take rows: List<List<Text>>) -> Text {
  require rows.all(row => row.size == columns.size)

  rows.insert(0, columns.map(column => column.0))
  unicode.format_table(rows, columns.map(column => column.1))
}

// A table under a heading, or nothing if it has no rows.
pub fn section(heading: Str, columns: [Column], take rows: List<List<Text>>) -> Text {
  if rows.is_empty() { "" } else { "\n{heading}\n{format(columns, rows)}" }
}

test "a blank title or cell leaves no spaces at the end of its line" {
  expect format([("Age", :right), ("", :left)], [["1", "booked"], ["12", ""]])
    == "Age\n  1  booked\n 12\n"
}
