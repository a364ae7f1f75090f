// What `compare` prints.
part of report

table outcome_text(outcome: Outcome) -> Str {
  :agreed     => "agree"
  :disagreed  => "DIFFER"
  :unfinished => "not compared"
}

fn conclusion(rows: [Row]) -> Text {
  differing = rows.count(row => row.outcome() is :disagreed)
  skipped = rows.count(row => row.outcome() is :unfinished)
  counts = "{rows.size - differing - skipped} agree, {differing} differ, {skipped} not compared"
  match comparison.outcome(rows) {
    :agreed => "The two calculations agree within rounding: {counts}."
    :disagreed => "The two calculations DISAGREE: {counts}."
    :unfinished => "UNFINISHED, as the old module reached --time-limit: {counts}."
  }
}

// `dam` is the female whose matches were compared, or none for the herd's own coefficients.
pub fn compared(herd: Pedigree, dam: Size?, rows: [Row]) -> Text {
  if rows.is_empty() { return "There's no mating to compare.\n" }
  title: Text = if dam is some(at) { "{label_at(herd, at)} with" } else { "Animal" }
  columns: List<Column> = [
    (title, :left),
    ("New coefficient", :left),
    ("Old coefficient", :left),
    ("", :left),  // whether they agree, and any warning
  ]
  var cells = List<List<Text>>()
  for row in rows {
    var remark = Text(outcome_text(row.outcome()))
    if dam is some(at) {
      remark.add(warning(ranking.evidence_for(herd, row.subject, at), :aside))
    }

    cells.push([
      label_at(herd, row.subject),
      row.new_figure.to_fixed(13),
      if row.old_figure is some(old_figure) { old_figure.to_fixed(13) } else { "-" },
      remark,
    ])
  }

  note = "These count only recorded ancestors, so a 0 doesn't mean that a match is safe."
  "{note}\n\n{tables.format(columns, cells)}\n{conclusion(rows)}\n"
}
