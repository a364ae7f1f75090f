//! Splits CSV into rows. A row is one line, since nothing can tell a cell of several lines from two
//! stray quotes with animals between them.

pub struct Row {
    /// Counted from 1.
    pub line: usize,
    /// Without the spaces around them.
    pub cells: Vec<String>,
}

/// Returns the rows that aren't blank. The error is the first line that leaves a quote open.
pub fn rows(text: &str) -> Result<Vec<Row>, usize> {
    let text = text.trim_start_matches('\u{feff}').replace("\r\n", "\n").replace('\r', "\n");
    let mut rows = Vec::new();
    for (line, written) in (1..).zip(text.lines()) {
        let cells = split_cells(written).ok_or(line)?;
        if cells.iter().any(|cell| !cell.is_empty()) {
            rows.push(Row { line, cells });
        }
    }
    Ok(rows)
}

/// Returns none if a quote opens a cell and isn't closed.
fn split_cells(line: &str) -> Option<Vec<String>> {
    let mut chars = line.chars().peekable();
    let mut cells = Vec::new();
    let mut cell = String::new();
    let mut in_quotes = false;
    while let Some(c) = chars.next() {
        match c {
            '"' if in_quotes && chars.next_if_eq(&'"').is_some() => cell.push('"'),
            '"' if in_quotes => in_quotes = false,
            '"' if cell.trim().is_empty() => in_quotes = true,
            ',' if !in_quotes => {
                cells.push(cell.trim().to_string());
                cell.clear();
            }
            _ => cell.push(c),
        }
    }
    cells.push(cell.trim().to_string());
    (!in_quotes).then_some(cells)
}
