//! Splits CSV, as spreadsheets write it, into rows.

pub struct Row {
    /// The line that the row starts on, counted from 1.
    pub line: usize,
    pub cells: Vec<String>,
}

/// Returns the rows that aren't blank, with their cells trimmed. If a quote is never closed, the
/// error is the line that its row starts on.
pub fn rows(text: &str) -> Result<Vec<Row>, usize> {
    let text = text.trim_start_matches('\u{feff}').replace("\r\n", "\n").replace('\r', "\n");
    let mut chars = text.chars().peekable();
    let mut rows = Vec::new();
    let mut line = 1;
    while chars.peek().is_some() {
        let first_line = line;
        let mut cells = Vec::new();
        let mut cell = String::new();
        let mut in_quotes = false;
        while let Some(c) = chars.next() {
            if c == '\n' {
                line += 1;
            }
            match c {
                '"' if in_quotes && chars.next_if_eq(&'"').is_some() => cell.push('"'),
                '"' if in_quotes => in_quotes = false,
                '"' if cell.trim().is_empty() => in_quotes = true,
                ',' if !in_quotes => cells.push(std::mem::take(&mut cell)),
                '\n' if !in_quotes => break,
                _ => cell.push(c),
            }
        }
        if in_quotes {
            return Err(first_line);
        }
        cells.push(cell);
        let cells: Vec<String> = cells.iter().map(|cell| cell.trim().to_string()).collect();
        if cells.iter().any(|cell| !cell.is_empty()) {
            rows.push(Row { line: first_line, cells });
        }
    }
    Ok(rows)
}
