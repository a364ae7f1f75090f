//! Splits CSV, as spreadsheets write it, into rows.

pub struct Row {
    /// The line that the row starts on, counted from 1.
    pub line: usize,
    untrimmed: Vec<String>,
}

impl Row {
    pub fn cells(&self) -> Vec<&str> {
        self.untrimmed.iter().map(|cell| cell.trim()).collect()
    }

    /// For each cell that spans lines, the rows that this one would be without that cell's quotes.
    pub fn unquoted_readings(&self) -> impl Iterator<Item = Vec<Vec<&str>>> {
        let spanning = self.untrimmed.iter().enumerate().filter(|(_, cell)| cell.contains('\n'));
        spanning.map(|(at, cell)| {
            let cells = self.cells();
            let mut rows: Vec<Vec<&str>> =
                cell.split('\n').map(|line| line.split(',').map(str::trim).collect()).collect();
            let last = rows.len() - 1;
            rows[0] = [&cells[..at], &rows[0]].concat();
            rows[last].extend(&cells[at + 1..]);
            rows
        })
    }
}

/// Returns the rows that aren't blank. If a quote isn't closed, the error is the line that its row
/// starts on.
pub fn rows(text: &str) -> Result<Vec<Row>, usize> {
    let text = text.trim_start_matches('\u{feff}').replace("\r\n", "\n").replace('\r', "\n");
    let mut chars = text.chars().peekable();
    let mut rows = Vec::new();
    let mut line = 1;
    while chars.peek().is_some() {
        let first_line = line;
        let mut cells = Vec::new();
        let mut cell = String::new();
        let mut in_quotes = false;
        while let Some(c) = chars.next() {
            if c == '\n' {
                line += 1;
            }
            match c {
                '"' if in_quotes && chars.next_if_eq(&'"').is_some() => cell.push('"'),
                '"' if in_quotes => {
                    // A quote in the middle of a cell on a later line belongs to that other cell.
                    let next = chars.clone().find(|&c| c == '\n' || !c.is_whitespace());
                    if !matches!(next, None | Some(',' | '\n')) && cell.contains('\n') {
                        return Err(first_line);
                    }
                    in_quotes = false;
                }
                '"' if cell.trim().is_empty() => in_quotes = true,
                ',' if !in_quotes => cells.push(std::mem::take(&mut cell)),
                '\n' if !in_quotes => break,
                _ => cell.push(c),
            }
        }
        if in_quotes {
            return Err(first_line);
        }
        cells.push(cell);
        if cells.iter().any(|cell| !cell.trim().is_empty()) {
            rows.push(Row { line: first_line, untrimmed: cells });
        }
    }
    Ok(rows)
}
