//! Loads the pedigrees in a records folder. Each row is checked by itself, but nothing here checks
//! that the rows make sense together.

use crate::csv;
use std::ffi::OsStr;
use std::fs;
use std::io::Read;
use std::path::Path;

pub enum Sex {
    Female,
    Male,
}

pub struct Animal {
    pub id: String,
    pub name: String,
    pub sex: Sex,
    pub sire: Option<String>,
    pub dam: Option<String>,
    pub is_available: bool,
    pub max_females: Option<u16>,
    /// The file and line, as in "herd.csv:12".
    pub source: String,
}

/// Reads the CSV files that are directly in `folder` and aren't hidden, in order of their names.
pub fn load(folder: &Path) -> Result<Vec<Animal>, String> {
    let unreadable = |error| format!("{}: {error}", folder.display());
    let mut names = Vec::new();
    for entry in fs::read_dir(folder).map_err(unreadable)? {
        let entry = entry.map_err(unreadable)?;
        let is_subfolder = entry.file_type().map_err(unreadable)?.is_dir();
        let name = entry.file_name();
        let lower = name.to_string_lossy().to_lowercase();
        if lower.ends_with(".csv") && !lower.starts_with('.') && !is_subfolder {
            names.push(name);
        }
    }
    if names.is_empty() {
        return Err("the folder has no .csv files".to_string());
    }
    names.sort();

    let mut animals = Vec::new();
    for name in names {
        let file = name.to_string_lossy();
        let text = read_text(folder, &name).map_err(|error| format!("{file}: {error}"))?;
        animals.extend(parse(&file, &text)?);
    }
    Ok(animals)
}

fn read_text(folder: &Path, name: &OsStr) -> Result<String, Box<dyn std::error::Error>> {
    let path = &folder.join(name);
    // Opening a named pipe would wait forever.
    if !fs::metadata(path)?.is_file() {
        return Err("it isn't a file".into());
    }
    // The sandbox refuses to open a link out of the folder, unless it's to a system file.
    let mut file = fs::File::open(path)?;
    if path.is_symlink() && !path.canonicalize()?.starts_with(folder.canonicalize()?) {
        return Err("it's a link out of the records folder".into());
    }
    let mut bytes = Vec::new();
    file.read_to_end(&mut bytes)?;
    Ok(String::from_utf8(bytes).map_err(|_| "it isn't UTF-8 text")?)
}

fn parse(file: &str, text: &str) -> Result<Vec<Animal>, String> {
    let rows = csv::rows(text).map_err(|line| {
        format!(
            "{file}:{line}: a quote isn't closed on its line. \
             Close it, or take the line break out of the cell."
        )
    })?;
    let (header, animals) = rows.split_first().ok_or(format!("{file}: it has no header row"))?;
    let columns = Columns::find(&header.cells)
        .map_err(|problem| format!("{file}:{}: {problem}", header.line))?;
    animals
        .iter()
        .map(|row| {
            let source = format!("{file}:{}", row.line);
            columns.animal(&row.cells, &source).map_err(|problem| format!("{source}: {problem}"))
        })
        .collect()
}

fn parse_sex(cell: &str) -> Option<Sex> {
    match cell.to_lowercase().as_str() {
        "f" | "female" => Some(Sex::Female),
        "m" | "male" => Some(Sex::Male),
        _ => None,
    }
}

fn parse_max_females(cell: &str) -> Result<Option<u16>, String> {
    if cell.is_empty() {
        return Ok(None);
    }
    // `parse` alone would accept a plus sign.
    match cell.parse() {
        Ok(limit @ 0..=999) if cell.bytes().all(|byte| byte.is_ascii_digit()) => Ok(Some(limit)),
        _ => {
            Err(format!("max_females must be a whole number from 0 to 999 or blank, not '{cell}'"))
        }
    }
}

fn same_spelling(heading: &str, title: &str) -> bool {
    heading.eq_ignore_ascii_case(title)
}

fn same_letters_and_digits(heading: &str, title: &str) -> bool {
    let letters_and_digits = |text: &str| text.replace(|c: char| !c.is_alphanumeric(), "");
    same_spelling(&letters_and_digits(heading), &letters_and_digits(title))
}

/// Where each column is in one file.
struct Columns {
    count: usize,
    id: usize,
    sex: usize,
    sire: usize,
    dam: usize,
    name: Option<usize>,
    available: Option<usize>,
    max_females: Option<usize>,
}

impl Columns {
    fn find(header: &[String]) -> Result<Columns, String> {
        let optional = |title: &str, counts_as: fn(&str, &str) -> bool| {
            let mut found = (0..header.len()).filter(|&at| counts_as(&header[at], title));
            match (found.next(), found.next()) {
                (first, None) => Ok(first),
                _ => Err(format!("there are two {title} columns")),
            }
        };
        let required =
            |title| optional(title, same_spelling)?.ok_or(format!("there's no {title} column"));
        Ok(Columns {
            count: header.len(),
            id: required("id")?,
            sex: required("sex")?,
            sire: required("sire")?,
            dam: required("dam")?,
            name: optional("name", same_spelling)?,
            // Nothing would tell the breeder that a column of her marks had been ignored, so these
            // two are matched loosely.
            available: optional("available", same_letters_and_digits)?,
            max_females: optional("max_females", same_letters_and_digits)?,
        })
    }

    fn animal(&self, cells: &[String], source: &str) -> Result<Animal, String> {
        if cells.len() != self.count {
            return Err(format!("expected {} cells, but found {}", self.count, cells.len()));
        }
        let filled = |at: usize| Some(cells[at].clone()).filter(|cell| !cell.is_empty());
        let available = self.available.map_or("", |at| &cells[at]);
        Ok(Animal {
            id: filled(self.id).ok_or("the id is blank")?,
            name: self.name.and_then(filled).unwrap_or_default(),
            sex: parse_sex(&cells[self.sex])
                .ok_or_else(|| format!("sex must be F or M, not '{}'", cells[self.sex]))?,
            sire: filled(self.sire),
            dam: filled(self.dam),
            is_available: match available.to_lowercase().as_str() {
                "" | "yes" => true,
                "no" => false,
                _ => return Err(format!("available must be yes, no or blank, not '{available}'")),
            },
            max_females: parse_max_females(self.max_females.map_or("", |at| &cells[at]))?,
            source: source.to_string(),
        })
    }
}
