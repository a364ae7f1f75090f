//! The glue between old_module.stet and the herdbook crate. It only converts values.

mod stet;
use std::error::Error;
use std::path::Path;
use stet::{Mating, Record, Sex, Stopped};

pub fn load(folder: &str) -> Result<Vec<Record>, Box<dyn Error>> {
    Ok(herdbook::load(Path::new(folder))?.into_iter().map(to_record).collect())
}

pub fn inbreeding(
    records: &[Record],
    matings: &[Mating],
    answer: impl Fn(f64) -> Result<(), Stopped>,
) {
    let animals: Vec<_> = records
        .iter()
        .map(|record| (record.id.as_str(), record.sire.as_deref(), record.dam.as_deref()))
        .collect();
    let herd = herdbook::Herd::new(&animals);
    for mating in matings {
        if answer(herd.inbreeding(&mating.sire, &mating.dam)).is_err() {
            return;
        }
    }
}

fn to_record(animal: herdbook::Animal) -> Record {
    Record {
        id: animal.id,
        name: animal.name,
        sex: match animal.sex {
            herdbook::Sex::Female => Sex::Female,
            herdbook::Sex::Male => Sex::Male,
        },
        sire: animal.sire,
        dam: animal.dam,
        is_available: animal.is_available,
        max_females: animal.max_females,
        source: animal.source,
    }
}
