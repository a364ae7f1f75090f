//! The herd's older record-keeping module.

mod csv;
mod records;

pub use records::{Animal, Sex, load};
