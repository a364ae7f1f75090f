//! The herd's older record-keeping module.

mod csv;
mod inbreeding;
mod records;

pub use inbreeding::Herd;
pub use records::{Animal, Sex, load};
