//! Inbreeding by Wright's method: add up every path that leads from the sire up to a common
//! ancestor and down to the dam. Nothing is remembered between paths, so each generation
//! multiplies the work by four or more.

use std::collections::HashMap;

pub struct Herd<'a> {
    rows: HashMap<&'a str, usize>,
    known_parents: Vec<Vec<usize>>,
}

impl<'a> Herd<'a> {
    /// Takes each animal's id, sire and dam. Every parent has to be among the animals, and no
    /// animal may be its own ancestor.
    pub fn new(animals: &[(&'a str, Option<&'a str>, Option<&'a str>)]) -> Self {
        let rows: HashMap<_, _> =
            animals.iter().enumerate().map(|(row, &(id, _, _))| (id, row)).collect();
        let known_parents = animals
            .iter()
            .map(|&(_, sire, dam)| sire.into_iter().chain(dam).map(|id| rows[id]).collect())
            .collect();
        Herd { rows, known_parents }
    }

    /// The inbreeding coefficient, from 0 to 1, of a cria of these two.
    pub fn inbreeding(&self, sire: &str, dam: &str) -> f64 {
        self.paths_through(self.rows[sire], self.rows[dam], &mut Vec::new())
    }

    fn own_inbreeding(&self, animal: usize) -> f64 {
        match self.known_parents[animal][..] {
            [sire, dam] => self.paths_through(sire, dam, &mut Vec::new()),
            _ => 0.0,
        }
    }

    /// Adds up the paths that climb the sire's side by `climbed` to `animal`, and then either turn
    /// there toward the dam or climb on.
    fn paths_through(&self, animal: usize, dam: usize, climbed: &mut Vec<usize>) -> f64 {
        let descents = self.paths_up(dam, animal, climbed);
        let mut total = 0.0;
        if descents > 0.0 {
            total += descents * (1.0 + self.own_inbreeding(animal));
        }
        climbed.push(animal);
        for &parent in &self.known_parents[animal] {
            total += self.paths_through(parent, dam, climbed);
        }
        climbed.pop();
        total / 2.0
    }

    /// Adds up the paths from `animal` to `ancestor` that miss `avoided`, halving at each step.
    fn paths_up(&self, animal: usize, ancestor: usize, avoided: &[usize]) -> f64 {
        if animal == ancestor {
            return 1.0;
        }
        if avoided.contains(&animal) {
            return 0.0;
        }
        let mut total = 0.0;
        for &parent in &self.known_parents[animal] {
            total += self.paths_up(parent, ancestor, avoided);
        }
        total / 2.0
    }
}
