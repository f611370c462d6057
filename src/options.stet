// The command line.
import cli

pub const work_per_effort = 1_000_000

// The upper limit only keeps the work within a Size.
pub type Effort = Int where 0 <= it <= 1_000_000_000

// Prints which sticks to pull and add to rebuild one set of molecule models into another.
pub data Options {
  start: Text?,          // names or SMILES, as in "methane + 2 O=O"
  target: Text?,         // the same, as in "carbon dioxide + 2 water"
  booklet: cli.File?,    // print a card for each lesson in this file, in place of START and TARGET
  effort: Effort = 100,  // how long to search before settling for the best card so far
}

Options is cli.Cli {
  start as "START", target as "TARGET", booklet as "--booklet FILE", effort as "--effort N"
}
