// What's written down of a cell and its control.
import ../cell/experiments { Experiment }
import ./measures { Figures }

pub const seconds_apart = 10

// `cell` is the cell's number, and `seconds` is its own time.
pub data Reading {
  cell: Int,
  experiment: Experiment,
  seconds: Int,
  figures: Figures,
  control: Figures,
}
