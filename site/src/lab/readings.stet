// What's written down of a cell and its control.
import ../cell/experiments { Experiment }
import ../tools { Tool }
import ./measures { Figures }

pub const seconds_apart = 10

// `cell` is the cell's number, and `seconds` is its own time. `tools` are those that were used
// since the last reading, once each and in the toolbar's order.
pub data Reading {
  cell: Int,
  experiment: Experiment,
  seconds: Int,
  tools: List<Tool>,
  figures: Figures,
  control: Figures,
}
