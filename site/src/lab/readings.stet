// What's written down of a cell and its control.
import ../cell/experiments { Experiment }
import ../tools { Tool }
import ./measures { Figures }

pub const seconds_apart = 10

// Something that a student did to the cell, with a tool or from the Drug menu.
pub table Note   | label: Str {
  lay            | Tool.lay.label
  cut            | Tool.cut.label
  loosen_kinesin | Tool.loosen_kinesin.label
  loosen_dynein  | Tool.loosen_dynein.label
  wash           | Tool.wash.label
  drug_kinesin   | "Drug kinesin"
  drug_dynein    | "Drug dynein"
  clear_drug     | "Clear drug"
}

// `cell` is the cell's number, and `seconds` is its own time. `notes` say what was done since the
// last reading, once each and in the order above.
pub data Reading {
  cell: Int,
  experiment: Experiment,
  seconds: Int,
  notes: List<Note>,
  figures: Figures,
  control: Figures,
}
