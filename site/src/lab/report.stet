// What a student is given from the readings: the last minute's figures, and the file.
import csv
import ./measures { Measure }
import ./readings { Reading }

pub const readings_per_minute = 6

pub fn of_cell(notebook: [Reading], number: Int) -> List<Reading> {
  notebook.filter(reading => reading.cell == number)
}

pub fn last_minute(taken: [Reading]) -> [Reading] {
  claim result.size == min(taken.size, 6) and identical(result, taken[taken.size - result.size..])

  taken[max(taken.size - readings_per_minute, 0)..]
}

pub data Comparison { figure: Int, control: Int }

// Compares one cell with its control over their last minute. It's none until there's a reading.
pub fn compare(taken: [Reading], measure: Measure) -> Comparison? {
  claim (result is none) == taken.is_empty()
  claim if result is some(it) {
    counted = taken[max(taken.size - if measure == :far { 1 } else { 6 }, 0)..]
    it.figure == counted.sum(reading => reading.figures.of(measure))
      and it.control == counted.sum(reading => reading.control.of(measure))
  }

  latest = try taken.last()
  if measure == :far {
    return Comparison { figure: latest.figures.far, control: latest.control.far }
  }

  minute = last_minute(taken)
  Comparison {
    figure: minute.sum(reading => reading.figures.of(measure)),
    control: minute.sum(reading => reading.control.of(measure)),
  }
}

pub fn Comparison.percentage(self) -> Int? {
  claim (result is none) == (@control == 0)

  // It's the nearest whole number, and the higher one in a tie.
  claim if result is some(percent) and @figure >= 0 and @control > 0 {
    -@control < 2 * (percent * @control - 100 * @figure) <= @control
  }

  if @control == 0 { return none }
  (200 * @figure + @control) / (2 * @control)
}

pub fn to_csv(notebook: [Reading]) -> Text {
  var file = csv.Writer.for_people(',')
  file.write_row(
    ["cell", "experiment", "seconds", "tools"]
      + Measure.all.map(measure => "{measure.name}")
      + Measure.all.map(measure => "control_{measure.name}")
  )
  for reading in notebook {
    file.write_cell("{reading.cell}")
    file.write_cell(reading.experiment.title)
    file.write_cell("{reading.seconds}")
    file.write_cell(reading.notes.map(note => note.label).join("+"))
    for figures in [reading.figures, reading.control] {
      for measure in Measure.all { file.write_cell("{figures.of(measure)}") }
    }

    file.end_row()
  }

  file.take_text()
}
