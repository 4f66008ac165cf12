// What the graph shows of one cell's readings.
import ./measures { Measure }
import ./readings { Note, Reading }

const seconds_shown = 300

// Time runs across from `start`, for five minutes. Counts run up from 0 to `top`.
pub data Chart { start: Int, top: Int, shown: List<Reading> }

pub fn Chart.new(taken: [Reading], measure: Measure) -> Chart {
  // It ends at the latest reading, once there are five minutes to show.
  claim result.start + 300 == max(taken.last()?.seconds else 0, 300)
  claim identical(result.shown, taken.filter(it => it.seconds >= result.start))

  // Neither line goes off the top.
  claim result.top > 0 and every it in result.shown {
    it.figures.of(measure) <= result.top and it.control.of(measure) <= result.top
  }

  start = max((taken.last()?.seconds else 0) - seconds_shown, 0)
  shown = taken.filter(it => it.seconds >= start)

  // A multiple of 10 has a whole number for its half.
  var top = 10
  for it in shown {
    top = max(top, max(it.figures.of(measure), it.control.of(measure)).ceil_div(10) * 10)
  }

  Chart { start, top, shown }
}

pub fn Chart.labeled_times(self) -> List<Int> {
  List.filled_by(4, k => @start + k * seconds_shown / 3)
}

pub fn Chart.labeled_counts(self) -> List<Int> { [0, @top / 2, @top] }

// These two give a place as a percentage of the plot, from its top left corner.
pub fn Chart.across(self, seconds: Int) -> F64 {
  F64(seconds - @start) * 100.0 / F64(seconds_shown)
}

pub fn Chart.down(self, count: Int) -> F64 { F64(@top - count) * 100.0 / F64(@top) }

// The times of the readings that have this note.
pub fn Chart.uses_of(self, note: Note) -> List<Int> {
  @shown.filter(it => it.notes.has(note)).map(it => it.seconds)
}
