// Measures one cell against its control. The control is kept here, where no tool can reach it, and
// the cell itself is only ever read.
import ../cell/cell { Cell }
import ../cell/experiments { Experiment }
import ../cell/traffic { ticks_per_second }
import ./measures { Figures }
import ./meter { Meter }
import ./readings { Note, Reading, seconds_apart }

// `number` is the cell's, and `ticks` is how long it's been shown.
pub type Trial {
  pub readonly number: Int,
  pub readonly experiment: Experiment,
  pub readonly ticks: Int = 0,
  pub readonly control: Cell,
  pub readonly cell_meter: Meter,
  pub readonly control_meter: Meter,
  noted: Set<Note> = Set(),
}
  // The two cells keep the same time.
  claim @control_meter.is_abreast_of(@control) and @cell_meter.tick == @control.tick
  // Only time changes the control, or what's been counted.
  claim every pub method except [step] { identical(self, Trial { ..old self, noted: @noted }) }

// The cell mustn't have had its experiment yet.
pub fn Trial.new(number: Int, experiment: Experiment, neuron: Cell) -> Trial {
  claim identical(result.control, neuron) and result.cell_meter.is_abreast_of(neuron)

  Trial {
    number,
    experiment,
    control: neuron,
    cell_meter: Meter(neuron),
    control_meter: Meter(neuron),
  }
}

pub fn Trial.seconds(self) -> Int { @ticks / ticks_per_second }

pub fn Trial.note(edit self, done: Note) { _ = @noted.add(done) }

// This is called after each of the cell's ticks. It returns a reading if one is due.
pub fn Trial.step(edit self, neuron: Cell) -> Reading? {
  proved require neuron.tick == @cell_meter.tick + 1
    and neuron.journeys.size == @cell_meter.is_loaded.size
  claim @cell_meter.is_abreast_of(neuron)

  // The control has an ordinary tick, whatever the cell is like.
  claim identical(@control, after_a_tick(old @control))

  // There's a reading every 10 seconds.
  claim @ticks == old @ticks + 1 and (result is none) == (@ticks % 600 != 0)
  claim if result is some(taken) { taken.seconds * 60 == @ticks and taken.cell == @number }

  // All that's counted goes into the next reading, and into no other.
  claim has_counted(@cell_meter, old @cell_meter, neuron, result?.figures)
  claim has_counted(@control_meter, old @control_meter, @control, result?.control)

  @ticks += 1
  @control.step()
  @cell_meter.watch(neuron)
  @control_meter.watch(@control)
  if @ticks % (seconds_apart * ticks_per_second) != 0 { return none }

  noted = replace(edit @noted, Set())
  Reading {
    cell: @number,
    experiment: @experiment,
    seconds: @seconds(),
    notes: Note.all.filter(it => noted.has(it)),
    figures: @cell_meter.take_figures(),
    control: @control_meter.take_figures(),
  }
}

spec fn has_counted(now: Meter, before: Meter, neuron: Cell, given: Figures?) -> Bool {
  if neuron.tick != before.tick + 1 or neuron.journeys.size != before.is_loaded.size {
    return false
  }

  var watched = before
  watched.watch(neuron)
  figures = given else return identical(now, watched)
  figures == watched.counted
    and figures.far == before.far_before + figures.out - figures.home
    and now.counted == Figures { far: figures.far }
    and now.is_far == watched.is_far
}

pub spec fn after_a_tick(neuron: Cell) -> Cell {
  var later = neuron
  later.step()
  later
}
