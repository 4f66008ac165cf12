// The cell, with what's been seen of it. None of this is on the GPU, so it outlasts the loss of
// one.
import shading { Vec2, vec2 }
import ./cell/cell { Brush, Cell }
import ./cell/experiments { Experiment }
import ./cell/traffic { ticks_per_second }
import ./lab/readings { Note, Reading }
import ./lab/trial { Trial, after_a_tick }
import ./picture/film { Film }
import ./picture/poses { Pose }
import ./rules/motors { Team }

// The cell has run for this long when it's first seen, so that its parcels are already under way.
const warm_up_ticks = 3 * ticks_per_second

// The close-up begins with whichever parcel is nearest to this place in the axon.
const first_look = vec2(150, 46)

// Something that a person can do to the world.
pub type Order =
  | begin(Experiment)
  | follow_nearest(Vec2)
  | lay(from: Vec2, to: Vec2)
  | stop_laying
  | brush(kind: Brush, from: Vec2, to: Vec2, radius: F32)
  | drug(Team)
  | clear_drug

// `followed` is the parcel in the close-up, and `gaze` is where the close-up is centered.
// `notebook` has the readings of this cell and of all that came before it, oldest first.
pub type World {
  pub readonly neuron: Cell,
  pub readonly poses: List<Pose>,
  pub readonly record: Film,
  pub readonly followed: Size = 0,
  pub readonly gaze: Vec2 = first_look,
  pub readonly trial: Trial,
  pub readonly notebook: List<Reading>,
}
  // Whatever is done to the cell, its meter misses no tick and no load.
  claim @trial.cell_meter.is_abreast_of(@neuron)
  claim not @trial.control.is_drugged()
  // A reading never changes once it's taken, and is never lost.
  claim every pub method {
    @notebook.size >= old @notebook.size
      and identical(@notebook[..old @notebook.size], old @notebook[..])
  }

// A cell's number also seeds its luck. `trial` keeps it.
pub fn World.new(
  number: Int,
  experiment: Experiment = :healthy,
  take notebook: List<Reading> = [],
) -> World {
  var neuron = Cell(number)
  var poses = List.filled_by(neuron.journeys.size, id => Pose(neuron.place_of(id)))
  var record = Film(poses)
  for _ in 0..warm_up_ticks { advance(edit neuron, edit poses, edit record) }

  trial = Trial(number, experiment, neuron)
  experiment.perform(edit neuron)
  var fresh = World { neuron, poses, record, trial, notebook }
  fresh.follow_nearest(first_look)
  fresh
}

pub fn World.seconds(self) -> F32 { F32(@neuron.tick) / ticks_per_second }

pub fn World.step(edit self) {
  // Measuring changes nothing, and the control never hears of the cell.
  claim identical(@neuron, after_a_tick(old @neuron))
  claim identical(@trial.control, after_a_tick(old @trial.control))
  claim @notebook.size == old @notebook.size + if @trial.ticks % 600 == 0 { 1 } else { 0 }

  advance(edit @neuron, edit @poses, edit @record)
  @gaze = @gaze.mix(@poses[@followed].middle(), 0.2)
  if @trial.step(@neuron) is some(reading) { @notebook.push(reading) }
}

fn advance(edit neuron: Cell, edit poses: List<Pose>, edit record: Film) {
  neuron.step()
  for id, edit pose in poses {
    pose.approach(neuron.traffic.transport.parcels[id], neuron.traffic.activity(id))
  }

  record.record(poses)
}

pub fn World.obey(edit self, order: Order) {
  // Nothing that a student does to a cell changes its control, or takes a reading.
  claim order is :begin(_) or identical(@trial.control, old @trial.control)
  claim identical(@notebook, old @notebook)

  // Only the Drug menu changes what's drugged, and an experiment's fresh cell has no drug.
  claim match order {
    :drug(team) => @neuron.has_had_dose(team, old @neuron)
    :clear_drug => not @neuron.is_drugged() and @neuron.differs_only_in_drug(old @neuron)
    :begin(_) => not @neuron.is_drugged()
    else => @neuron.traffic.transport.drugged == old @neuron.traffic.transport.drugged
  }

  match order {
    :begin(experiment) => self = World(@trial.number + 1, experiment, @notebook)
    :follow_nearest(at) => @follow_nearest(at)
    :lay(from, to) => {
      @trial.note(:lay)
      @neuron.lay_toward(from)
      @neuron.lay_toward(to)
    }
    :stop_laying => {
      // There's no fiber to end if Lay was only held still, or if this cell has only just begun.
      if @neuron.has_pen_down() { @trial.note(:lay) }
      @neuron.stop_laying()
    }
    :brush(kind, from, to, radius) => {
      @trial.note(brush_note(kind))
      @neuron.brush(kind, from, to, radius)
    }
    :drug(team) => {
      @trial.note(dose_note(team))
      @neuron.drug(team)
    }
    :clear_drug => {
      @trial.note(:clear_drug)
      @neuron.clear_drug()
    }
  }
}

table brush_note(brush: Brush) -> Note {
  :cut              => :cut
  :loosen(:kinesin) => :loosen_kinesin
  :loosen(:dynein)  => :loosen_dynein
  :wash             => :wash
}

table dose_note(team: Team) -> Note {
  :kinesin => :drug_kinesin
  :dynein  => :drug_dynein
}

fn World.follow_nearest(edit self, at: Vec2) {
  for id, pose in @poses {
    if (pose.at - at).length() < (@poses[@followed].at - at).length() { @followed = id }
  }

  @gaze = @poses[@followed].middle()
}
