// The cell, with what's been seen of it. None of this is on the GPU, so it outlasts the loss of
// one.
import shading { Vec2, vec2 }
import ./cell/cell { Brush, Cell }
import ./cell/experiments { Experiment }
import ./cell/traffic { ticks_per_second }
import ./picture/film { Film }
import ./picture/poses { Pose }

// The cell has run for this long when it's first seen, so that its parcels are already under way.
const warm_up_ticks = 3 * ticks_per_second

// The close-up begins with whichever parcel is nearest to this place in the axon.
const first_look = vec2(150, 46)

// Something that a person can do to the world.
pub type Order =
  | begin(Experiment)
  | follow_nearest(Vec2)
  | lay(from: Vec2, to: Vec2)
  | stop_laying
  | brush(kind: Brush, from: Vec2, to: Vec2, radius: F32)

// `followed` is the parcel in the close-up, and `gaze` is where the close-up is centered.
pub type World {
  pub readonly seed: Int,
  pub readonly neuron: Cell,
  pub readonly poses: List<Pose>,
  pub readonly record: Film,
  pub readonly followed: Size = 0,
  pub readonly gaze: Vec2 = first_look,
}

pub fn World.new(seed: Int) -> World {
  neuron = Cell(seed)
  first = List.filled_by(neuron.journeys.size, id => Pose(neuron.place_of(id)))
  var fresh = World { seed, neuron, record: Film(first), poses: first }
  for _ in 0..warm_up_ticks { fresh.step() }
  fresh.follow_nearest(first_look)
  fresh
}

pub fn World.seconds(self) -> F32 { F32(@neuron.tick) / ticks_per_second }

pub fn World.step(edit self) {
  @neuron.step()
  for id, edit pose in @poses {
    pose.approach(@neuron.traffic.transport.parcels[id], @neuron.traffic.activity(id))
  }

  @record.record(@poses)
  @gaze = @gaze.mix(@poses[@followed].middle(), 0.2)
}

pub fn World.obey(edit self, order: Order) {
  match order {
    :begin(experiment) => {
      self = World(@seed + 1)
      experiment.perform(edit @neuron)
    }
    :follow_nearest(at) => @follow_nearest(at)
    :lay(from, to) => {
      @neuron.lay_toward(from)
      @neuron.lay_toward(to)
    }
    :stop_laying => @neuron.stop_laying()
    :brush(kind, from, to, radius) => @neuron.brush(kind, from, to, radius)
  }
}

fn World.follow_nearest(edit self, at: Vec2) {
  for id, pose in @poses {
    if (pose.at - at).length() < (@poses[@followed].at - at).length() { @followed = id }
  }

  @gaze = @poses[@followed].middle()
}
