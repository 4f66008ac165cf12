// The cell, with what's been seen of it. None of this is on the GPU, so it outlasts the loss of
// one.
import ./cell/cell { Cell }
import ./cell/traffic { ticks_per_second }
import ./picture/film { Film }
import ./picture/poses { Pose }

// The cell has run for this long when it's first seen, so that its parcels are already under way.
const warm_up_ticks = 3 * ticks_per_second

pub type World {
  pub readonly neuron: Cell,
  pub readonly poses: List<Pose>,
  pub readonly record: Film,
}

pub fn World.new(seed: Int) -> World {
  neuron = Cell(seed)
  first = List.filled_by(neuron.journeys.size, id => Pose(neuron, id))
  var fresh = World { neuron, record: Film(first), poses: first }
  for _ in 0..warm_up_ticks { fresh.step() }
  fresh
}

pub fn World.step(edit self) {
  @neuron.step()
  for id, edit pose in @poses { pose.approach(Pose(@neuron, id)) }
  @record.record(@poses)
}
