// The cell, with what's been seen of it. None of this is on the GPU, so it outlasts the loss of
// one.
import ./cell/cell { Cell }
import ./picture/poses { Pose }

pub type World { pub readonly neuron: Cell, pub readonly poses: List<Pose> }

pub fn World.new(seed: Int) -> World {
  neuron = Cell(seed)
  World { poses: List.filled_by(neuron.journeys.size, id => Pose(neuron, id)), neuron }
}

pub fn World.step(edit self) {
  @neuron.step()
  for id, edit pose in @poses { pose.approach(Pose(@neuron, id)) }
}
