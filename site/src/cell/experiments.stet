// Ready-made experiments. Each is done to a fresh cell, with the tools that a person has, in the
// middle of the dashed box.
import shading { vec2 }
import ./cell { Brush, Cell }
import ./dashed_box { middle }

pub table Experiment | title: Str {
  healthy            | "A fresh, healthy cell"
  severed            | "Sever the axon's fibers"
  tau                | "Coat them with tau"
  weak_dynein        | "Make dynein slip"
  backward           | "Lay a stretch backward"
}

pub table what_to_watch(experiment: Experiment) -> Str {
  :healthy     => "Every parcel is pulled both ways, yet cargo still reaches every tip."
  :severed     => "Parcels pile up on both sides, and the far tips fade as the last loads run out. Can you lay a bridge?"
  :tau         => "Tau loosens kinesin, so parcels pile up before the patch and few get out. The far axon nearly empties."
  :weak_dynein => "Parcels heading home pile up at the far edge of the patch, until few get through either way."
  :backward    => "Kinesin piles parcels up where plus ends meet, and dynein where minus ends meet. Few get through."
}

pub fn Experiment.perform(self, edit neuron: Cell) {
  match self {
    :healthy => {}
    :severed => cross_axon(edit neuron, :cut, 1.8)
    :tau => cross_axon(edit neuron, :loosen(:kinesin), 6)
    :weak_dynein => cross_axon(edit neuron, :loosen(:dynein), 6)
    :backward => lay_backward(edit neuron)
  }
}

fn cross_axon(edit neuron: Cell, brush: Brush, radius: F32) {
  neuron.brush(brush, vec2(middle, 56), vec2(middle, 63), radius)
}

fn lay_backward(edit neuron: Cell) {
  cross_axon(edit neuron, :cut, 8)
  for lane in -3..=3 {
    y = 59.4 + F32(lane) * 0.8
    neuron.lay_toward(vec2(middle + 8.5, y))
    neuron.lay_toward(vec2(middle - 8.5, y))
    neuron.stop_laying()
  }
}
