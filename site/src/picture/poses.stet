// How each parcel looks just now. The rules move things in jumps, and a pose follows them smoothly.
import shading { Rgb, Vec2 }
import ../cell/cell { Cell }
import ../cell/traffic { Activity }
import ./dyes

pub data Pose { at: Vec2, color: Rgb }

pub fn Pose.new(neuron: Cell, id: Size) -> Pose {
  Pose { at: neuron.place_of(id), color: dye(neuron.traffic.activity(id)) }
}

// Moves a tick's worth of the way toward another pose.
pub fn Pose.approach(edit self, goal: Pose) {
  @at = @at.mix(goal.at, 0.4)
  @color = @color.mix(goal.color, 0.2)
}

table dye(activity: Activity) -> Rgb {
  :hauled(:kinesin)       => dyes.kinesin
  :hauled(:dynein)        => dyes.dynein
  :deadlocked or :blocked => dyes.stalled
  :free                   => dyes.free
}
