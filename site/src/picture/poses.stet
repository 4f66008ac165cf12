// How each parcel looks just now. The rules move things in jumps, and a pose follows them smoothly.
import shading { Rgb, Vec2, clamp }
import ../cell/places { to_place }
import ../cell/traffic { Activity }
import ../rules/motors { ByTeam, Team }
import ../rules/parcels { Parcel }
import ./dyes

// The counts of motors have fractions while one is coming or going. `walked` is how far they've
// walked, in micrometers.
pub data Pose {
  at: Vec2,
  foothold: Vec2,
  color: Rgb,
  carried: ByTeam<F32> = nobody,
  gripping: ByTeam<F32> = nobody,
  walked: F32 = 0,
}

const nobody: ByTeam<F32> = ByTeam { kinesin: 0, dynein: 0 }

pub fn Pose.new(at: Vec2) -> Pose { Pose { at, foothold: at, color: dyes.free } }

pub fn Pose.middle(self) -> Vec2 { @at.mix(@foothold, 0.3) }

// Moves a tick's worth of the way toward how the parcel really is.
pub fn Pose.approach(edit self, parcel: Parcel, activity: Activity) {
  stride = (to_place(parcel.foothold) - @foothold) * 0.3
  @foothold += stride
  @walked += stride.length()
  @at = @at.mix(to_place(parcel.at), 0.3)
  @color = @color.mix(dye(activity), 0.2)
  for team in Team.all {
    @carried.of(team) += clamp(F32(parcel.crews.of(team).carried) - @carried.of(team), -0.05, 0.08)
    @gripping.of(team) += clamp(
      F32(parcel.crews.of(team).gripping) - @gripping.of(team),
      -0.2,
      0.25,
    )
  }
}

table dye(activity: Activity) -> Rgb {
  :hauled(team)           => dyes.of(team)
  :deadlocked or :blocked => dyes.stalled
  :free                   => dyes.free
}
