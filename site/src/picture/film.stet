// A record of where the parcels have lately been, taken ten times a second.
import shading { Rgb, Vec2 }
import ../cell/traffic { ticks_per_second }
import ./poses { Pose }

const ticks_per_shot = 6
pub const seconds_kept = 8
pub const shots_kept = seconds_kept * ticks_per_second / ticks_per_shot

// One parcel's move from the shot before. Shots are numbered from 1.
pub data Streak { from: Vec2, to: Vec2, color: Rgb, shot: F32 }

pub type Film { shots: Deque<List<Streak>>, last_seen: List<Vec2>, ticks: Int = 0 }

pub fn Film.new(parcels: [Pose]) -> Film {
  Film { shots: Deque(), last_seen: parcels.map(pose => pose.at) }
}

// This is called at every tick.
pub fn Film.record(edit self, parcels: [Pose]) {
  @ticks += 1
  if @ticks % ticks_per_shot != 0 { return }
  @shots.push_back(@since_last_shot(parcels))
  @last_seen = parcels.map(pose => pose.at)
  if @shots.size > shots_kept { @shots.pop_front() }
}

pub fn Film.shots_taken(self) -> Int { @ticks / ticks_per_shot }

// The time, measured in shots.
pub fn Film.now(self) -> F32 { F32(@ticks) / ticks_per_shot }

pub fn Film.since_last_shot(self, parcels: [Pose]) -> List<Streak> {
  shot = @now()
  List.filled_by(parcels.size, id => Streak {
    from: @last_seen[id],
    to: parcels[id].at,
    color: parcels[id].color,
    shot,
  })
}

// The wanted streaks of the last `count` shots, oldest first.
pub fn Film.latest(self, count: Int, is_wanted: fn(Streak) -> Bool) -> List<Streak> {
  var streaks = List<Streak>()
  for k in max(@shots.size - count, 0)..@shots.size { streaks.append(@shots[k].filter(is_wanted)) }
  streaks
}
