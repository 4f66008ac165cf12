// Finds a parcel's way among the others: where its body should go when its motors take a step, and
// which way leads out of a crowd.
import shading { Vec2, direction, vec2 }
import ../rules/motors { Team }
import ../rules/parcels
import ../rules/transport { Transport }
import ./places { micrometers, to_place, to_point }

// A parcel rides this far to one side of its fiber, on the ends of its motors' stalks. Near the
// fiber's end it rides lower, or the next fiber would be out of reach if it lay on the other side.
const ride_height: F32 = 0.66
const ride_height_near_end: F32 = 0.2

// This leaves room for rounding to whole nanometers.
const longest_move: F32 = micrometers(parcels.max_move - 2)

// The angles at which a blocked parcel tries to squeeze past, in radians from its fiber.
const swerves: [F32; _] = [0.5, -0.5, 1.0, -1.0, 1.45, -1.45]

// A parcel's crowd is the others within this many nanometers, which is about half of a large heap.
const crowd_radius = 4000

// Returns false if the fiber ends here, or there's no way past the other parcels.
pub fn haul(edit cargo: Transport, id: Size) -> Bool {
  claim cargo.has_moved_lawfully(old cargo) and cargo.differs_only_in(id, old cargo)
  claim result or identical(cargo, old cargo)

  parcel = cargo.parcels[id]
  site = parcel.next_site() else return false
  next = to_place(cargo.tracks.sites.get(site) else return false)
  (at, forward) = (to_place(parcel.at), (next - to_place(parcel.foothold)).normalize_or_zero())
  heading = site - parcel.site
  is_near_end = cargo.tracks.along(site, heading * 5) != site + heading * 5
  height = if is_near_end { ride_height_near_end } else { ride_height }
  if cargo.step(id, to_point(at + easiest_move(next - at, forward, height))) { return true }
  for angle in swerves {
    if cargo.step(id, to_point(at + forward.rotate(direction(angle)) * 0.12)) { return true }
  }

  false
}

// Catches up with the motors, and eases toward the wanted height on whichever side it's on.
fn easiest_move(to_motors: Vec2, forward: Vec2, wanted_height: F32) -> Vec2 {
  height = -to_motors.dot(forward.perpendicular())
  climb = (if height < 0 { -wanted_height } else { wanted_height }) - height
  move = vec2(max(to_motors.dot(forward), 0.05), climb * 0.14).rotate(forward)
  move * min(1, longest_move / move.length())
}

// Whether there are more parcels behind this one than ahead of it, as this team walks its fiber.
// It's false for one that's been left with no fiber.
pub fn is_leaving_crowd(cargo: Transport, id: Size, team: Team) -> Bool {
  parcel = cargo.parcels[id]
  fibers = cargo.tracks
  ahead = fibers.sites.get(fibers.along(parcel.site, team.heading)) else return false
  behind = fibers.sites.get(fibers.along(parcel.site, -team.heading)) else return false
  var surplus_ahead = 0
  for other in cargo.parcels {
    if not parcel.at.is_within(crowd_radius, other.at) { continue }
    lead = (other.at.x - parcel.at.x) * (ahead.x - behind.x)
      + (other.at.y - parcel.at.y) * (ahead.y - behind.y)
    surplus_ahead += lead.sign()
  }

  surplus_ahead < 0
}
