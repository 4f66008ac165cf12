// One parcel of cargo. Lengths are in nanometers.
import ./motors { ByTeam, Crew, Team }
import ./points { Point, squared_distance }
import ./tracks { Site, Tracks }

pub const radius = 250

// Centers stay further apart than this. It's a little over two radii, so that parcels can't touch
// partway through a move either.
pub const spacing = 520

pub const max_move = 160

// A parcel's motors can stretch this far from its center, or across a gap between fibers.
pub const reach = 1000

// `site` is where the parcel's motors stand, and `foothold` is that site's place. A free parcel
// keeps the last one that it had, since the crowded cytoplasm stops it from drifting far.
pub data Parcel { at: Point, site: Site, foothold: Point, crews: ByTeam<Crew> }

pub fn Parcel.is_attached(self) -> Bool {
  claim result == (@crews.kinesin.gripping + @crews.dynein.gripping > 0)

  @crews.kinesin.gripping > 0 or @crews.dynein.gripping > 0
}

// ## What a parcel may do, if no other is in its way

pub fn Parcel.can_reach(self, site: Site, fibers: Tracks) -> Bool {
  claim result
    == (fibers.sites.get(site) is some(goal)
      and max(squared_distance(@at, goal), squared_distance(@foothold, goal)) <= reach * reach)

  place = fibers.sites.get(site) else return false
  @at.is_within(reach, place) and @foothold.is_within(reach, place)
}

// The site that the stronger team would walk to, which may be past the end of its fiber.
pub fn Parcel.next_site(self) -> Site? { @site + (try motors.stronger(@crews)).heading }

pub fn Parcel.can_step(self, to: Point, fibers: Tracks) -> Bool {
  // A step that would keep the rules is allowed.
  claim every neighbor, foothold in fibers.sites {
    if Parcel { ..self, at: to, site: neighbor, foothold }.has_stepped(self)
        and to.is_within(reach, foothold) {
      result
    }
  }

  site = @next_site() else return false
  next = fibers.sites.get(site) else return false
  progress = (to.x - @at.x) * (next.x - @foothold.x) + (to.y - @at.y) * (next.y - @foothold.y)
  progress > 0 and @at.is_within(max_move, to) and to.is_within(reach, next)
}

pub fn Parcel.can_drift(self, to: Point) -> Bool {
  claim result == (Parcel { ..self, at: to }.has_drifted(self) and to.is_within(reach, @foothold))

  not @is_attached() and @at.is_within(max_move, to) and to.is_within(reach, @foothold)
}

// ## What the claims say of a change

pub spec fn Parcel.is_in_place_of(self, before: Parcel) -> Bool {
  @at == before.at and @site == before.site and @foothold == before.foothold
}

// It stayed where it was and kept its motors, but none of them is gripping.
pub spec fn Parcel.has_lost_its_grip(self, before: Parcel) -> Bool {
  @is_in_place_of(before)
    and not @is_attached()
    and @crews.kinesin.carried == before.crews.kinesin.carried
    and @crews.dynein.carried == before.crews.dynein.carried
}

// It stayed where it was, and its motors crossed no gap that's wider than its reach.
pub spec fn Parcel.has_only_reached(self, before: Parcel) -> Bool {
  @at == before.at and squared_distance(@foothold, before.foothold) <= reach * reach
}

// Its motors walked to the neighboring site on the side of the team that pulled strictly harder,
// and it moved a short way in the same direction.
pub spec fn Parcel.has_stepped(self, before: Parcel) -> Bool {
  toward_plus = before.crews.kinesin.gripping * Team.kinesin.force
  toward_minus = before.crews.dynein.gripping * Team.dynein.force
  follows_winner = (toward_plus > toward_minus and @site == before.site + 1)
    or (toward_minus > toward_plus and @site == before.site - 1)
  agreement = (@at.x - before.at.x) * (@foothold.x - before.foothold.x)
    + (@at.y - before.at.y) * (@foothold.y - before.foothold.y)
  follows_winner
    and agreement > 0
    and before.at.is_within(max_move, @at)
    and before.foothold.is_within(tracks.max_site_spacing, @foothold)
}

// It was jostled a short way while no motor was attached, and its motors stayed where they were.
pub spec fn Parcel.has_drifted(self, before: Parcel) -> Bool {
  not before.is_attached()
    and self == Parcel { ..before, at: @at }
    and before.at.is_within(max_move, @at)
}

// It stayed, hopped, stepped or drifted, and did no two of those. Its motors may have grabbed on or
// let go first, so a step or a drift is judged by the crews that it ends with.
pub spec fn Parcel.has_made_one_move(self, before: Parcel, fibers: Tracks) -> Bool {
  ready = Parcel { ..before, crews: @crews }
  stands_on_fiber = fibers.sites.get(@site) == @foothold
  @is_in_place_of(before)
    or (@has_only_reached(before) and stands_on_fiber)
    or (@has_stepped(ready) and stands_on_fiber)
    or @has_drifted(ready)
}

// ## Passing other parcels

// A parcel that goes straight from one place to another never touches one that's at `other`.
pub spec fn keeps_clear(from: Point, to: Point, other: Point) -> Bool {
  opaque
  every whole: Int {
    every part in 0..=whole { whole == 0 or is_clear_partway(from, to, other, part, whole) }
  }
}

// At `part` of the `whole` way, the two centers are more than two radii apart. Lengths are
// multiplied by `whole`, so that there's nothing to round.
spec fn is_clear_partway(from: Point, to: Point, other: Point, part: Int, whole: Int) -> Bool {
  across = (from.x - other.x) * (whole - part) + (to.x - other.x) * part
  down = (from.y - other.y) * (whole - part) + (to.y - other.y) * part
  across * across + down * down > 4 * radius * radius * whole * whole
}

// A move that begins and ends clear of another parcel is too short to cut through it.
pub proof fn never_passes_through(from: Point, to: Point, other: Point) {
  require not from.is_within(spacing, other) and not to.is_within(spacing, other)
  require from.is_within(max_move, to)
  claim keeps_clear(from, to, other)

  prove every whole: Int {
    every part in 0..=whole { whole == 0 or is_clear_partway(from, to, other, part, whole) }
  } by {
    if whole > 0 { clears_partway(from, to, other, part, whole) }
  }
}

proof fn clears_partway(from: Point, to: Point, other: Point, part: Int, whole: Int) {
  require 0 <= part <= whole and whole > 0
  require not from.is_within(spacing, other) and not to.is_within(spacing, other)
  require from.is_within(max_move, to)
  claim is_clear_partway(from, to, other, part, whole)

  spec rest = whole - part
  spec alignment = (from.x - other.x) * (to.x - other.x) + (from.y - other.y) * (to.y - other.y)

  // Seen from the other parcel, both ends of the move lie in much the same direction.
  prove alignment > 4 * radius * radius
  blend_is_far(squared_distance(from, other), alignment, squared_distance(to, other), rest, part)
}

proof fn blend_is_far(first: Int, middle: Int, last: Int, a: Int, b: Int) {
  require a >= 0 and b >= 0 and a + b > 0
  require first > 4 * radius * radius
    and middle > 4 * radius * radius
    and last > 4 * radius * radius
  claim first * a * a + 2 * middle * a * b + last * b * b > 4 * radius * radius * (a + b) * (a + b)
}
