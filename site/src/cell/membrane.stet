// The outline of the cell, which is the union of many discs.
import shading { Vec2, vec2 }
import ../rules/parcels
import ./branches { Branch, Disc, nucleus, soma }
import ./journeys { Region }
import ./places { micrometers, slide }

// Fibers keep this far from the membrane and the nucleus, which leaves room for their parcels.
pub const clearance: F32 = micrometers(parcels.reach + parcels.radius)

const long_ago = -10_000

// The end of a branch, where parcels are delivered. `last_delivery` is a tick.
pub data Tip { disc: Disc, is_axon: Bool, last_delivery: Int = long_ago }

const new_tip_radius: F32 = 2.8

// A branch gets a tip only if it ends this far from the rest of the cell. A tip that reached back
// into the cell would take the loads of parcels that were only passing.
const least_tip_distance: F32 = 3

// A fiber that leaves the cell this near to a tip's edge has grown out of that tip. The cell's
// outline can stand a little outside the tip's own disc, as where its branch widens to meet it.
const tip_margin: F32 = 0.6

// Discs are only ever added, at the end.
pub type Membrane { pub readonly discs: List<Disc>, pub tips: List<Tip> }

pub fn Membrane.new(plan: [Branch]) -> Membrane {
  tips = plan.filter_map(branch => Tip { disc: try branch.discs.last(), is_axon: branch.is_axon })
  Membrane { discs: [soma] + plan.flat_map(branch => branch.discs), tips }
}

// Whether the only differences are in when the tips last flashed.
pub spec fn Membrane.has_outline_of(self, before: Membrane) -> Bool {
  identical(@discs, before.discs) and @tips.size == before.tips.size and every k in 0..@tips.size {
    identical(@tips[k].disc, before.tips[k].disc) and @tips[k].is_axon == before.tips[k].is_axon
  }
}

// Whether each tip is just as it was, or else has never flashed.
pub spec fn Membrane.has_no_flash_since(self, before: Membrane) -> Bool {
  every tip in @tips {
    tip.last_delivery == long_ago or any was in before.tips { identical(tip, was) }
  }
}

// Whether the tips are as they were, less at most one, and then one that has never flashed. So a
// tip that has moved counts as a new one.
pub spec fn Membrane.has_new_tip_since(self, before: Membrane) -> Bool {
  newest = @tips.last() else return false
  (others, were) = (@tips[..@tips.size - 1], before.tips[..])
  newest.last_delivery == long_ago
    and (identical(others, were)
      or any moved in 0..were.size { identical(others, were[..moved] + were[moved + 1..]) })
}

pub fn Membrane.region_at(self, at: Vec2) -> Region {
  claim (result == :body) == (soma.depth(at) > 0)
  claim if result == :between {
    every tip in @tips { not (tip.disc.depth(at) > 0) }
  }

  claim if result is :tip(k) {
    k < @tips.size
      and @tips[k].disc.depth(at) > 0
      and every older in 0..k { not (@tips[older].disc.depth(at) > 0) }
  }

  if soma.depth(at) > 0 { return :body }
  :tip(@tips.find_where(tip => tip.disc.depth(at) > 0) else return :between)
}

pub proof fn same_regions(now: Membrane, before: Membrane, at: Vec2) {
  require now.has_outline_of(before)
  claim now.region_at(at) == before.region_at(at)
}

pub fn Membrane.contains(self, at: Vec2) -> Bool { @discs.any(disc => disc.depth(at) >= 0) }

pub fn Membrane.has_room_for_fiber(self, at: Vec2) -> Bool {
  is_clear_of_nucleus(at) and @discs.any(disc => disc.depth(at) >= clearance)
}

pub fn is_clear_of_nucleus(at: Vec2) -> Bool { nucleus.depth(at) <= -clearance }

// The nearest place that a branch could grow to without leaving the slide.
pub fn on_slide(at: Vec2) -> Vec2 {
  at.max(vec2(new_tip_radius, new_tip_radius)).min(slide - new_tip_radius)
}

// Bulges out around a fiber if need be.
pub fn Membrane.make_room(edit self, at: Vec2) {
  if not @has_room_for_fiber(at) { @discs.push(Disc { at, radius: clearance + 0.45 }) }
}

// Ends a new branch, which left the discs before `first_new_disc` at `root`. It gets a tip if its
// end is well clear of them all. If it grew out of a tip, that's the tip that it gets.
pub fn Membrane.end_branch(edit self, root: Vec2, end: Vec2, first_new_disc: Size) {
  if not @discs[..first_new_disc].all(disc => disc.depth(end) <= -least_tip_distance) { return }
  var is_axon = false
  if @tips.find_where(tip => tip.disc.depth(root) > -tip_margin) is some(outgrown) {
    is_axon = @tips.remove(outgrown).is_axon
  }

  disc = Disc { at: end, radius: new_tip_radius }
  @discs.push(disc)
  @tips.push(Tip { disc, is_axon })
}
