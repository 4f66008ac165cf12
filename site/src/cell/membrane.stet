// The outline of the cell, which is the union of many discs.
import shading { Vec2 }
import ../rules/parcels
import ./places { micrometers }
import ./branches { Branch, Disc, nucleus, soma }

// Fibers keep this far from the membrane and the nucleus, which leaves room for their parcels.
pub const clearance: F32 = micrometers(parcels.reach + parcels.radius)

// `tips` are where branches end, and parcels are delivered.
pub type Membrane { pub readonly discs: List<Disc>, pub readonly tips: List<Disc> }

pub fn Membrane.new(plan: [Branch]) -> Membrane {
  tips = plan.filter_map(branch => branch.discs.last())
  Membrane { discs: [soma] + plan.flat_map(branch => branch.discs), tips }
}

pub fn Membrane.has_room_for_fiber(self, at: Vec2) -> Bool {
  nucleus.depth(at) <= -clearance and @discs.any(disc => disc.depth(at) >= clearance)
}
