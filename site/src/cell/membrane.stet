// The outline of the cell, which is the union of many discs.
import shading { Vec2 }
import ./branches { Branch, Disc, nucleus, soma }

// Fibers keep this far from the membrane and the nucleus, which leaves room for their parcels.
pub const clearance: F32 = 1.4

// `tips` are the swellings where branches end, and parcels are delivered.
pub type Membrane { pub readonly discs: List<Disc>, pub readonly tips: List<Disc> }

pub fn Membrane.new(plan: [Branch]) -> Membrane {
  tips = plan.map(branch => Disc {
    at: branch.discs[branch.discs.size - 1].at,
    radius: if branch.is_axon { 4 } else { 2.5 },
  })

  Membrane { discs: [soma] + plan.flat_map(branch => branch.discs) + tips, tips }
}

pub fn Membrane.has_room_for_fiber(self, at: Vec2) -> Bool {
  nucleus.depth(at) <= -clearance and @discs.any(disc => disc.depth(at) >= clearance)
}
