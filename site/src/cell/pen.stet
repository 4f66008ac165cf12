// Lays a fiber behind the pointer, with its plus end leading. A fiber has to begin inside the cell,
// and if it then runs into the membrane, it pushes out a new branch.
import shading { Vec2 }
import ./membrane { Membrane }
import ./places { toward }
import ./skeleton { site_spacing }
import ./traffic { Traffic }

// The cell has only enough tubulin for this many sites, which is about twice what it begins with.
pub const most_sites = 80_000

pub fn has_tubulin(moving: Traffic) -> Bool {
  claim result == (moving.transport.tracks.sites.size < 80_000)

  moving.transport.tracks.sites.size < most_sites
}

// `first_new_disc` is the first of the membrane's discs that this stroke may have added. `root` is
// where the fiber was last inside the older ones, and `branch_end` is its last site, if that's
// outside them. It starts adding sites inside the cell, and stops at the nucleus or when the
// tubulin runs out.
pub type Pen {
  at: Vec2,
  goal: Vec2,
  pub readonly first_new_disc: Size,
  root: Vec2,
  branch_end: Vec2? = none,
  is_adding_sites: Bool = false,
}

pub fn Pen.new(start: Vec2, outline: Membrane) -> Pen {
  at = membrane.on_slide(start)
  Pen { at, goal: at, first_new_disc: outline.discs.size, root: at }
}

// The pen trails a little behind its goal, which smooths out a shaky hand.
pub fn Pen.drag(edit self, goal: Vec2, edit outline: Membrane, edit moving: Traffic) {
  @goal = membrane.on_slide(goal)
  while (@goal - @at).length() > 0.8 { @advance(edit outline, edit moving) }
}

pub fn Pen.lift(edit self, edit outline: Membrane, edit moving: Traffic) {
  while (@goal - @at).length() > site_spacing { @advance(edit outline, edit moving) }
  if @branch_end is some(end) { outline.end_branch(@root, end, @first_new_disc) }
}

fn Pen.advance(edit self, edit outline: Membrane, edit moving: Traffic) {
  @at = toward(@at, @goal, site_spacing)
  begins_fiber = not @is_adding_sites
  @is_adding_sites = has_tubulin(moving)
    and membrane.is_clear_of_nucleus(@at)
    and (@is_adding_sites or outline.contains(@at))
  if not @is_adding_sites { return }

  outline.make_room(@at)
  moving.lay(@at, begins_fiber)
  if outline.discs[..@first_new_disc].all(disc => disc.depth(@at) < 0) {
    @branch_end = @at
  } else {
    (@root, @branch_end) = (@at, none)
  }
}
