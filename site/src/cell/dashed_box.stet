// The stretch of the axon that the kymograph plots, that passes are counted over, and where the
// experiments are done.
import shading { Vec2, vec2 }

pub const top_left: Vec2 = vec2(82, 53.5)
pub const size: Vec2 = vec2(32, 11.5)

// These are distances across the slide. The near end is the one toward the cell body.
pub const near_end: F32 = top_left.x
pub const middle: F32 = top_left.x + size.x / 2
pub const far_end: F32 = top_left.x + size.x

pub fn contains(at: Vec2) -> Bool {
  0 <= at.x - top_left.x <= size.x and 0 <= at.y - top_left.y <= size.y
}
