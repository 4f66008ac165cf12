// The slide as a grid of squares that are a micrometer wide, numbered row by row.
import shading { Vec2, vec2 }
import ./branches { Disc }

pub const columns = 200
pub const rows = 100
pub const count = columns * rows

// A place that's off the slide gets the nearest square.
pub fn containing(at: Vec2) -> Int { row(at.y) * columns + column(at.x) }

pub fn center(square: Int) -> Vec2 { vec2(F32(square % columns), F32(square / columns)) + 0.5 }

// Every square that the disc touches, and some in the corners that it doesn't.
pub fn around(disc: Disc) -> List<Int> {
  (low, high) = (disc.at - disc.radius, disc.at + disc.radius)
  var found = List<Int>()
  for y in row(low.y)..=row(high.y) {
    for x in column(low.x)..=column(high.x) { found.push(y * columns + x) }
  }

  found
}

fn column(x: F32) -> Int { x.to_int_clamped(0, columns - 1) }

fn row(y: F32) -> Int { y.to_int_clamped(0, rows - 1) }
