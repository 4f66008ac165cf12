// Places in whole nanometers, so that the rules have nothing to round.

// This is ten millimeters, which is far beyond the slide. The limit spares the sums their guards.
pub const farthest = 10_000_000

pub type Coordinate = Int where -farthest <= it <= farthest

pub data Point { x: Coordinate, y: Coordinate }

pub fn Point.is_within(self, distance: Size, other: Point) -> Bool {
  claim result == (squared_distance(self, other) <= distance * distance)

  // Most pairs are far apart, and this settles them without multiplying.
  across = @x - other.x
  if across > distance or across < -distance { return false }
  down = @y - other.y
  across * across + down * down <= distance * distance
}

pub spec fn squared_distance(a: Point, b: Point) -> Int {
  (a.x - b.x) * (a.x - b.x) + (a.y - b.y) * (a.y - b.y)
}

expect Point { x: 1, y: 2 }.is_within(5, Point { x: 4, y: -2 })
expect not Point { x: 1, y: 2 }.is_within(5, Point { x: 4, y: -3 })
