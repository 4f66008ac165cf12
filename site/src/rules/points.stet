// Places in whole nanometers, so that the rules have nothing to round.

pub data Point { x: Int, y: Int }

pub fn Point.is_within(self, distance: Size, other: Point) -> Bool {
  claim result == (squared_distance(self, other) <= distance * distance)

  // Most pairs are far apart, and this settles them without multiplying.
  across = @x - other.x
  if across > distance or across < -distance { return false }
  down = @y - other.y
  across * across + down * down <= distance * distance
}

pub spec fn squared_distance(a: Point, b: Point) -> Int {
  (a.x - b.x) * (a.x - b.x) + (a.y - b.y) * (a.y - b.y)
}

expect Point { x: 1, y: 2 }.is_within(5, Point { x: 4, y: -2 })
expect not Point { x: 1, y: 2 }.is_within(5, Point { x: 4, y: -3 })
