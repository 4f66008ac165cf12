// Outside rules/, places are Vec2s in micrometers, with y running down.
import shading { Vec2, saturate, vec2 }
import ../rules/points { Coordinate, Point, farthest }
import ./squares

// Everything happens on a microscope slide of this size.
pub const slide: Vec2 = vec2(squares.columns, squares.rows)

pub fn to_point(at: Vec2) -> Point { Point { x: nanometers(at.x), y: nanometers(at.y) } }

pub fn to_place(at: Point) -> Vec2 { vec2(micrometers(at.x), micrometers(at.y)) }

pub fn nanometers(length: F32) -> Coordinate {
  (length * 1000).round().to_int_clamped(-farthest, farthest)
}

pub fn micrometers(length: Coordinate) -> F32 { F32(length) / 1000 }

// The place that's `distance` from `from`, on the way to `goal`.
pub fn toward(from: Vec2, goal: Vec2, distance: F32) -> Vec2 {
  from + (goal - from).normalize_or_zero() * distance
}

pub fn distance_to_line(at: Vec2, from: Vec2, to: Vec2) -> F32 {
  share = saturate((at - from).dot(to - from) / max((to - from).length_squared(), 1e-9))
  (at - from.mix(to, share)).length()
}

// Places that follow a line from its start, each `spacing` from the last.
pub fn evenly_spaced(line: [Vec2], spacing: F32) -> List<Vec2> {
  var last = line.first() else return []
  var spaced: List<Vec2> = [last]
  for goal in line {
    while (goal - last).length() >= spacing {
      last = toward(last, goal, spacing)
      spaced.push(last)
    }
  }

  spaced
}

expect to_point(vec2(1.5, -0.25)) == Point { x: 1500, y: -250 }
expect to_place(Point { x: 1500, y: -250 }) == vec2(1.5, -0.25)

expect evenly_spaced([vec2(0, 0), vec2(1, 0), vec2(5, 0)], 2)
  == [vec2(0, 0), vec2(2, 0), vec2(4, 0)]
