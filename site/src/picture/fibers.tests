import shading { vec2 }
import ../cell/places { distance_to_line }
import ../rules/points { Point }

const close: Lens = Lens.around(Vec2.zero(), vec2(100, 100), 0.01)

test "pieces cover a fiber from its minus end to its plus end, where the cap is" {
  var laid = Tracks()
  for k in 0..=20 {
    _ = laid.add(Point { x: 2000 - k * 100, y: 0 }, begins_fiber: false)
  }

  all = pieces(laid)
  expect all[0].from.x == 2 and all[all.size - 1].to.x == 0
  for k in 1..all.size { expect all[k].from == all[k - 1].to }
  expect all.map(piece => piece.is_plus_end) == [false, false, false, true]
}

test "a site that cuts have left by itself is drawn, since a parcel can cross by it" {
  var laid = Tracks()
  sites = [0, 100, 200].map(x => laid.add(Point { x, y: 0 }, begins_fiber: false))
  laid.remove(sites[0])
  laid.remove(sites[2])
  expect pieces(laid).size == 1
}

test "however a fiber is cut, its sites are all drawn, and no cut one is" (is_cut: [Bool; 20]) {
  var laid = Tracks()
  points = List.filled_by(is_cut.size, k => Point { x: k * 100, y: 0 })
  sites = points.map(at => laid.add(at, begins_fiber: false))
  for k, site in sites {
    if is_cut[k] { laid.remove(site) }
  }

  visible = pieces(laid).filter(piece => piece.from != piece.to)
  for k, at in points {
    is_drawn = visible.any(piece => distance_to_line(to_place(at), piece.from, piece.to) < 0.01)
    expect is_drawn == not is_cut[k]
  }
}

test "an arrow's barbs trail behind its point, which is toward the plus end" {
  piece = Piece { from: vec2(0, 0), to: vec2(0.6, 0), is_plus_end: false }
  brightness = [0.2, 0.77, 0.97].map(along => piece.light(vec2(F32(along), 0.8), close, 0.1).a)
  expect brightness[1] > 10 * max(brightness[0], brightness[2])
}
