import shading { vec2 }
import extra/gestures { Motion }
import ./cell/cell { parcel_count }
import ./cell/places { distance_to_line, to_place }
import ./cell/watching
import ./ui/viewport { Viewport }
import ./world { World }

// The width of a pixel in micrometers, in a picture of this size that's zoomed in this many times.
fn pixel_in(width: Int, height: Int, zoom: F64) -> F32 {
  var window = Viewport { width: F64(width), height: F64(height) }
  window.follow(Motion { x: 0.0, y: 0.0, scale: zoom })
  window.lens().pixel
}

fn cut(edit seen: World, from: Vec2, to: Vec2, pixel: F32) {
  seen.obey(Tool.cut.order(from, to, pixel) else panic("Cut gave no order"))
}

// Sites are placed to the nearest nanometer, so those within two of the edge may go either way.
test "at any zoom or size, a click or a drag cuts what's under the ring, which is at least 1.2 µm wide" {
  set_time_limit(5m)
  fresh = World(2)
  for (width, height) in [(320, 192), (1400, 582), (3840, 1800)] {
    for zoom in [1.0, 2.0, 2.27, 4.0, 1000.0] {
      pixel = pixel_in(width, height, zoom)
      radius = max(pixel * 8, 0.6)
      for (across, down) in [(0, 0), (0, 9), (-7, 8), (25, 1)] {
        var seen = copy fresh
        (from, to) = (vec2(100, 57), vec2(F32(100 + across), F32(57 + down)))
        cut(edit seen, from, to, pixel)
        for site, at in fresh.neuron.traffic.transport.tracks.sites {
          distance = distance_to_line(to_place(at), from, to)
          is_kept = seen.neuron.traffic.transport.tracks.sites.has(site)

          // A wide cut's edge is slightly scalloped.
          if distance < max(radius * 0.98, 0.598) { expect not is_kept }
          if distance > radius + 0.002 { expect is_kept }
        }
      }

      expect Tool.cut.radius(pixel) == radius
    }
  }
}

// The stroke wavers, as a hand's does. A parcel that's caught in the cut may leave by either side.
test "however far the picture is zoomed in, no parcel gets over a cut across the whole axon" {
  set_time_limit(5m)
  (number, x, zoom) = each((1, 86, 1000.0), (2, 100, 4.0), (3, 110, 8.0), (4, 93, 1.0))
  var seen = World(number)
  for k in 0..16 {
    (from, to) = (vec2(F32(x), F32(52 + k)), vec2(F32(x), F32(53 + k)))
    elbow = from.mix(to, 0.5) + vec2(F32(k % 3 - 1) * 0.3, 0)
    cut(edit seen, from, elbow, pixel_in(1400, 582, zoom))
    cut(edit seen, elbow, to, pixel_in(1400, 582, zoom))
  }

  var neuron = copy seen.neuron
  began = List.filled_by(parcel_count, id => beyond(F32(x), neuron.place_of(id)))
  watching.run(edit neuron, 30)
  crossed = List
    .filled_by(parcel_count, id => (began[id], beyond(F32(x), neuron.place_of(id))))
    .count(((before, after)) => min(before.abs(), after.abs()) > 3 and before * after < 0)
  expect crossed == 0
}

// How far a place is past a cut in the axon. One dendrite reaches over the axon, as far as x = 93.
fn beyond(cut_x: F32, at: Vec2) -> F32 {
  if at.x < 95 and at.y < 30 { -50 } else { at.x - cut_x }
}
