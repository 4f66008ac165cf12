import ./cell/branches { nucleus }

// A drag that may begin or end well outside the slide.
data Gesture { brush: Brush?, from: (u8, u8), to: (u8, u8), size: u8 }

fn place(at: (u8, u8)) -> Vec2 { vec2(F32(at.0) - 20, F32(at.1) / 2 - 10) }

fn Gesture.order(self) -> Order {
  kind = @brush else return :lay(place(@from), place(@to))
  :brush(kind, place(@from), place(@to), 0.07 + F32(@size) / 20)
}

test "whatever is drawn, every parcel stays inside the cell" (gestures: [Gesture; 6]) {
  set_time_limit(5m)
  var seen = World(1)
  for gesture in gestures {
    seen.obey(gesture.order())
    for _ in 0..30 { seen.step() }
    seen.obey(:stop_laying)
  }

  for id in 0..cell.parcel_count {
    at = seen.neuron.place_of(id)
    expect nucleus.depth(at) < -0.2 and seen.neuron.membrane.discs.any(disc => disc.depth(at) > 0.2)
  }
}

test "parcels stall, reverse, hop and swap motors, and their poses keep up" {
  var seen = World(1)
  var stalls = 0, hops = 0, swaps = 0, went_forward = Set<Int>(), went_back = Set<Int>()
  for _ in 0..300 {
    before = copy seen.neuron.traffic.transport.parcels
    seen.step()
    for id, parcel in seen.neuron.traffic.transport.parcels {
      match parcel.site - before[id].site {
        0 => if seen.neuron.traffic.activity(id) == :deadlocked { stalls += 1 }
        1 => _ = went_forward.add(id)
        -1 => _ = went_back.add(id)
        else => hops += 1
      }

      if parcel.crews.dynein.carried != before[id].crews.dynein.carried { swaps += 1 }
      expect (seen.poses[id].at - seen.neuron.place_of(id)).length() < 0.4
    }
  }

  expect stalls > 100 and hops > 100 and swaps > 100
  expect went_forward.size + went_back.size > cell.parcel_count + 100
}
