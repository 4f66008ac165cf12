// What a student would do and count, for the tests of whole cells.
import random { Rng }
import shading { Vec2, direction, vec2 }
import ../world { World }
import ./cell { Brush, Cell }
import ./experiments { Experiment }
import ./squares
import ./traffic { ticks_per_second }

// The ends of the dashed box. They're spelled out here, so that a slip in the program's would show.
const box_left: F32 = 82
const box_right: F32 = 114

// What the Experiments menu gives the `nth` time that it's used. The page opens with cell 1, so the
// menu's first is cell 2.
pub fn from_menu(nth: Int, experiment: Experiment) -> World {
  var seen = World(nth)
  seen.obey(:begin(experiment))
  seen
}

pub fn lay(edit neuron: Cell, stroke: [Vec2]) {
  for at in stroke { neuron.lay_toward(at) }
  neuron.stop_laying()
}

// These are the tests' own counts, and owe nothing to the lab's meter. A crossing is a parcel seen
// on one side of the dashed box, and later on the other. So a parcel that begins in the box isn't
// counted as it leaves, and there can be fewer crossings than Results has passes.
//
// `ticks_blocked` is summed over the parcels, and `crowding` is the average number of parcels in
// each of the slide's columns.
pub data Sightings {
  crossings_out: Int = 0,
  crossings_home: Int = 0,
  axon_flashes: Int = 0,
  dendrite_flashes: Int = 0,
  ticks_blocked: Int = 0,
  crowding: List<F64> = List.filled(squares.columns, 0.0),
}

// Parcels per micrometer, which is about 2 in a healthy axon.
pub fn Sightings.density(self, left: Size, right: Size) -> F64 {
  @crowding[left..right].sum() / F64(right - left)
}

pub fn Sightings.has_heap(self, left: Size, right: Size) -> Bool { @density(left, right) > 6.0 }

pub fn watch(edit neuron: Cell, seconds: Int) -> Sightings {
  var seen = Sightings {}, was_beyond = List<Bool?>.filled(cell.parcel_count, none)
  for _ in 0..seconds * ticks_per_second {
    neuron.step()
    seen.ticks_blocked += neuron.traffic.is_blocked.count(is_blocked => is_blocked)
    for id in 0..cell.parcel_count {
      x = neuron.place_of(id).x
      seen.crowding[x.to_int() else panic("no place")] += 1.0 / F64(seconds * ticks_per_second)
      if box_left <= x <= box_right { continue }
      if x > box_right and was_beyond[id] == false { seen.crossings_out += 1 }
      if x < box_left and was_beyond[id] == true { seen.crossings_home += 1 }
      was_beyond[id] = x > box_right
    }

    for tip in neuron.membrane.tips {
      if tip.last_delivery != neuron.tick { continue }
      if tip.disc.at.x > box_right { seen.axon_flashes += 1 } else { seen.dendrite_flashes += 1 }
    }
  }

  seen
}

pub fn run(edit neuron: Cell, seconds: Int) {
  for _ in 0..seconds * ticks_per_second { neuron.step() }
}

pub fn run_world(edit seen: World, seconds: Int) {
  for _ in 0..seconds * ticks_per_second { seen.step() }
}

pub fn second_minute(take neuron: Cell) -> Sightings {
  run(edit neuron, 60)
  watch(edit neuron, 60)
}

// Makes a stroke with any tool, from where some parcel is.
pub fn meddle(edit neuron: Cell, edit rng: Rng) {
  from = neuron.place_of(rng.below(cell.parcel_count))
  to = from + direction(F32(rng.below(100))) * F32(rng.between(2, 15))
  if rng.chance(0.4) {
    lay(edit neuron, [from, to])
  } else {
    brushes = [Brush.cut, :loosen(:kinesin), :loosen(:dynein), :wash]
    neuron.brush(brushes[rng.below(4)], from, to, 2)
  }
}
