// A tip flashes only for a load that came from the cell body.
import random
import shading { vec2 }
import ./branches { soma }
import ./cell { Cell }
import ./watching { from_menu, lay, meddle, run, second_minute, watch }
import ./traffic

fn beyond_cut(neuron: Cell) -> List<Int> {
  List
    .filled_by(cell.parcel_count, id => id)
    .filter(id => neuron.traffic.transport.parcels[id].foothold.x > 98_000)
}

test "tips that are cut off get only the loads that were already beyond the cut" {
  set_time_limit(5m)
  var neuron = from_menu(each(1..=5), :severed).neuron, flashes = 0
  cut_off = beyond_cut(neuron)
  loads = cut_off.count(id => neuron.journeys[id].is_loaded)
  for _ in 0..6 {
    seen = watch(edit neuron, 60)
    flashes += seen.axon_flashes
    expect seen.crossings_out == 0 and seen.crossings_home == 0 and beyond_cut(neuron) == cut_off
    expect seen.dendrite_flashes > 0
  }

  expect flashes <= loads
}

// An untouched cell's far tips flash about 115 times a minute. One cell says little, so this
// averages over five.
test "a bridge that just overshoots the axon's wall leaves the far tips their loads" {
  set_time_limit(10m)
  var flashes = 0
  for nth in 1..=5 {
    var neuron = from_menu(nth, :healthy).neuron
    lay(edit neuron, [vec2(91, 60.5), vec2(105, 64.1)])
    flashes += second_minute(neuron).axon_flashes
  }

  expect flashes / 5 >= 85
}

test "a tip that moves to a fiber beyond every parcel's reach is dark until the gap is bridged" {
  set_time_limit(5m)
  var neuron = from_menu(1, :healthy).neuron
  lay(edit neuron, [vec2(188, 18), vec2(196, 9)])
  moved = neuron.membrane.tips[13]
  expect moved.is_axon and (moved.disc.at - vec2(196, 9)).length() < 0.11
  expect neuron.membrane.tips.all(tip => tip.disc.at != vec2(188, 18))
  run(edit neuron, 60)
  expect neuron.membrane.tips[13].last_delivery < 0

  lay(edit neuron, [vec2(180, 24), vec2(185, 21), vec2(190, 16)])
  expect neuron.membrane.tips.size == 14 and neuron.membrane.tips[13] == moved
  run(edit neuron, 10)
  expect neuron.membrane.tips[13].last_delivery > 0
}

// The model keeps its own account of the loads, from nothing but where the parcels have been.
test "whatever is done to a cell, its tips flash just when a load from the cell body reaches them" {
  set_time_limit(5m)
  seed = each(1..=8)
  var neuron = Cell(seed), rng = random.new(seed)
  var has_load = neuron.journeys.map(journey => journey.errand.favored == :kinesin)
  for _ in 0..12 {
    meddle(edit neuron, edit rng)
    for _ in 0..5 * traffic.ticks_per_second {
      neuron.step()
      tips = neuron.membrane.tips
      var is_supplied = List.filled(tips.size, false)
      for id in 0..cell.parcel_count {
        at = neuron.place_of(id)
        if soma.depth(at) > 0 {
          has_load[id] = true
        } else if has_load[id] and tips.find_where(tip => tip.disc.depth(at) > 0) is some(reached) {
          has_load[id] = false
          is_supplied[reached] = true
        }
      }

      expect tips.map(tip => tip.last_delivery == neuron.tick) == is_supplied
    }
  }
}
