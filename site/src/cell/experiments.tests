import ./watching { from_menu, run, second_minute, watch }

fn after(experiment: Experiment, seconds: Int) -> Cell {
  var neuron = Cell(2)
  experiment.perform(edit neuron)
  run(edit neuron, seconds)
  neuron
}

fn count_between(neuron: Cell, left: Int, right: Int) -> Int {
  neuron.traffic.transport.parcels.count(parcel => left * 1000 < parcel.at.x < right * 1000)
}

test "tau empties the far axon, and slipping dynein fills it" {
  set_time_limit(180s)
  usual = count_between(after(:healthy, 40), 98, 200)
  expect count_between(after(:tau, 40), 98, 200) < usual - 40
  expect count_between(after(:weak_dynein, 40), 98, 200) > usual + 40
}

test "severing lets nothing across, and parcels pile up on both sides" {
  set_time_limit(120s)
  (fresh, later) = (after(:severed, 0), after(:severed, 20))
  expect count_between(later, 92, 97) > 3 * count_between(fresh, 92, 97) / 2
  expect count_between(later, 99, 104) > 3 * count_between(fresh, 99, 104) / 2
  expect later.traffic.transport.tracks.sites.all((_, at) => not (97_000 < at.x < 99_000))
}

test "twenty seconds after severing, each of the menu's first cells has a heap on each side" {
  set_time_limit(120s)
  var neuron = from_menu(each(1..=5), :severed).neuron
  run(edit neuron, 20)

  // A healthy axon has about 2 parcels in a micrometer.
  expect count_between(neuron, 96, 97) >= 5 and count_between(neuron, 99, 102) >= 15

  // The near heap swells and shrinks from second to second, so one look says little about it.
  expect watch(edit neuron, 20).has_heap(96, 97)
}

// A healthy axon has 5 or 6 parcels there. The heap differs from cell to cell, so this averages
// over five.
test "in the second minute after severing, 11 parcels or more stand in the 3 µm before the cut" {
  set_time_limit(10m)
  heaps =
    List.filled_by(5, k => second_minute(from_menu(k + 1, :severed).neuron).crowding[94..97].sum())
  expect heaps.sum() / 5.0 >= 11.0
}

test "a backward stretch traps parcels at both of its ends" {
  set_time_limit(120s)
  neuron = after(:backward, 20)
  in_middle = count_between(neuron, 95, 101)
  expect count_between(neuron, 87, 93) > 2 * in_middle + 10
  expect count_between(neuron, 103, 109) > 2 * in_middle + 10
}
