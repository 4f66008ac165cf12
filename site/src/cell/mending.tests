// Traffic comes back once the damage is mended.
import shading { vec2 }
import ./experiments { Experiment }
import ./watching { Sightings, from_menu, lay_bridge, run, second_minute, watch }

fn expect_recovery(mended: Sightings, healthy: Sightings) {
  expect 2 * mended.outward >= healthy.outward
  expect 2 * mended.homeward >= healthy.homeward
  expect mended.axon_flashes > 0
}

test "three bridges over a severed axon bring back at least half of its traffic" {
  set_time_limit(5m)
  nth = each(1..=5)
  var neuron = from_menu(nth, :severed)
  run(edit neuron, 30)
  for y in [F32(57.5), 59.5, 61.5] { lay_bridge(edit neuron, y) }
  expect_recovery(second_minute(neuron), second_minute(from_menu(nth, :healthy)))
}

test "one bridge carries some parcels each way" {
  set_time_limit(5m)
  var neuron = from_menu(each(1..=5), :severed)
  run(edit neuron, 30)
  lay_bridge(edit neuron, 59.5)
  seen = watch(edit neuron, 180)
  expect seen.outward > 0 and seen.homeward > 0
}

test "washing off a patch brings back at least half of the traffic" {
  set_time_limit(5m)
  nth = each(1..=5)
  healthy = second_minute(from_menu(nth, :healthy))
  for experiment in [Experiment.tau, :weak_dynein] {
    var neuron = from_menu(nth, experiment)
    run(edit neuron, 60)
    neuron.brush(:wash, vec2(98, 56), vec2(98, 63), 8)
    expect neuron.traffic.paint.levels.all(level => level.kinesin == 0 and level.dynein == 0)
    expect_recovery(second_minute(neuron), healthy)
  }
}
