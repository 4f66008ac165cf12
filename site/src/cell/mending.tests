// Traffic comes back once the damage is mended.
import random
import shading { Vec2, vec2 }
import ./branches { Branch, Disc }
import ./cell { Brush, Cell }
import ./experiments { Experiment }
import ./watching { Sightings, from_menu, lay, run, second_minute, watch }

fn expect_recovery(mended: Sightings, healthy: Sightings) {
  expect 2 * mended.crossings_out >= healthy.crossings_out
  expect 2 * mended.crossings_home >= healthy.crossings_home
  expect mended.axon_flashes > 0

  // The heap has gone, and hasn't just moved to another part of the cell.
  expect mended.ticks_blocked < 3 * healthy.ticks_blocked / 2
}

// It spans the cut in the middle of the dashed box.
fn lay_bridge(edit neuron: Cell, y: F32) { lay(edit neuron, [vec2(91, y), vec2(105, y)]) }

test "three bridges over a severed axon bring back at least half of its traffic" {
  set_time_limit(5m)
  nth = each(1..=5)
  var neuron = from_menu(nth, :severed).neuron
  run(edit neuron, 30)
  for y in [F32(57.5), 59.5, 61.5] { lay_bridge(edit neuron, y) }
  expect_recovery(second_minute(neuron), second_minute(from_menu(nth, :healthy).neuron))
}

test "one bridge carries some parcels each way" {
  set_time_limit(5m)
  var neuron = from_menu(each(1..=5), :severed).neuron
  run(edit neuron, 30)
  lay_bridge(edit neuron, 59.5)
  seen = watch(edit neuron, 180)
  expect seen.crossings_out > 0 and seen.crossings_home > 0
}

test "washing off a patch brings back at least half of the traffic" {
  set_time_limit(5m)
  nth = each(1..=5)
  healthy = second_minute(from_menu(nth, :healthy).neuron)
  for experiment in [Experiment.tau, :weak_dynein] {
    var neuron = from_menu(nth, experiment).neuron
    run(edit neuron, 60)
    neuron.brush(:wash, vec2(98, 56), vec2(98, 63), 8)
    expect neuron.traffic.paint.levels.all(level => level.kinesin == 0 and level.dynein == 0)
    expect_recovery(second_minute(neuron), healthy)
  }
}

test "a heap at the edge of the cell body clears too" {
  set_time_limit(5m)
  var neuron = from_menu(1, :healthy).neuron
  neuron.brush(:loosen(:dynein), vec2(56, 45), vec2(56, 62), 6)
  run(edit neuron, 90)
  neuron.brush(:wash, vec2(56, 45), vec2(56, 62), 6)
  expect_recovery(second_minute(neuron), second_minute(from_menu(1, :healthy).neuron))
}

// Each draw takes half a minute, so they come from a few seeds and not from a parameter.
test "traffic comes back, whatever the damage was, wherever in the axon, and however long it lasted" {
  set_time_limit(5m)
  draw = each(0..6)
  var rng = random.new(draw)
  damage = [Brush.cut, :loosen(:kinesin), :loosen(:dynein)][draw % 3]
  axon = branches.all()[0]
  middle = rng.choice(axon.discs.filter(disc => 66 < disc.at.x < 112)) else panic("no trunk")
  radius = F32(if damage == :cut { rng.between(1, 4) } else { rng.between(4, 9) })
  (from, to) = (middle.at - vec2(0, 6), middle.at + vec2(0, 6))
  nth = rng.between(6, 1000)

  var neuron = from_menu(nth, :healthy).neuron
  neuron.brush(damage, from, to, radius)
  run(edit neuron, rng.between(20, 180))
  if damage == :cut {
    lay_three_lanes(edit neuron, axon, Disc { at: middle.at, radius: radius + 5 })
  } else {
    neuron.brush(:wash, from, to, radius)
  }

  expect_recovery(second_minute(neuron), second_minute(from_menu(nth, :healthy).neuron))
}

fn lay_three_lanes(edit neuron: Cell, branch: Branch, within: Disc) {
  for offset in [F32(-2), 0, 2] {
    var lane = List<Vec2>()
    for k, disc in branch.discs {
      if within.depth(disc.at) < 0 { continue }
      lane.push(disc.at + branch.heading(k).perpendicular() * offset)
    }

    lay(edit neuron, lane)
  }
}
