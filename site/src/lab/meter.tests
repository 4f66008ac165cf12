import random
import shading { Vec2, vec2 }
import ../cell/traffic { ticks_per_second }
import ../cell/watching { from_menu, lay, meddle }

fn tick(edit neuron: Cell, edit counter: Meter) {
  neuron.step()
  counter.watch(neuron)
}

fn measure(edit neuron: Cell, edit counter: Meter, seconds: Int) -> Figures {
  for _ in 0..seconds * ticks_per_second { tick(edit neuron, edit counter) }
  counter.take_figures()
}

// The figures were counted independently. Never refresh them from the program's own answers.
test "the meter gives a healthy cell's figures for its first 20 seconds" {
  set_time_limit(120s)
  var neuron = from_menu(1, :healthy).neuron, counter = Meter(neuron)
  expect counter.counted == Figures { far: 199 }
  expect measure(edit neuron, edit counter, 10)
    == Figures { out: 13, home: 32, far: 180, axon_loads: 34, other_loads: 24 }
  expect measure(edit neuron, edit counter, 10)
    == Figures { out: 19, home: 36, far: 163, axon_loads: 32, other_loads: 19 }
}

test "a moved axon tip's loads are the axon's, an added tip's are others, and none is missed" {
  set_time_limit(120s)
  var neuron = from_menu(1, :healthy).neuron, counter = Meter(neuron)
  lay(edit neuron, [vec2(185, 64), vec2(194, 64)])
  lay(edit neuron, [vec2(100, 60), vec2(100, 80)])
  var drops = List<Vec2>()
  for _ in 0..60 * ticks_per_second {
    before = copy neuron.journeys
    tick(edit neuron, edit counter)
    for id, journey in neuron.journeys {
      if before[id].is_loaded and not journey.is_loaded { drops.push(neuron.place_of(id)) }
    }
  }

  for tip in [vec2(194, 64), vec2(100, 80)] { expect drops.any(at => (at - tip).length() < 3) }
  expect counter.counted.axon_loads == drops.count(at => at.x > 145)
  expect counter.counted.other_loads == drops.count(at => at.x <= 145)
}

// That's rare, but it happens early in this cell.
test "two loads that reach one tip in one tick are two" {
  set_time_limit(120s)
  var neuron = Cell(10), counter = Meter(neuron)
  for _ in 0..10 * ticks_per_second {
    before = copy neuron.journeys
    tick(edit neuron, edit counter)
    seen = counter.take_figures()
    loads = List
      .filled_by(420, id => id)
      .count(id => before[id].is_loaded and not neuron.journeys[id].is_loaded)
    expect seen.axon_loads + seen.other_loads == loads
    if loads > neuron.membrane.tips.count(tip => tip.last_delivery == neuron.tick) { return }
  }

  panic("no tip had two loads at once")
}

// The model keeps the list of the sides that each parcel has been on.
test "whatever is done to a cell, its passes are its parcels' changes of side" {
  set_time_limit(5m)
  seed = each(1..=3)
  var neuron = Cell(seed), counter = Meter(neuron), rng = random.new(seed)
  var sides: List<List<Text>> =
    List.filled_by(420, id => [if neuron.place_of(id).x >= 98 { "far" } else { "near" }])
  var out = 0, home = 0
  for _ in 0..10 {
    meddle(edit neuron, edit rng)
    for _ in 0..3 * ticks_per_second {
      tick(edit neuron, edit counter)
      for id, edit visited in sides {
        x = neuron.place_of(id).x
        side = if x > 114 { "far" } else if x < 82 { "near" } else { continue }
        if visited.last() != side { visited.push(side) }
      }
    }

    seen = counter.take_figures()
    (out, home) = (out + seen.out, home + seen.home)
    expect out == sides.sum(visited => visited[1..].count(side => side == "far"))
    expect home == sides.sum(visited => visited[1..].count(side => side == "near"))
    expect seen.far == sides.count(visited => visited.last() == "far")
  }

  expect out > 0 and home > 0
}
