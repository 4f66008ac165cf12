// Whole cells and their controls, as the page runs them.
// The figures were counted independently. Never refresh them from the program's own answers.
import random
import shading { Vec2, vec2 }
import ../cell/cell { Brush }
import ../cell/watching { from_menu, lay, run, run_world }
import ../rules/motors { ByTeam, Team }
import ../tools { Tool }
import ../world { Order, World }
import ./measures { Figures }
import ./report

fn listed(it: Figures) -> List<Int> { [it.out, it.home, it.far, it.axon_loads, it.other_loads] }

fn total(all: [Figures]) -> List<Int> {
  List.filled_by(5, k => if k == 2 { all[all.size - 1].far } else { all.sum(it => listed(it)[k]) })
}

const first_two: List<List<Int>> = [[13, 32, 180, 34, 24], [19, 36, 163, 32, 19]]

test "an untouched cell has a reading every 10 seconds, and its control's are the same" {
  set_time_limit(120s)
  var seen = from_menu(1, :healthy)
  for tick in 1..=1200 {
    seen.step()
    expect seen.notebook.size == tick / 600
  }

  expect seen.notebook.map(it => (it.cell, it.seconds)) == [(2, 10), (2, 20)]
  expect seen.notebook.map(it => listed(it.figures)) == first_two
  expect seen.notebook.map(it => listed(it.control)) == first_two
}

fn expect_healthy_control(notebook: [Reading]) {
  expect notebook[..2].map(it => listed(it.control)) == first_two
  expect total(notebook[6..].map(it => it.control)) == [163, 156, 139, 121, 149]
}

test "a severed axon has no passes, and its control isn't severed" {
  set_time_limit(5m)
  var seen = from_menu(1, :severed)
  run_world(edit seen, 120)
  for reading in seen.notebook { expect listed(reading.figures)[..3] == [0, 0, 199] }
  expect total(seen.notebook[6..].map(it => it.figures)) == [0, 0, 199, 6, 107]
  expect_healthy_control(seen.notebook)
}

test "tau, slipping dynein and a backward stretch each give their own figures in 20 seconds" {
  set_time_limit(5m)
  var seen = from_menu(1, :healthy)
  for experiment in [Experiment.tau, :weak_dynein, :backward] {
    seen.obey(:begin(experiment))
    run_world(edit seen, 20)
  }

  taken = [3, 4, 5].map(number => report.of_cell(seen.notebook, number))
  expect taken.map(both => total(both.map(it => it.figures)))
    == [[3, 60, 147, 64, 37], [29, 14, 212, 76, 47], [0, 3, 184, 54, 58]]
  expect taken.map(both => total(both.map(it => it.control)))
    == [[42, 61, 185, 72, 34], [37, 65, 169, 69, 49], [45, 61, 171, 66, 43]]
}

test "parcels that go around the box are counted, and the far ones change by just the passes" {
  set_time_limit(5m)
  var seen = from_menu(1, :severed)
  way = [vec2(76, 59), vec2(80, 61), vec2(84, 70), vec2(110, 70), vec2(116, 60), vec2(121, 58)]
  for k in 1..way.size { seen.obey(:lay(way[k - 1], way[k])) }
  seen.obey(:stop_laying)
  run_world(edit seen, 120)

  var far = 199
  for reading in seen.notebook {
    far += reading.figures.out - reading.figures.home
    expect reading.figures.far == far
  }

  expect seen.notebook.sum(it => it.figures.out) == 26
  expect_healthy_control(seen.notebook)
}

test "whatever is done, a cell is as it would be unmeasured, and its control as if left alone" {
  set_time_limit(5m)
  experiment = each(Experiment.all)
  var seen = from_menu(1, experiment), rng = random.new(Int(experiment)), left_alone = Cell(2)
  run(edit left_alone, 3)
  var unmeasured = copy left_alone
  experiment.perform(edit unmeasured)

  for brush in [Brush.cut, :loosen(:kinesin), :loosen(:dynein), :wash] {
    from = unmeasured.place_of(rng.below(420))
    to = from + vec2(5, 9)
    for order in [Order.brush(brush, from, to, 2), :lay(from, to), :stop_laying] {
      seen.obey(order)
    }

    seen.obey(:follow_nearest(from))
    unmeasured.brush(brush, from, to, 2)
    lay(edit unmeasured, [from, to])

    run_world(edit seen, 3)
    run(edit unmeasured, 3)
    run(edit left_alone, 3)
    expect_same(seen.neuron, unmeasured)
    expect_same(seen.trial.control, left_alone)
  }
}

fn expect_same(one: Cell, other: Cell) {
  expect one.traffic.transport.parcels == other.traffic.transport.parcels
  expect one.membrane == other.membrane and one.tick == other.tick
}

// Clicks as the page does, at a place that's outside the cell.
fn click(edit seen: World, tool: Tool) {
  at = vec2(110, 90)
  seen.obey(tool.order(at, at, 0.2) else :follow_nearest(at))
  if tool.closing_order() is some(order) { seen.obey(order) }
}

test "the next reading notes any tool but Look, though it did nothing" {
  set_time_limit(120s)
  tool = each(Tool.all)
  var seen = World(1)
  click(edit seen, tool)
  run_world(edit seen, 10)
  expect seen.notebook[0].notes.map(it => it.label)
    == [tool].filter(it => it != :look).map(it => it.label)
}

test "a tool is noted once, in the toolbar's order, and only by the next reading" {
  set_time_limit(120s)
  var seen = World(1)
  for tool in [Tool.wash, :loosen_dynein, :lay, :wash, :cut] { click(edit seen, tool) }
  run_world(edit seen, 10)
  click(edit seen, :loosen_kinesin)
  run_world(edit seen, 20)
  expect seen.notebook.map(it => it.notes)
    == [[:lay, :cut, :loosen_dynein, :wash], [:loosen_kinesin], []]
}

test "letting go of Lay is a use of it, since that's when a branch gets its tip" {
  set_time_limit(120s)
  var seen = World(1)
  seen.obey(:lay(vec2(100, 60), vec2(100, 80)))
  run_world(edit seen, 10)
  seen.obey(:stop_laying)
  run_world(edit seen, 10)
  expect seen.notebook.map(it => it.notes) == [[:lay], [:lay]]
}

test "a reading notes neither the experiment's own strokes, nor what was done to the cell before" {
  set_time_limit(120s)
  var seen = World(1)
  click(edit seen, :wash)
  seen.obey(:drug(:kinesin))
  seen.obey(:lay(vec2(100, 60), vec2(100, 80)))
  seen.obey(:begin(each(Experiment.severed, :tau, :backward)))
  seen.obey(:stop_laying)
  run_world(edit seen, 10)
  expect seen.notebook[0].notes == []
}

test "a replaced cell's finished readings are kept, and nothing else of it is" {
  set_time_limit(120s)
  var seen = World(1)
  run_world(edit seen, 25)
  seen.obey(:begin(:tau))
  seen.obey(:begin(:severed))
  run_world(edit seen, 10)
  expect seen.notebook.map(it => (it.cell, it.experiment, it.seconds))
    == [(1, :healthy, 10), (1, :healthy, 20), (3, :severed, 10)]
  expect seen.notebook.map(it => listed(it.figures))
    == [[16, 19, 179, 29, 36], [27, 42, 164, 27, 25], [0, 0, 204, 37, 19]]
  expect listed(seen.notebook[2].control) == [20, 25, 199, 41, 15]
}

test "the drug's items are noted once each, in the menu's order and after any tools" {
  set_time_limit(120s)
  var seen = World(1)
  for order in [Order.drug(:dynein), :clear_drug, :drug(:kinesin), :drug(:dynein)] {
    seen.obey(order)
  }

  click(edit seen, :wash)
  run_world(edit seen, 10)
  seen.obey(:drug(:dynein))
  run_world(edit seen, 20)
  expect seen.notebook.map(it => it.notes)
    == [[:wash, :drug_kinesin, :drug_dynein, :clear_drug], [:drug_dynein], []]
}

// A healthy cell at 120 seconds, which had a dose at 0, 10, 20 and 30.
fn after_four_doses(team: Team) -> World {
  var seen = from_menu(1, :healthy)
  for _ in 0..4 {
    seen.obey(:drug(team))
    run_world(edit seen, 10)
  }

  run_world(edit seen, 80)
  seen
}

test "short of kinesin, the far axon goes short, and it recovers once the drug is cleared" {
  set_time_limit(10m)
  var seen = after_four_doses(:kinesin)
  expect seen.neuron.traffic.transport.drugged == ByTeam { kinesin: 400, dynein: 0 }
  expect total(seen.notebook[6..].map(it => it.figures)) == [104, 122, 87, 47, 96]
  expect_healthy_control(seen.notebook)

  seen.obey(:clear_drug)
  run_world(edit seen, 120)
  expect total(seen.notebook[18..].map(it => it.figures)) == [145, 155, 127, 121, 151]
  expect total(seen.notebook[18..].map(it => it.control)) == [165, 161, 137, 121, 133]
}

test "short of dynein, parcels gather in the far axon" {
  set_time_limit(5m)
  seen = after_four_doses(:dynein)
  expect total(seen.notebook[6..].map(it => it.figures)) == [168, 153, 191, 136, 153]
  expect_healthy_control(seen.notebook)
}
