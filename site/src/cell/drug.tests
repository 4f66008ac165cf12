// What the drug does to a whole cell.
import ../rules/motors { Team }
import ./cell { Cell }
import ./census { MotorCount, count_motors }
import ./watching { from_menu, run }

// Each team's motors in the pool, and then its drugged ones.
fn off_parcels(neuron: Cell) -> List<(Int, Int)> {
  Team.all.map(team => count_motors(neuron.traffic, team)).map(it => (it.pooled, it.drugged))
}

test "doses add up until the pool is empty, and clearing gives back just what they took" {
  var neuron = from_menu(1, :healthy).neuron
  before = copy neuron.traffic.transport.parcels
  neuron.drug(:dynein)
  for kinesins in [(147, 100), (47, 200), (0, 247), (0, 247)] {
    neuron.drug(:kinesin)
    expect off_parcels(neuron) == [kinesins, (137, 100)] and neuron.is_drugged()
    expect neuron.traffic.transport.parcels == before
  }

  neuron.clear_drug()
  expect off_parcels(neuron) == [(247, 0), (237, 0)] and not neuron.is_drugged()
  expect neuron.traffic.transport.parcels == before
}

test "a cell can lose nearly all of its motors to the drug, and take them up again" {
  set_time_limit(5m)
  var neuron = from_menu(1, :healthy).neuron
  for _ in 0..120 {
    for team in Team.all { neuron.drug(team) }
    run(edit neuron, 1)
  }

  expect off_parcels(neuron).all(((_, drugged)) => drugged > 1250)

  neuron.clear_drug()
  run(edit neuron, 20)
  expect off_parcels(neuron).all(((pooled, drugged)) => pooled < 300 and drugged == 0)
}
