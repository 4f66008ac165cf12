pub fn run(edit neuron: Cell, seconds: Int) {
  for _ in 0..seconds * traffic.ticks_per_second { neuron.step() }
}

test "left alone, a cell goes on delivering to every tip, and doesn't jam" {
  set_time_limit(120s)
  var neuron = Cell(1)
  expect neuron.traffic.transport.parcels.size == parcel_count
  run(edit neuron, 60)
  before = copy neuron.deliveries
  run(edit neuron, 40)
  for tip, count in neuron.deliveries { expect count > before[tip] }
  expect neuron.traffic.is_blocked.count(is_blocked => is_blocked) < parcel_count / 5
}
