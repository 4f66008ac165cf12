// What a student could see between one tick and the next. The numbers are the README's, and not the
// code's constants.
import random
import shading { vec2 }
import ../rules/parcels { Parcel }
import ../rules/points { Point }
import ./cell { Cell }
import ./watching { from_menu, meddle, run }

fn distance(a: Point, b: Point) -> F64 { F64((a.x - b.x).pow(2) + (a.y - b.y).pow(2)).sqrt() }

fn expect_one_move(now: Parcel, was: Parcel) {
  expect distance(now.foothold, was.foothold) <= 1000.0 and distance(now.at, was.at) <= 160.0
  if now.at == was.at { return }

  (plusward, minusward) = (now.crews.kinesin.gripping * 5, now.crews.dynein.gripping * 4)
  expect now.site - was.site == (plusward - minusward).sign()

  // A free parcel jiggles, and an attached one stalls unless a team leads by more than a fifth.
  expect plusward + minusward == 0 or 5 * (plusward - minusward).abs() > max(plusward, minusward)
}

test "whatever is done to a cell, a parcel makes at most one move in a tick" {
  set_time_limit(5m)
  seed = each(1..=4)
  var neuron = Cell(seed), rng = random.new(seed)
  for _ in 0..8 {
    for _ in 0..120 {
      before = copy neuron.traffic.transport.parcels
      neuron.step()
      for id, parcel in neuron.traffic.transport.parcels { expect_one_move(parcel, before[id]) }
    }

    meddle(edit neuron, edit rng)
  }
}

test "no parcel misses its turn" {
  var neuron = Cell(1)
  before = copy neuron.traffic.transport.parcels
  run(edit neuron, 3)
  for id, parcel in neuron.traffic.transport.parcels { expect parcel.at != before[id].at }
}

// Parcels with no fiber are in no crowd, so nothing stops them from turning.
test "on its way, a parcel changes sides after two seconds of getting nowhere, and not otherwise" {
  set_time_limit(120s)
  var neuron = from_menu(1, :healthy).neuron, stuck_for = List.filled(420, 0), turns = 0
  neuron.brush(:cut, vec2(90, 59), vec2(100, 59), 8)
  var history: List<List<Parcel>> = [neuron.traffic.transport.parcels]
  for tick in 1..=900 {
    before = copy neuron.journeys
    neuron.step()
    history.push(neuron.traffic.transport.parcels)
    for id, parcel in history[tick] {
      if tick < 120 or neuron.membrane.region_at(neuron.place_of(id)) != :between { continue }
      progress = distance(parcel.at, history[tick - 120][id].at)
      has_turned = neuron.journeys[id].errand != before[id].errand
      if has_turned {
        expect progress < 801.0
        turns += 1
      }

      is_stranded = progress < 799.0 and 86_000 < parcel.at.x < 104_000
      stuck_for[id] = if is_stranded and not has_turned { stuck_for[id] + 1 } else { 0 }
      expect stuck_for[id] < 120
    }
  }

  expect turns > 100
}
