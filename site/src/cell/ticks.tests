// What a student could see between one tick and the next. The numbers are the README's, and not the
// code's constants.
import random
import ../rules/parcels { Parcel }
import ../rules/points { Point }
import ./cell { Cell }
import ./watching { meddle }

fn distance(a: Point, b: Point) -> F64 { F64((a.x - b.x).pow(2) + (a.y - b.y).pow(2)).sqrt() }

fn expect_one_move(now: Parcel, was: Parcel) {
  expect distance(now.foothold, was.foothold) <= 1000.0 and distance(now.at, was.at) <= 160.0
  if now.at == was.at { return }

  (plusward, minusward) = (now.crews.kinesin.gripping * 5, now.crews.dynein.gripping * 4)
  expect now.site - was.site == (plusward - minusward).sign()

  // A free parcel jiggles, and an attached one stalls unless a team leads by more than a fifth.
  expect plusward + minusward == 0 or 5 * (plusward - minusward).abs() > max(plusward, minusward)
}

test "whatever is done to a cell, a parcel makes at most one move in a tick" {
  set_time_limit(5m)
  seed = each(1..=4)
  var neuron = Cell(seed), rng = random.new(seed)
  for _ in 0..8 {
    for _ in 0..120 {
      before = copy neuron.traffic.transport.parcels
      neuron.step()
      for id, parcel in neuron.traffic.transport.parcels { expect_one_move(parcel, before[id]) }
    }

    meddle(edit neuron, edit rng)
  }
}
