// Fibers along the x axis, each given by where its minus and plus ends are, and parcels on them.
pub fn line(fibers: [(Int, Int)], parcels_at: [Int], motors_each: Size = 20) -> Transport {
  var laid = Tracks()
  for (minus, plus) in fibers {
    for k in 0..=(plus - minus).abs() / 100 {
      _ = laid.add(on_axis(minus + k * 100 * (plus - minus).sign()), begins_fiber: k == 0)
    }
  }

  sites = parcels_at.map(x => site_at(laid, x))
  Transport(laid, sites, sites.size, ByTeam { kinesin: motors_each, dynein: motors_each })
}

pub fn on_axis(x: Int) -> Point { Point { x, y: 0 } }

pub fn site_at(laid: Tracks, x: Int) -> Site {
  laid.sites.keys().first_where(site => laid.sites.get(site) == on_axis(x)) else panic("no site")
}

test "no parcel is placed on top of another" {
  expect line([(0, 3000)], [0, 500, 600]).parcels.map(parcel => parcel.at.x) == [0, 600]
}

test "parcels compete for a limited pool" {
  var transport = line([(0, 3000)], [0, 2000], motors_each: 7)
  for id in 0..2 {
    for _ in 0..9 { transport.recruit(id, :dynein) }
  }

  expect transport.parcels.map(parcel => Int(parcel.crews.dynein.carried)) == [5, 2]
  expect transport.pool == ByTeam { kinesin: 7, dynein: 0 }

  transport.release(0, :dynein)
  transport.recruit(1, :dynein)
  expect transport.parcels.map(parcel => Int(parcel.crews.dynein.carried)) == [4, 3]
}

test "no parcel gets a drugged motor until the drug is cleared" {
  var transport = line([(0, 3000)], [0], motors_each: 7)
  transport.drug(:dynein, 5)
  for _ in 0..9 { transport.recruit(0, :dynein) }
  expect transport.parcels[0].crews.dynein.carried == 2

  transport.clear_drug()
  for _ in 0..9 { transport.recruit(0, :dynein) }
  expect transport.parcels[0].crews.dynein.carried == 5
  expect transport.pool == ByTeam { kinesin: 7, dynein: 2 }
}

test "a dose that's more than the pool takes what's there, and nothing that comes back later" {
  var transport = line([(0, 3000)], [0], motors_each: 7)
  for _ in 0..3 { transport.recruit(0, :kinesin) }
  for _ in 0..2 { transport.drug(:kinesin, 100) }
  transport.release(0, :kinesin)
  expect transport.drugged == ByTeam { kinesin: 4, dynein: 0 }
  expect transport.pool == ByTeam { kinesin: 1, dynein: 7 }

  transport.clear_drug()
  expect transport.pool == ByTeam { kinesin: 5, dynein: 7 }
}

fn hold_on(edit transport: Transport, id: Size, kinesin: Int, dynein: Int) {
  for team in Team.all {
    for _ in 0..ByTeam { kinesin, dynein }.of(team) {
      transport.recruit(id, team)
      transport.grip(id, team, transport.parcels[id].site)
    }
  }
}

// Proposes steps of this length until one is refused, and returns where the first parcel ends up.
fn walk(edit transport: Transport, stride: Int) -> Int {
  while transport.step(0, on_axis(transport.parcels[0].at.x + stride)) {}
  transport.parcels[0].at.x
}

test "a parcel follows the stronger team, stalls in a tie, and reverses when that team lets go" {
  var transport = line([(0, 3000)], [1000])
  hold_on(edit transport, 0, kinesin: 5, dynein: 5)
  expect walk(edit transport, -100) == 1000
  expect walk(edit transport, 100) == 3000

  transport.let_go(0, :kinesin)
  expect walk(edit transport, -100) == 3000

  transport.let_go(0, :kinesin)
  expect walk(edit transport, -100) == 0
}

test "kinesin goes left on a fiber that points left" {
  var transport = line([(3000, 0)], [1000])
  hold_on(edit transport, 0, kinesin: 1, dynein: 0)
  expect walk(edit transport, 100) == 1000
  expect walk(edit transport, -100) == 0
}

test "a parcel stops behind another, and can't jump over it" {
  var transport = line([(0, 5000)], [0, 2000])
  hold_on(edit transport, 0, kinesin: 5, dynein: 0)
  expect walk(edit transport, 100) == 1400
  expect walk(edit transport, 1600) == 1400
}

test "a parcel hops a gap as wide as its reach, and none wider" {
  gap = each(1000, 1001)
  var transport = line([(0, 1000), (1000 + gap, 3000 + gap)], [1000])
  hold_on(edit transport, 0, kinesin: 1, dynein: 0)
  _ = transport.hop(0, site_at(transport.tracks, 1000 + gap))
  expect walk(edit transport, 100) == (if gap == 1000 { 3000 } else { 1000 })
}

test "a cut frees a parcel, which keeps its motors and drifts no further than its reach" {
  var transport = line([(0, 3000)], [1000])
  hold_on(edit transport, 0, kinesin: 2, dynein: 1)
  expect not transport.drift(0, on_axis(1100))

  transport.cut(transport.parcels[0].site)
  expect transport.parcels[0].crews
    == ByTeam { kinesin: Crew { carried: 2 }, dynein: Crew { carried: 1 } }
  while transport.drift(0, on_axis(transport.parcels[0].at.x + 100)) {}
  expect transport.parcels[0].at.x == 2000
}
