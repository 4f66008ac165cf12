// Fibers along the x axis, each given by where its minus and plus ends are, and parcels on them.
pub fn line(fibers: [(Int, Int)], parcels_at: [Int], motors_each: Size = 20) -> Transport {
  var laid = Tracks()
  for (minus, plus) in fibers {
    for k in 0..=(plus - minus).abs() / 100 {
      _ = laid.add(on_axis(minus + k * 100 * (plus - minus).sign()), begins_fiber: k == 0)
    }
  }

  sites = parcels_at.map(x => site_at(laid, x))
  Transport(laid, sites, sites.size, ByTeam { kinesin: motors_each, dynein: motors_each })
}

pub fn on_axis(x: Int) -> Point { Point { x, y: 0 } }

pub fn site_at(laid: Tracks, x: Int) -> Site {
  laid.sites.keys().first_where(site => laid.sites.get(site) == on_axis(x)) else panic("no site")
}

test "no parcel is placed on top of another" {
  expect line([(0, 3000)], [0, 700, 800]).parcels.map(parcel => parcel.at.x) == [0, 800]
}

test "parcels compete for a limited pool" {
  var transport = line([(0, 3000)], [0, 2000], motors_each: 7)
  for id in 0..2 {
    for _ in 0..9 { transport.recruit(id, :dynein) }
  }

  expect transport.parcels.map(parcel => Int(parcel.crews.dynein.carried)) == [5, 2]
  expect transport.pool == ByTeam { kinesin: 7, dynein: 0 }

  transport.release(0, :dynein)
  transport.recruit(1, :dynein)
  expect transport.parcels.map(parcel => Int(parcel.crews.dynein.carried)) == [4, 3]
}
