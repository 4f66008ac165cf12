// A straight fiber from one x to another.
fn fiber(minus: F32, plus: F32, y: F32 = 50) -> Fiber {
  places.evenly_spaced([vec2(minus, y), vec2(plus, y)], skeleton.site_spacing)
}

fn run(edit road: Traffic, seconds: Int, favored: Team) {
  for _ in 0..seconds * ticks_per_second {
    for id in 0..road.transport.parcels.size { road.advance(id, favored) }
  }
}

fn count_beyond(road: Traffic, x: F32) -> Int {
  road.transport.parcels.count(parcel => to_place(parcel.foothold).x > x)
}

test "parcels gather at the end that their favored team walks to, hopping gaps on the way" {
  var road = Traffic([fiber(10, 30), fiber(30.5, 50, y: 50.3), fiber(48, 70)], 6, 40, random.new(1))
  expect comes_to(edit road, :kinesin, 6, beyond: 60)
  expect comes_to(edit road, :dynein, 0, beyond: 20)
}

// Whether there are this many parcels beyond a place at some time in the next minute. They needn't
// stay there, since the other team sometimes gets a long run.
fn comes_to(edit road: Traffic, favored: Team, count: Int, beyond: F32) -> Bool {
  for _ in 0..60 {
    run(edit road, 1, favored)
    if count_beyond(road, beyond) == count { return true }
  }

  false
}

test "no parcel crosses a wide gap, however long it tries" {
  var road = Traffic([fiber(10, 20), fiber(21.1, 31)], 8, 40, random.new(1))
  beyond = count_beyond(road, 20.5)
  expect 0 < beyond < 8
  run(edit road, 120, each(Team.kinesin, Team.dynein))
  expect count_beyond(road, 20.5) == beyond
}

// A parcel once gripped the new fiber and stepped along it in the same tick, which took its motors
// further than their reach.
test "a parcel that's left in a cut waits for a fiber within its reach, and then hops no further" {
  var road = Traffic([[vec2(10, 50)]], 1, 10, random.new(each(1..=5)))
  road.cut(Disc { at: vec2(10, 50), radius: 1 })
  for k, at in fiber(8.999, 2) { road.lay(at, begins_fiber: k == 0) }
  run(edit road, 20, :kinesin)
  expect road.activity(0) == :free and road.transport.parcels[0].foothold.x == 10_000

  for k, at in fiber(10.95, 20) { road.lay(at, begins_fiber: k == 0) }
  for _ in 0..120 * ticks_per_second {
    before = road.transport.parcels[0].foothold.x
    road.advance(0, :kinesin)
    expect (road.transport.parcels[0].foothold.x - before).abs() <= 1000
  }

  expect count_beyond(road, 10.9) == 1
}

test "a parcel at the edge of a cut takes hold of what's left of its fiber" {
  var road = Traffic([fiber(10, 30)], 1, 10, random.new(1))
  road.cut(Disc { at: to_place(road.transport.parcels[0].foothold), radius: 0.05 })
  expect takes_hold(edit road)
}

// The cut takes the parcel's own site, and any number of others on each side of it. A site that's
// just 1 µm away is in reach only while the parcel drifts on its side, which is left to chance.
test "wherever a cut falls, a parcel takes hold again if a fiber is within its reach, and only then" {
  set_time_limit(120s)
  (behind, ahead) = (each(0..=10), each(0..=10))
  var road = Traffic([fiber(10, 70)], 1, 10, random.new(behind * 11 + ahead))
  foothold = to_place(road.transport.parcels[0].foothold)
  for k in -behind..=ahead {
    road.cut(Disc { at: foothold + vec2(F32(k) * skeleton.site_spacing, 0), radius: 0.05 })
  }

  distances = road.transport.tracks.sites.values().map(at => (to_place(at) - foothold).length())
  nearest = distances.min() else panic("no sites")
  if nearest < 0.95 { expect takes_hold(edit road) }
  if nearest > 1.05 { expect not takes_hold(edit road) }
}

// Whether the first parcel grips a fiber at some time in the next two minutes.
fn takes_hold(edit road: Traffic) -> Bool {
  for _ in 0..120 * ticks_per_second {
    road.advance(0, :kinesin)
    if road.transport.parcels[0].is_attached() { return true }
  }

  false
}

test "with no motors, parcels only jiggle where they are" {
  var road = Traffic([fiber(10, 30)], 1, 0, random.new(1))
  before = road.transport.parcels[0]
  run(edit road, 20, :kinesin)
  expect road.transport.parcels[0].at != before.at
  expect road.transport.parcels[0].foothold == before.foothold
}

test "a patch against the favored team hands the contest to the other" {
  var road = Traffic([fiber(10, 70)], 1, 10, random.new(1))
  loosened = each(Team.kinesin, Team.dynein)
  for x in 10..=70 {
    road.paint.paint(Disc { at: vec2(F32(x), 50), radius: 3 }, loosened)
  }

  var seconds_at_its_end = 0
  for _ in 0..600 {
    run(edit road, 1, loosened)
    if (count_beyond(road, 40) == 1) == (loosened == :kinesin) { seconds_at_its_end += 1 }
  }

  expect seconds_at_its_end < 200
}
