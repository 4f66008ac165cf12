import math
import random
import shading { direction, vec2 }
import ./branches { soma }
import ./watching { from_menu, lay, run, watch }

test "left alone, a cell goes on delivering to every tip, and doesn't jam" {
  set_time_limit(120s)
  var neuron = Cell(1)
  expect neuron.traffic.transport.parcels.size == parcel_count
  run(edit neuron, 60)
  settled = neuron.tick
  run(edit neuron, 40)
  for tip in neuron.membrane.tips { expect tip.last_delivery > settled }
  expect neuron.traffic.is_blocked.count(is_blocked => is_blocked) < parcel_count / 5
}

test "a healthy cell has 100 crossings each way in its second minute, and soon supplies every tip" {
  set_time_limit(5m)
  var neuron = from_menu(each(1..=5), :healthy).neuron
  began = neuron.tick
  run(edit neuron, 60)
  seen = watch(edit neuron, 60)
  expect seen.crossings_out >= 100 and seen.crossings_home >= 100
  run(edit neuron, 60)
  for tip in neuron.membrane.tips { expect tip.last_delivery > began }
}

test "every fresh cell has 420 parcels" (seed: u16) {
  set_time_limit(120s)
  expect Cell(seed).traffic.transport.parcels.size == 420
}

// The brush is a row of dabs, so its edge is a little scalloped.
test "a stroke cuts every site under it, and no other" (from: (u8, u8), to: (u8, u8), size: u8) {
  set_time_limit(120s)
  var neuron = Cell(1)
  (start, end) = (near_soma(from), near_soma(to))
  radius = 0.07 + F32(size) / 40
  before = copy neuron.traffic.transport.tracks.sites
  neuron.brush(:cut, start, end, radius)
  for site, at in before {
    distance = places.distance_to_line(to_place(at), start, end)
    is_left = neuron.traffic.transport.tracks.sites.has(site)
    expect if is_left { distance > radius * 0.97 } else { distance < radius + 0.001 }
  }
}

// The fibers are thickest here.
fn near_soma(at: (u8, u8)) -> Vec2 { soma.at + vec2(F32(at.0), F32(at.1)) / 10 - 8 }

// Says of each parcel whether it's in the far part of the axon.
fn sides(neuron: Cell) -> List<Bool> {
  neuron.traffic.transport.parcels.map(parcel => parcel.foothold.x > 100_000)
}

test "nothing crosses a cut through the axon, until a fiber is laid over it" {
  set_time_limit(120s)
  var neuron = Cell(1)
  neuron.brush(:cut, vec2(100, 54), vec2(100, 66), 1.5)
  before = sides(neuron)
  for _ in 0..20 {
    run(edit neuron, 1)
    expect sides(neuron) == before
  }

  lay(edit neuron, [vec2(95, 59.5), vec2(105, 59.5)])
  run(edit neuron, 20)
  expect sides(neuron) != before
}

test "a fiber that's drawn out of the cell grows a branch, and parcels deliver to its tip" {
  set_time_limit(120s)
  var neuron = Cell(1)
  lay(edit neuron, [vec2(85, 59), vec2(100, 63), vec2(110, 80)])
  expect neuron.membrane.tips.size == 15 and neuron.membrane.contains(vec2(106, 73))
  run(edit neuron, 30)
  expect neuron.membrane.tips[14].last_delivery > 0
}

test "drawing on from a tip moves the tip" {
  var neuron = Cell(1)
  lay(edit neuron, [vec2(185, 64), vec2(500, 70)])
  expect neuron.membrane.tips.size == 14
  expect 196 < neuron.membrane.tips[13].disc.at.x < 198
}

test "the axon's six tips stay its own wherever they're moved, and no other tip joins them" {
  var neuron = Cell(1)
  expect neuron.membrane.tips.count(tip => tip.is_axon) == 6
  for tip in neuron.membrane.tips { expect tip.is_axon == (tip.disc.at.x > 150) }

  // An axon tip moves twice, and ends among the dendrites. A dendrite's moves among the axon's.
  lay(edit neuron, [vec2(154, 90), vec2(120, 92)])
  lay(edit neuron, [vec2(120, 92), vec2(80, 80)])
  lay(edit neuron, [vec2(91, 16), vec2(140, 10)])

  // A tip is added to the axon, and then moved.
  lay(edit neuron, [vec2(110, 59), vec2(110, 40)])
  lay(edit neuron, [vec2(110, 40), vec2(120, 30)])
  expect neuron.membrane.tips[12..].map(tip => (tip.disc.at.x.round(), tip.is_axon))
    == [(80, true), (140, false), (120, false)]
  expect neuron.membrane.tips.count(tip => tip.is_axon) == 6
}

fn last_site(neuron: Cell) -> Vec2 {
  sites = neuron.traffic.transport.tracks.sites
  newest = sites.keys().max() else panic("no sites")
  to_place(sites.get(newest) else panic("no site"))
}

// These end about 0.3 and 2.7 µm outside the axon's wall.
test "a bridge that just overshoots the axon's wall is laid to its end, and gets no tip" {
  var neuron = Cell(1)
  end = each(vec2(105, 64.1), vec2(105, 66.5))
  lay(edit neuron, [vec2(91, 60.5), end])
  expect (last_site(neuron) - end).length() < 0.11 and neuron.membrane.has_room_for_fiber(end)
  expect neuron.membrane.tips == Cell(1).membrane.tips
}

test "a fiber that ends 3.4 µm outside the axon's wall gets a tip" {
  var neuron = Cell(1)
  lay(edit neuron, [vec2(91, 60.5), vec2(105, 67.2)])
  expect neuron.membrane.tips.size == 15 and neuron.membrane.tips[..14] == Cell(1).membrane.tips
  expect (neuron.membrane.tips[14].disc.at - vec2(105, 67.2)).length() < 0.11
}

test "a tip stays for a fiber that ends 1.6 µm past its edge, and moves for a longer one" {
  var short = Cell(1), long = Cell(1)
  lay(edit short, [vec2(185, 64), vec2(190, 64)])
  expect short.membrane.tips == Cell(1).membrane.tips

  lay(edit long, [vec2(185, 64), vec2(194, 64)])
  expect long.membrane.tips.size == 14
  expect (long.membrane.tips[13].disc.at - vec2(194, 64)).length() < 0.11
  expect long.membrane.tips.all(tip => tip.disc.at != vec2(185, 64))
}

test "a fiber that goes far out, but comes back to end beside the axon, gets no tip" {
  var neuron = Cell(1)
  lay(edit neuron, [vec2(100, 60), vec2(100, 80), vec2(104, 80), vec2(104, 65)])
  expect (last_site(neuron) - vec2(104, 65)).length() < 0.11
  expect neuron.membrane.tips == Cell(1).membrane.tips
}

test "a second fiber along a new branch leaves its tip, which goes on flashing" {
  set_time_limit(120s)
  var neuron = Cell(1)
  lay(edit neuron, [vec2(85, 59), vec2(100, 63), vec2(110, 80)])
  lay(edit neuron, [vec2(86, 59), vec2(101, 63), vec2(111, 80)])
  expect neuron.membrane.tips.size == 15
  run(edit neuron, 30)
  expect neuron.membrane.tips[14].last_delivery > 0
}

test "a fiber that joins a dendrite's tip to the axon leaves that tip" {
  var neuron = Cell(1)
  lay(edit neuron, [vec2(91, 16), vec2(100, 20), vec2(100, 58)])
  expect neuron.membrane.tips == Cell(1).membrane.tips
}

test "a branch that runs out of tubulin has its tip where it stopped" {
  set_time_limit(120s)
  var neuron = Cell(1)
  while neuron.traffic.transport.tracks.sites.size < pen.most_sites - 200 {
    lay(edit neuron, [soma.at + vec2(-3, 8), soma.at + vec2(3, 8)])
  }

  lay(edit neuron, [vec2(154, 90), vec2(110, 90)])
  expect neuron.membrane.tips.size == 14
  expect 133 < neuron.membrane.tips[13].disc.at.x < 141
}

// Lays fibers inside the cell body, until there's only enough tubulin for this many sites.
fn use_up_tubulin(edit neuron: Cell, sparing: Int) {
  while neuron.traffic.transport.tracks.sites.size < pen.most_sites - sparing {
    neuron.traffic.lay(soma.at + vec2(0, 8), begins_fiber: true)
  }
}

test "a fiber that runs out of tubulin just outside the cell gets no tip, however far it's dragged" {
  set_time_limit(120s)
  var neuron = Cell(1)
  use_up_tubulin(edit neuron, sparing: 55)
  lay(edit neuron, [vec2(100, 60), vec2(100, 90)])
  expect (last_site(neuron) - vec2(100, 65.5)).length() < 0.01
  expect neuron.membrane.tips == Cell(1).membrane.tips
}

// Each stroke begins in a tip, which may be one that an earlier stroke grew, and bends once.
test "whatever is laid, a branch that ends 3 µm out gets a tip, and a tip is only moved there" (
  seed: u16,
) {
  set_time_limit(120s)
  var neuron = Cell(1), rng = random.new(seed)
  for _ in 0..12 {
    before = copy neuron.membrane
    start = before.tips[before.tips.size - 1 - rng.below(4)].disc.at + within(1.3, edit rng)
    bend = membrane.on_slide(start + within(6, edit rng))
    end = membrane.on_slide(bend + within(6, edit rng))
    lay(edit neuron, [start, bend, end])

    gained = neuron.membrane.tips.filter(tip => not before.tips.has(tip))
    lost = before.tips.filter(tip => not neuron.membrane.tips.has(tip))
    expect lost.size <= gained.size <= 1

    // The fiber may stop a site short of the pointer, and cuts the corner a little.
    distance = distance_outside(before, end)
    if distance > 3.15 { expect gained.size == 1 }
    for tip in gained {
      expect distance > 2.85 and (tip.disc.at - end).length() < 0.15
    }

    for tip in lost {
      (first, second) = (
        places.distance_to_line(tip.disc.at, start, bend),
        places.distance_to_line(tip.disc.at, bend, end),
      )
      expect min(first, second) < tip.disc.radius + 1.5
    }
  }
}

// Each stroke begins anywhere in the cell, and bends once. Some run out of tubulin on the way.
test "a stroke makes a tip just when its last site is 3 µm from the cell as it was" {
  set_time_limit(120s)
  var scarce = Cell(1), rng = random.new(each(1..=4))
  use_up_tubulin(edit scarce, sparing: 200)
  before = scarce.membrane
  for _ in 0..100 {
    var neuron = copy scarce
    use_up_tubulin(edit neuron, sparing: rng.between(20, 200))
    start = (rng.choice(before.discs.filter(disc => soma.depth(disc.at) < 0)) else panic("none")).at
    bend = start + within(10, edit rng)
    lay(edit neuron, [start, bend, bend + within(10, edit rng)])

    // A site's place is rounded to a nanometer.
    (end, tips) = (last_site(neuron), neuron.membrane.tips)
    distance = distance_outside(before, end)
    expect neuron.membrane.contains(end)
    if distance < 2.999 { expect tips == before.tips }
    if distance > 3.001 { expect (tips[tips.size - 1].disc.at - end).length() < 0.001 }
  }
}

// It's negative for a place that's inside the cell.
fn distance_outside(outline: Membrane, at: Vec2) -> F32 {
  outline.discs.map(disc => (at - disc.at).length() - disc.radius).min() else panic("no discs")
}

fn within(distance: F32, edit rng: random.Rng) -> Vec2 {
  (turn, share) = rng.float32_pair()
  direction(turn * math.tau) * (share * distance)
}

test "no fiber begins outside the cell, or goes through the nucleus" {
  var neuron = Cell(1)
  before = neuron.traffic.transport.tracks.sites.size
  lay(edit neuron, [vec2(100, 90), vec2(120, 90)])
  expect neuron.traffic.transport.tracks.sites.size == before

  lay(edit neuron, [soma.at - vec2(10, 0), soma.at + vec2(10, 0)])
  sites = neuron.traffic.transport.tracks.sites
  expect sites.size > before and sites.all((_, at) => branches.nucleus.depth(to_place(at)) < -1)
  expect neuron.membrane.tips.size == 14
}

test "there's said to be tubulin until the last site has been laid" {
  set_time_limit(120s)
  var neuron = Cell(1)
  use_up_tubulin(edit neuron, sparing: 1)
  expect pen.has_tubulin(neuron.traffic)

  lay(edit neuron, [vec2(95, 59), vec2(105, 59)])
  expect (last_site(neuron) - vec2(95.1, 59)).length() < 0.01
  expect not pen.has_tubulin(neuron.traffic)
}

test "laying stops when the tubulin runs out, and cutting gives some back" {
  set_time_limit(120s)
  var neuron = Cell(1)
  lay(edit neuron, List.filled_by(400, k => soma.at + vec2(F32(k % 2) * 14 - 7, 8)))
  expect neuron.traffic.transport.tracks.sites.size == pen.most_sites

  neuron.brush(:cut, vec2(100, 59), vec2(100, 59), 2)
  after_cut = neuron.traffic.transport.tracks.sites.size
  lay(edit neuron, [vec2(95, 59), vec2(105, 59)])
  expect neuron.traffic.transport.tracks.sites.size > after_cut
}
