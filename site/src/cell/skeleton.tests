import ./membrane { Membrane }

fn fibers_for(seed: Int) -> List<Fiber> {
  var rng = random.new(seed)
  grow(branches.all(), edit rng)
}

test "fibers are short, and lie inside the membrane and outside the nucleus" {
  outline = Membrane(branches.all())
  for fiber in fibers_for(each(1..4)) {
    expect 30 <= fiber.size <= 180
    for k in 0..fiber.size by 10 { expect outline.has_room_for_fiber(fiber[k]) }
  }
}

test "the axon's fibers all point away from the soma, and the dendrites' point both ways" {
  fibers = fibers_for(each(1..4))
  in_axon = fibers.filter(fiber => 95 < fiber[0].x < 120)
  in_dendrites = fibers.filter(fiber => fiber[0].x < 30)
  expect in_axon.size > 10 and in_axon.all(points_outward)
  expect in_dendrites.size / 2 < in_dendrites.count(points_outward) < in_dendrites.size
}

fn points_outward(fiber: Fiber) -> Bool { soma.depth(fiber[fiber.size - 1]) < soma.depth(fiber[0]) }
