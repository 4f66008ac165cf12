fn add_at(edit tracks: Tracks, xs: [Int]) -> List<Site> {
  var sites = List<Site>()
  for x in xs {
    sites.push(tracks.add(Point { x, y: 0 }, begins_fiber: sites.is_empty()))
  }

  sites
}

test "a fiber can be followed to either end, and no further" {
  var tracks = Tracks()
  first = add_at(edit tracks, [0, 100, 200, 300])
  second = add_at(edit tracks, [400, 500])
  expect tracks.along(first[1], 1) == first[2]
  expect tracks.along(first[1], 9) == first[3]
  expect tracks.along(second[1], -9) == second[0]
}

test "a site that's too far from the last one begins a new fiber" {
  var tracks = Tracks()
  sites = add_at(edit tracks, [0, 120, 241, 300])
  expect tracks.along(sites[0], 9) == sites[1]
  expect tracks.along(sites[3], -9) == sites[2]
}

test "removing a site leaves two fibers that point the same way" {
  var tracks = Tracks()
  sites = add_at(edit tracks, [0, 100, 200, 300, 400])
  tracks.remove(sites[2])
  expect tracks.along(sites[0], 9) == sites[1]
  expect tracks.along(sites[3], 9) == sites[4]
}
