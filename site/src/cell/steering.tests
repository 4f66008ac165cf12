import ../rules/transport { line }

// The teams that would take the first parcel out of its crowd.
fn ways_out(fiber: (Int, Int), parcels_at: [Int]) -> List<Team> {
  Team.all.filter(team => is_leaving_crowd(line([fiber], parcels_at), 0, team))
}

test "the way out of a crowd is to its thinner side, whichever way the fiber points" {
  crowd = [5000, 4000, 3000, 6000]
  expect ways_out((0, 20_000), crowd) == [Team.kinesin]
  expect ways_out((20_000, 0), crowd) == [Team.dynein]
}

test "a parcel that's alone or evenly hemmed in has no way out, and far parcels don't count" {
  expect ways_out((0, 20_000), [5000]).is_empty()
  expect ways_out((0, 20_000), [5000, 4000, 7000]).is_empty()
  expect ways_out((0, 20_000), [5000, 4000, 9100, 10_000]) == [Team.kinesin]
}
