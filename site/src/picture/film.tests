fn at(x: Int) -> List<Pose> { [Pose(shading.vec2(F32(x), 0))] }

test "streaks join end to end, and only the latest are kept" {
  var record = Film(at(0))
  for tick in 1..=1000 { record.record(at(tick)) }
  streaks = record.latest(2, _ => true) + record.since_last_shot(at(1000))
  expect streaks.map(streak => (streak.from.x, streak.to.x))
    == [(984, 990), (990, 996), (996, 1000)]
  expect record.latest(1000, _ => true).size == shots_kept
}
