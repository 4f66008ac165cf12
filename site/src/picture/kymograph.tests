import test_tabs { css }
import ../student { open_microscope }
import ../world { World }
import ./dyes
import ./looking { is_like }

with test_tabs

test "the kymograph plots place across and time down" {
  set_time_limit(12m)
  tab = open_microscope()
  plot = css("#kymograph canvas")
  box = tab.bounding_box(plot)

  // The cell is three seconds old, and this shot was taken two seconds ago.
  runs = World(1).record.latest(
    80,
    streak => streak.shot == 10
      and 84 < streak.to.x < 112
      and streak.to.y > 50
      and is_like(streak.color, dyes.kinesin),
  )
  expect runs.size > 2
  for streak in runs {
    expect tab.color_at(plot, (streak.to.x - 82.0) / 32.0 * box.width, box.height * 0.75).g > 90
  }

  for k in 1..10 {
    expect tab.color_at(plot, F64(k) / 10.0 * box.width, box.height * 0.55).g < 20
  }
}
