// The page as a whole, and its GPU. Each part is tested beside its code, in ui/ or picture/, and
// the layout is tested in layout/. student.tests has the steps that they all take.
import shading { vec2 }
import test_tabs { open_tab, wait }
import ./cell/watching { run_world }
import ./picture/looking { brightest_near, color_at }
import ./student { open_microscope, play }

with test_tabs

test "a ring follows the parcel in the close-up, at the chosen speed, through the loss of the GPU" {
  set_time_limit(12m)
  tab = open_microscope()
  tab.set_gpu_drawing(false)
  play(tab, 3s)
  tab.lose_gpu(missing_for: 1s)
  wait(1900ms)
  tab.set_gpu_drawing(true)
  wait(300ms)

  var seen = World(1)
  run_world(edit seen, 3)
  at = seen.poses[seen.followed].at
  ring = brightest_near(tab, at + vec2(1.8, 0))
  expect min(ring.r, min(ring.g, ring.b)) > 190
  for pose in seen.poses[..10] { expect color_at(tab, pose.at).g > 140 }
}

test "a browser with no GPU is told so" {
  expect open_tab("/").is_visible("This page needs WebGPU.")
}
