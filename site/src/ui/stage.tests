// What the pointer does to the cell. The figures were counted by the owner.
import shading { vec2 }
import test_tabs { BrowserTab, css, wait }
import ../student { begin_experiment, column, open_microscope, pixel_of, play }

with test_tabs

fn open_healthy_cell(tool: Str) -> BrowserTab {
  tab = open_microscope(1400, 860, is_drawn: false)
  begin_experiment(tab, "A fresh, healthy cell")
  tab.click(tool)
  tab
}

// Plays for this long. Returns the cell's last minute, and then its control's.
fn figures_after(tab: BrowserTab, time: Duration) -> (Text, Text) {
  play(tab, time)
  tab.click("Results")
  (column(tab, 2), column(tab, 3))
}

test "a cut that's made from close up stops the axon's traffic" {
  set_time_limit(12m)
  tab = open_healthy_cell("Cut")
  for _ in 0..2 { tab.click("Zoom in") }
  (x, y) = pixel_of(tab, vec2(100, 50))
  tab.point_at(css("#cell"), x, y)
  tab.pointer_down()
  tab.point_at(css("#cell"), x, y + 340.0)
  tab.pointer_up()
  (cut, control) = figures_after(tab, 120s)
  expect cut.starts_with("0, 0, ") and control.starts_with("163, 156, ")
}

test "Cut's ring is 16 pixels across from afar, and 132 at the closest zoom" {
  set_time_limit(12m)
  tab = open_microscope(1400, 860)
  tab.click("Cut")
  expect ring_width(tab) == 16

  tab.set_gpu_drawing(false)
  while tab.is_enabled("Zoom in") { tab.click("Zoom in") }
  tab.set_gpu_drawing(true)
  expect ring_width(tab) == 132
}

// Points at the middle of the picture, which is empty slide, and finds the reddest pixel each side.
fn ring_width(tab: BrowserTab) -> Int {
  (x, y) = pixel_of(tab, vec2(100, 50))
  tab.point_at(css("#cell"), x + 0.5, y)
  wait(100ms)
  [-1, 1].sum(
    side => List
        .filled_by(40, k => k * 2)
        .max_by(away => tab.color_at(css("#cell"), x + 0.5 + F64(side * away), y).r)
      else 0
  )
}
