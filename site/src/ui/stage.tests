// What the pointer does to the cell. The figures were counted by the owner.
import shading { vec2 }
import test_tabs { BrowserTab, css, wait }
import ../student { begin_experiment, column, drag, open_microscope, pixel_of, play }

with test_tabs

fn open_healthy_cell(tool: Str) -> BrowserTab {
  tab = open_microscope(1400, 860, is_drawn: false)
  begin_experiment(tab, "A fresh, healthy cell")
  tab.click(tool)
  tab
}

// Plays for this long. Returns the cell's last minute, and then its control's.
fn figures_after(tab: BrowserTab, time: Duration) -> (Text, Text) {
  play(tab, time)
  tab.click("Results")
  (column(tab, 2), column(tab, 3))
}

test "a cut that's made from close up stops the axon's traffic" {
  set_time_limit(12m)
  tab = open_healthy_cell("Cut")
  for _ in 0..2 { tab.click("Zoom in") }
  (x, y) = pixel_of(tab, vec2(100, 50))
  tab.point_at(css("#cell"), x, y)
  tab.pointer_down()
  tab.point_at(css("#cell"), x, y + 340.0)
  tab.pointer_up()
  (cut, control) = figures_after(tab, 120s)
  expect cut.starts_with("0, 0, ") and control.starts_with("163, 156, ")
}

test "Cut's ring is 16 pixels across from afar, and 132 at the closest zoom" {
  set_time_limit(12m)
  tab = open_microscope(1400, 860)
  tab.click("Cut")
  expect ring_width(tab) == 16

  tab.set_gpu_drawing(false)
  while tab.is_enabled("Zoom in") { tab.click("Zoom in") }
  tab.set_gpu_drawing(true)
  expect ring_width(tab) == 132
}

// Points at the middle of the picture, which is empty slide, and finds the reddest pixel each side.
fn ring_width(tab: BrowserTab) -> Int {
  (x, y) = pixel_of(tab, vec2(100, 50))
  tab.point_at(css("#cell"), x + 0.5, y)
  wait(100ms)
  [-1, 1].sum(
    side => List
        .filled_by(40, k => k * 2)
        .max_by(away => tab.color_at(css("#cell"), x + 0.5 + F64(side * away), y).r)
      else 0
  )
}

const untouched = "146, 213, 132, 141, 118"

// These pixels count from the window's top left corner.
fn point_at_pixel(tab: BrowserTab, x: F64, y: F64) {
  tab.point_at(css("#cell"), x, y - tab.bounding_box(css("#cell")).y)
}

test "zooming out during a drag cuts nothing where the pointer never went, and the next drag cuts" {
  set_time_limit(12m)
  tab = open_healthy_cell("Look")
  for _ in 0..2 { tab.click("Zoom in") }
  point_at_pixel(tab, 690.0, 150.0)
  tab.pointer_down()
  point_at_pixel(tab, 690.0, 550.0)
  tab.pointer_up()

  tab.click("Cut")
  point_at_pixel(tab, 690.0, 500.0)
  tab.pointer_down()
  point_at_pixel(tab, 700.0, 500.0)
  for _ in 0..10 { tab.scroll_by(css("#cell"), 0.0, 100.0) }
  point_at_pixel(tab, 702.0, 500.0)
  tab.pointer_up()
  expect tab.is_disabled("Zoom out")

  if each(false, true) {
    drag(tab, "Cut", [vec2(100, 50), vec2(100, 70)])
    expect figures_after(tab, 70s).0.starts_with("0, 0, ")
  } else {
    expect figures_after(tab, 60s) == (untouched, untouched)
  }
}

test "resizing the window during a drag cuts nothing where the pointer never went" {
  set_time_limit(12m)
  tab = open_healthy_cell("Cut")
  (x, y) = pixel_of(tab, vec2(98, 45))
  tab.point_at(css("#cell"), x, y)
  tab.pointer_down()
  tab.point_at(css("#cell"), x + 20.0, y)
  tab.resize(1400, 560)
  wait(100ms)
  tab.point_at(css("#cell"), x + 22.0, y)
  tab.pointer_up()
  expect figures_after(tab, 60s) == (untouched, untouched)
}
