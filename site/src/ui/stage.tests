// What the pointer does to the cell.
// The figures were counted independently. Never refresh them from the program's own answers.
import shading { vec2 }
import test_tabs { BrowserTab, TestColor, css, wait }
import ../cell/branches { nucleus }
import ../picture/looking { brightest_near, color_at }
import ../student {
  drag, figures_after, move_finger, noted, open_healthy_cell, open_microscope, pixel_of, point_at,
  touch,
}

with test_tabs

// ## Panning and zooming

test "dragging pans, the wheel zooms, and the scale bar follows" {
  set_time_limit(12m)
  tab = open_microscope()
  (x, y) = pixel_of(tab, vec2(100, 50))
  scale = pixel_of(tab, vec2(101, 50)).0 - x
  expect tab.texts(css(".scale-bar")) == ["20 µm"]
  expect (tab.bounding_box(css(".scale-bar")).width - scale * 20.0).abs() < 1.0

  // This brings the nucleus to the middle, which is where a test turns the wheel.
  for _ in 0..2 { tab.click("Zoom in") }
  for _ in 0..2 {
    tab.point_at(css("#cell"), 10.0, y)
    tab.pointer_down()
    tab.point_at(css("#cell"), 10.0 + (100.0 - nucleus.at.x) * scale * 2.0, y)
    tab.pointer_up()
  }

  while tab.is_enabled("Zoom in") { tab.scroll_by(css("#cell"), 0.0, -300.0) }
  wait(100ms)
  expect tab.texts(css(".scale-bar")) == ["1 µm"]
  expect tab.color_at(css("#cell"), x - 300.0, y).b > 70
}

test "on a phone, a pinch zooms without using the tool" {
  set_time_limit(12m)
  tab = open_microscope(390, 800)
  expect tab.texts(css(".scale-bar")) == ["20 µm"]
  before = tab.texts(css(".account span"))

  tab.set_gpu_drawing(false)
  tab.click("Cut")
  tab.finger_down(css("#cell"), 180.0, 230.0, finger: 1)
  tab.finger_down(css("#cell"), 220.0, 230.0, finger: 2)
  tab.finger_move(css("#cell"), 280.0, 230.0, finger: 2)
  for finger in 1..=2 { tab.finger_up(finger) }
  wait(100ms)
  expect tab.texts(css(".scale-bar")) == ["10 µm"]
  expect tab.texts(css(".account span")) == before
}

// ## Which tool a drag or a click uses

test "a change of tool in the middle of a drag lays no fiber where the pointer never went" {
  set_time_limit(12m)
  tab = open_microscope()
  tab.click("Lay")
  point_at(tab, vec2(100, 61))
  tab.pointer_down()
  point_at(tab, vec2(100, 66))
  tab.press("6")
  for at in [vec2(120, 78), vec2(100, 90)] { point_at(tab, at) }
  tab.press("2")
  point_at(tab, vec2(100, 92))
  tab.pointer_up()
  wait(100ms)
  expect brightest_near(tab, vec2(100, 78)).b < 40
}

test "a drag does what the tool that began it would do, whichever keys are pressed on the way" {
  set_time_limit(12m)
  expect after_drags(presses_keys: true) == after_drags(presses_keys: false)
}

// Each tool is dragged down from the axon, with a leg for each tool's key. Returns the legs'
// colors.
fn after_drags(presses_keys: Bool) -> List<TestColor> {
  tab = open_microscope()
  tab.set_gpu_drawing(false)
  var legs = List<Vec2>()
  for tool in 1..=6 {
    x = F32(60 + tool * 10)
    tab.press("{tool}")
    point_at(tab, vec2(x, 58))
    tab.pointer_down()
    for key in 1..=6 {
      if presses_keys { tab.press("{key}") }
      point_at(tab, vec2(x, F32(58 + key * 5)))
      legs.push(vec2(x, F32(56 + key * 5)))
    }

    tab.pointer_up()
  }

  tab.hover("Wash")
  tab.set_gpu_drawing(true)
  wait(200ms)
  colors = legs.map(at => color_at(tab, at))
  tab.close()
  colors
}

fn right_click(tab: BrowserTab, at: Vec2) {
  point_at(tab, at)
  tab.right_click(css("#cell"))
  tab.hover("Look")
  wait(100ms)
}

test "a right-click with Loosen kinesin paints no patch, where a left click does" {
  set_time_limit(12m)
  tab = open_microscope()
  middle = vec2(100, 50)
  tab.click("Loosen kinesin")
  right_click(tab, middle)
  expect brightest_near(tab, middle).g < 30

  drag(tab, "Loosen kinesin", [middle])
  expect brightest_near(tab, middle).g > brightest_near(tab, middle).r + 40
}

// The place has a fiber for Cut to take, and a patch for Wash to remove or a brush to change.
test "a right-click changes nothing in the cell, whichever tool is chosen" {
  set_time_limit(48m)
  tab = open_microscope()
  tab.set_gpu_drawing(false)
  at = vec2(100, 78)
  drag(tab, "Lay", [vec2(100, 61), vec2(100, 85)])
  for tool in Tool.all {
    drag(tab, if tool == :loosen_dynein { "Loosen kinesin" } else { "Loosen dynein" }, [at])
    tab.click(tool.label)
    tab.set_gpu_drawing(true)
    wait(100ms)
    before = color_at(tab, at)
    tab.set_gpu_drawing(false)
    right_click(tab, at)
    tab.set_gpu_drawing(true)
    wait(100ms)
    expect color_at(tab, at) == before
    tab.set_gpu_drawing(false)
    drag(tab, "Wash", [at])
  }
}

// ## Cut's width

test "a cut that's made from close up stops the axon's traffic" {
  set_time_limit(12m)
  tab = open_healthy_cell(1400, 860)
  tab.click("Cut")
  for _ in 0..2 { tab.click("Zoom in") }
  (x, y) = pixel_of(tab, vec2(100, 50))
  tab.point_at(css("#cell"), x, y)
  tab.pointer_down()
  tab.point_at(css("#cell"), x, y + 340.0)
  tab.pointer_up()
  (cut, control) = figures_after(tab, 120s)
  expect cut.starts_with("0, 0, ") and control.starts_with("163, 156, ")
}

test "Cut's ring is 16 pixels across from afar, and 132 at the closest zoom" {
  set_time_limit(12m)
  tab = open_microscope(1400, 860)
  tab.click("Cut")
  expect ring_width(tab) == 16

  tab.set_gpu_drawing(false)
  while tab.is_enabled("Zoom in") { tab.click("Zoom in") }
  tab.set_gpu_drawing(true)
  expect ring_width(tab) == 132
}

// Points at the middle of the picture, which is empty slide, and finds the reddest pixel each side.
fn ring_width(tab: BrowserTab) -> Int {
  (x, y) = pixel_of(tab, vec2(100, 50))
  tab.point_at(css("#cell"), x + 0.5, y)
  wait(100ms)
  [-1, 1].sum(
    side => List
        .filled_by(40, k => k * 2)
        .max_by(away => tab.color_at(css("#cell"), x + 0.5 + F64(side * away), y).r)
      else 0
  )
}

// ## What ends a stroke

const untouched = "146, 213, 132, 141, 118"

// These pixels count from the window's top left corner.
fn point_at_pixel(tab: BrowserTab, x: F64, y: F64) {
  tab.point_at(css("#cell"), x, y - tab.bounding_box(css("#cell")).y)
}

test "zooming out during a drag cuts nothing where the pointer never went, and the next drag cuts" {
  set_time_limit(12m)
  tab = open_healthy_cell(1400, 860)
  for _ in 0..2 { tab.click("Zoom in") }
  point_at_pixel(tab, 690.0, 150.0)
  tab.pointer_down()
  point_at_pixel(tab, 690.0, 550.0)
  tab.pointer_up()

  tab.click("Cut")
  point_at_pixel(tab, 690.0, 500.0)
  tab.pointer_down()
  point_at_pixel(tab, 700.0, 500.0)
  for _ in 0..10 { tab.scroll_by(css("#cell"), 0.0, 100.0) }
  point_at_pixel(tab, 702.0, 500.0)
  tab.pointer_up()
  expect tab.is_disabled("Zoom out")

  if each(false, true) {
    drag(tab, "Cut", [vec2(100, 50), vec2(100, 70)])
    expect figures_after(tab, 70s).0.starts_with("0, 0, ")
  } else {
    expect figures_after(tab, 60s) == (untouched, untouched)
  }
}

test "resizing the window during a drag cuts nothing where the pointer never went" {
  set_time_limit(12m)
  tab = open_healthy_cell(1400, 860)
  tab.click("Cut")
  (x, y) = pixel_of(tab, vec2(98, 45))
  tab.point_at(css("#cell"), x, y)
  tab.pointer_down()
  tab.point_at(css("#cell"), x + 20.0, y)
  tab.resize(1400, 560)
  wait(100ms)
  tab.point_at(css("#cell"), x + 22.0, y)
  tab.pointer_up()
  expect figures_after(tab, 60s) == (untouched, untouched)
}

test "a second finger ends a stroke, whose tool is still noted" {
  set_time_limit(12m)
  tab = open_healthy_cell(1400, 860, has_touch_screen: true)
  tab.click("Cut")
  touch(tab, [vec2(90, 45), vec2(98, 45)])
  touch(tab, [vec2(130, 20)], finger: 2)
  move_finger(tab, vec2(98, 72))
  for finger in 1..=2 { tab.finger_up(finger) }
  expect figures_after(tab, 10s) == ("13, 32, 180, 34, 24", "13, 32, 180, 34, 24")
  expect noted(tab) == ["Cut"]
}

test "a touch that's cancelled ends its fiber, just as lifting the finger would" {
  set_time_limit(12m)
  (figures, control) = after_laying_by_finger(is_cancelled: true)
  expect figures != control and (figures, control) == after_laying_by_finger(is_cancelled: false)
}

fn after_laying_by_finger(is_cancelled: Bool) -> (Text, Text) {
  tab = open_healthy_cell(1400, 860, has_touch_screen: true)
  tab.click("Lay")
  touch(tab, [vec2(100, 60), vec2(100, 80)])
  if is_cancelled { tab.cancel_touch() } else { tab.finger_up() }
  both = figures_after(tab, 30s)
  expect noted(tab) == ["Lay"]
  tab.close()
  both
}

// The ways to put another part of the slide under a pointer that's held down.
type Upset = wheel | zoom_in | zoom_out | zoom_and_back | resize | results | scroll

// No frame comes after it, so the pointer's next event is the first that the page hears.
fn upset(tab: BrowserTab, how: Upset) {
  match how {
    :wheel => tab.scroll_by(css("#cell"), 0.0, 300.0)
    :zoom_in => tab.press_in("Zoom in", "enter")
    :zoom_out => tab.press_in("Zoom out", "enter")
    :zoom_and_back => for button in ["Zoom in", "Zoom out"] { tab.press_in(button, "enter") }
    :resize => tab.resize(1000, 640)
    :results => tab.press_in("Results", "enter")
    :scroll => tab.press("end")
  }
}

// Presses on empty slide just above the axon, in a window that's short enough to scroll.
fn press_above_axon(tab: BrowserTab, tool: Tool) {
  tab.resize(1000, 400)
  if tab.count(css("#results")) == 1 { tab.click("Results") }
  while tab.is_enabled("Zoom out") { tab.click("Zoom out") }
  tab.click("Zoom in")
  tab.click(tool.label)
  wait(100ms)
  tab.point_at(css("#cell"), 500.0, 100.0)
  tab.pointer_down()
}

test "once the picture has zoomed, moved or changed size, the rest of a drag uses no tool" {
  set_time_limit(24m)
  how = each(Upset.all)
  tab = open_microscope(is_drawn: false)
  score = tab.texts(css(".score > *"))

  // These have done nothing yet, so they aren't even noted. Nor are they clicks.
  for tool in Tool.all {
    for is_dragged in [false, true] {
      press_above_axon(tab, tool)
      upset(tab, how)
      if is_dragged { tab.point_at(css("#cell"), 500.0, 250.0) }
      tab.pointer_up()
    }
  }

  wait(100ms)
  expect tab.texts(css(".score > *")) == score
  _ = figures_after(tab, 10s)
  expect tab.count(css(".mark")) == 0

  // These have begun, where there's nothing to change.
  for tool in Tool.all {
    press_above_axon(tab, tool)
    tab.point_at(css("#cell"), 520.0, 100.0)
    upset(tab, how)
    tab.point_at(css("#cell"), 520.0, 250.0)
    tab.pointer_up()
  }

  (figures, control) = figures_after(tab, 10s)
  expect figures == control and tab.count(css(".mark")) == 5
}

test "a fiber ends where the picture zoomed, and the rest of that drag pans" {
  set_time_limit(12m)
  tab = open_microscope()
  tab.click("Lay")
  point_at(tab, vec2(100, 60))
  tab.pointer_down()

  // The whole slide is in view, so this turn of the wheel changes nothing.
  point_at(tab, vec2(100, 70))
  tab.scroll_by(css("#cell"), 0.0, 300.0)
  point_at(tab, vec2(100, 80))

  // At twice the scale, this drag brings (100, 70) to the middle.
  tab.press_in("Zoom in", "enter")
  point_at(tab, vec2(100, 40))
  tab.pointer_up()
  tab.hover("Lay")
  wait(100ms)

  expect panned_color(tab, vec2(100, 75)).g > 65 and panned_color(tab, vec2(102.9, 80)).b > 50
  for at in [vec2(102.9, 75), vec2(100, 88), vec2(100, 50)] { expect panned_color(tab, at).b < 40 }
}

fn panned_color(tab: BrowserTab, at: Vec2) -> TestColor {
  color_at(tab, vec2(100, 50) + (at - vec2(100, 70)) * 2)
}
