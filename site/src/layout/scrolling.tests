// Whatever the window's size, a student can scroll to each thing that's under or beside the
// picture.
import shading { vec2 }
import test_tabs { BoundingBox, BrowserTab, css, wait }
import ../student { drag, open_microscope, play, use_drug_menu }
import ../tools { Tool }
import ./boxes { is_inside }

with test_tabs

// An instrument's box takes in its heading and its caption.
const instruments: List<Text> = ["#close-up", "#kymograph", "#census"]
const graph_and_table: List<Text> = [".graph", ".last-minute"]

test "in a short window, each instrument, the graph and the table can be scrolled wholly into view" {
  set_time_limit(12m)
  (width, height, is_touched) =
    each((844, 390, true), (667, 375, true), (568, 320, true), (320, 568, true), (683, 325, false))
  tab = open_microscope(width, height, is_drawn: false, has_touch_screen: is_touched)
  expect out_of_reach(tab, instruments) == []

  tab.click("Results")
  wait(100ms)
  expect out_of_reach(tab, instruments + graph_and_table) == []
}

// These are on both sides of each change in the layout, and a touch screen has larger buttons. The
// graph and the census are at their tallest, with every row of marks and both teams drugged.
test "in windows from 320 by 320 up, everything can be scrolled wholly into view" {
  set_time_limit(24m)
  has_results = each(false, true)
  tab = open_microscope(is_drawn: false, has_touch_screen: each(false, true))
  for tool in Tool.all { drag(tab, tool.label, [vec2(110, 90)]) }
  for item in ["Drug 100 kinesins", "Clear the drug", "Drug 100 kinesins", "Drug 100 dyneins"] {
    use_drug_menu(tab, item)
  }

  play(tab, 12s)
  if has_results {
    tab.click("Results")
    expect tab.count(css(".mark")) == 8
  }

  parts = if has_results { instruments + graph_and_table } else { instruments }
  for width in [320, 560, 561, 769, 960, 961, 1280, 1920] {
    for height in [320, 440, 560, 699, 700, 930, 1080] {
      tab.resize(width, height)
      missed = out_of_reach(tab, parts)

      // It's a limit that, on an upright tablet, an instrument is taller than the panel that
      // scrolls it.
      is_tall_tablet = has_results and 560 < width <= 960 and height > 940
      expect "{width} by {height}: {missed.join(" ")}"
        == "{width} by {height}: {if is_tall_tablet { instruments.join(" ") } else { "" }}"
      expect not tab.overflows_horizontally(css("html, #results, .last-minute div"))

      // A finger or the wheel can't scroll by the picture, so it mustn't fill the window.
      expect 190.0 <= tab.bounding_box(css("#cell")).height <= F64(height - 48)
    }
  }
}

test "on an upright phone, the page doesn't scroll sideways" {
  set_time_limit(12m)
  expect not open_microscope(390, 800, is_drawn: false).overflows_horizontally(css("html"))
}

test "on a phone held sideways, a finger scrolls to the instruments, and can still cut" {
  set_time_limit(12m)
  tab = open_microscope(844, 390, is_drawn: false, has_touch_screen: true)
  tab.click("Cut")
  census = tab.texts(css(".account span"))
  for (part, y) in [(".toolbar", 180.0), ("#kymograph", 100.0)] {
    tab.finger_down(css(part), 300.0, y)
    tab.finger_move(css(part), 300.0, y - 175.0)
    tab.finger_up()
  }

  wait(100ms)
  expect fits(tab.bounding_box(css("#close-up")), window_of(tab))
  expect tab.texts(css(".account span")) == census

  (x, y) = student.pixel_of(tab, vec2(98, 50))
  tab.finger_down(css("#cell"), x, y)
  tab.finger_move(css("#cell"), x, y + 50.0)
  tab.finger_up()
  wait(100ms)
  expect tab.texts(css(".account span")) != census
}

fn out_of_reach(tab: BrowserTab, parts: [Text]) -> List<Text> {
  var missed = List<Text>()
  for part in parts {
    if not scroll_to(tab, part) { missed.push(part) }
  }

  missed
}

// Turns the wheel over a part until its panels show all of it, and then scrolls the page by the
// toolbar. Returns whether all of the part shows.
fn scroll_to(tab: BrowserTab, part: Str) -> Bool {
  for _ in 0..3 {
    box = tab.bounding_box(css(part))
    panel = panels_around(tab, part).last_where(it => not fits(box, it)) else break
    scroll_toward(tab, part, box, panel)
  }

  if not fits(tab.bounding_box(css(part)), window_of(tab)) {
    tab.scroll_by(css(".toolbar"), 0.0, -2000.0)
    scroll_toward(tab, ".toolbar", tab.bounding_box(css(part)), window_of(tab))
  }

  box = tab.bounding_box(css(part))
  (panels_around(tab, part) + [window_of(tab)]).all(frame => fits(box, frame))
}

fn scroll_toward(tab: BrowserTab, under_pointer: Str, box: BoundingBox, frame: BoundingBox) {
  tab.scroll_by(
    css(under_pointer),
    overhang(box.x - frame.x, box.width - frame.width),
    overhang(box.y - frame.y, box.height - frame.height),
  )
}

// How far a box sticks out of its frame, which is negative if that's at the start.
fn overhang(offset: F64, extra_length: F64) -> F64 {
  if offset < 0.0 { offset.floor() } else { max(offset + extra_length, 0.0).ceil() }
}

// Scrolling goes by whole pixels, so the last half of one may never show.
fn fits(box: BoundingBox, frame: BoundingBox) -> Bool {
  is_inside(box, BoundingBox { ..frame, height: frame.height + 0.5 })
}

// <main> is just the window's size, but moves as the page scrolls.
fn window_of(tab: BrowserTab) -> BoundingBox {
  BoundingBox { ..tab.bounding_box(css("main")), x: 0.0, y: 0.0 }
}

// The boxes that may cut a part off, outermost first. `.panels` only has one while Results is under
// the picture.
fn panels_around(tab: BrowserTab, part: Str) -> List<BoundingBox> {
  is_stacked = window_of(tab).width <= 960.0 and tab.count(css("#results")) == 1
  tab.bounding_boxes(css("main :has({part}){if is_stacked { "" } else { ":not(.panels)" }}"))
}
