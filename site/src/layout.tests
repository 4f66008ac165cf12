// Whatever the window's size, a student can scroll to each thing that's under or beside the
// picture.
import test_tabs { BoundingBox, BrowserTab, css, wait }
import ./student { is_inside, open_microscope }

with test_tabs

// An instrument's box takes in its heading and its caption.
const instruments: List<Text> = ["#close-up", "#kymograph", "#census"]
const graph_and_table: List<Text> = [".graph", ".last-minute"]

test "in a short window, each instrument, the graph and the table can be scrolled wholly into view" {
  set_time_limit(12m)
  (width, height, is_touched) =
    each((844, 390, true), (667, 375, true), (568, 320, true), (320, 568, true), (683, 325, false))
  tab = open_microscope(width, height, is_drawn: false, has_touch_screen: is_touched)
  expect out_of_reach(tab, instruments) == []

  tab.click("Results")
  wait(100ms)
  expect out_of_reach(tab, instruments + graph_and_table) == []
}

fn out_of_reach(tab: BrowserTab, parts: [Text]) -> List<Text> {
  var missed = List<Text>()
  for part in parts {
    if not scroll_to(tab, part) { missed.push(part) }
  }

  missed
}

// Turns the wheel over a part until all of it shows. Returns false if that never happens.
fn scroll_to(tab: BrowserTab, part: Str) -> Bool {
  for _ in 0..6 {
    box = tab.bounding_box(css(part))
    frame = frames_around(tab, part).first_where(it => not is_inside(box, it)) else return true
    tab.scroll_by(
      css(part),
      overhang(box.x - frame.x, box.width - frame.width),
      overhang(box.y - frame.y, box.height - frame.height),
    )
  }

  false
}

// How far a box sticks out of its frame, which is negative if that's at the start.
fn overhang(offset: F64, extra_length: F64) -> F64 {
  if offset < 0.0 { offset.floor() } else { max(offset + extra_length, 0.0).ceil() }
}

// The boxes that may cut a part off, from the nearest out to the window. <main> is just the
// window's size, but moves as the page scrolls. Scrolling goes by whole pixels, so the last half of
// one may never show.
fn frames_around(tab: BrowserTab, part: Str) -> List<BoundingBox> {
  window = BoundingBox { ..tab.bounding_box(css("main")), x: 0.0, y: 0.0 }
  panels_have_box = window.width <= 960.0 and tab.count(css("#results")) == 1
  around =
    tab.bounding_boxes(css("main :has({part}){if panels_have_box { "" } else { ":not(.panels)" }}"))
  (around.reversed() + [window]).map(it => BoundingBox { ..it, height: it.height + 0.5 })
}
