import shading { Rgb, Vec2, vec2 }
import test_tabs { BrowserTab, TestColor, css, open_blank_tab, open_tab, wait }
import ./picture/dyes
import ./picture/film
import ./cell/places
import ./cell/branches { nucleus }

with test_tabs

// The page is paused from the start, so it shows just what `World(1)` holds.
fn open_microscope() -> BrowserTab {
  tab = open_blank_tab()
  tab.add_gpu()
  tab.resize(1000, 760)
  tab.visit("/")
  tab.set_frame_rate(10)
  tab.click("Pause")
  wait(200ms)
  tab
}

// Where a place is drawn while the whole slide is in view.
fn pixel_of(tab: BrowserTab, at: Vec2) -> (F64, F64) {
  box = tab.bounding_box(css("#cell"))
  scale = min(box.width / 200.0, box.height / 100.0)
  (box.width / 2.0 + (at.x - 100.0) * scale, box.height / 2.0 + (at.y - 50.0) * scale)
}

fn color_at(tab: BrowserTab, at: Vec2) -> TestColor {
  (x, y) = pixel_of(tab, at)
  tab.color_at(css("#cell"), x, y)
}

test "the cell, its nucleus and its parcels are drawn where they are" {
  set_time_limit(180s)
  tab = open_microscope()
  expect color_at(tab, vec2(110, 90)).b < 30
  expect color_at(tab, nucleus.at).b > 80
  for pose in World(1).poses[..10] { expect color_at(tab, pose.at).g > 140 }
}

test "a parcel leaves a trail in the color of the team that hauled it" {
  set_time_limit(180s)
  tab = open_microscope()
  seen = World(1)
  (green, magenta) =
    (color_at(tab, lone_trail(seen, dyes.kinesin)), color_at(tab, lone_trail(seen, dyes.dynein)))
  expect green.g > green.r + 25 and magenta.r > magenta.g + 5
}

// A place that a parcel of this color passed over a second ago, with nothing else bright near it.
fn lone_trail(seen: World, dye: Rgb) -> Vec2 {
  streaks = seen.record.latest(film.shots_kept, _ => true)
  others =
    streaks.filter(streak => not is_like(streak.color, dye) or streak.shot > seen.record.now() - 10)
  clearest = streaks.max_by(
    streak => places.nanometers(others.map(other => (other.to - streak.to).length()).min() else 0)
  )
  (clearest else panic("no trails")).to
}

fn is_like(color: Rgb, dye: Rgb) -> Bool { (color.r - dye.r).abs() + (color.g - dye.g).abs() < 0.1 }

test "dragging pans, the wheel zooms, and the scale bar follows" {
  set_time_limit(180s)
  tab = open_microscope()
  (x, y) = pixel_of(tab, vec2(100, 50))
  scale = pixel_of(tab, vec2(101, 50)).0 - x
  expect tab.texts(css(".scale-bar")) == ["20 µm"]
  expect (tab.bounding_box(css(".scale-bar")).width - scale * 20.0).abs() < 1.0

  // This brings the nucleus to the middle, which is where a test turns the wheel.
  for _ in 0..2 { tab.click("Zoom in") }
  for _ in 0..2 {
    tab.point_at(css("#cell"), 10.0, y)
    tab.pointer_down()
    tab.point_at(css("#cell"), 10.0 + (100.0 - nucleus.at.x) * scale * 2.0, y)
    tab.pointer_up()
  }

  while tab.is_enabled("Zoom in") { tab.scroll_by(css("#cell"), 0.0, -300.0) }
  wait(100ms)
  expect tab.texts(css(".scale-bar")) == ["1 µm"]
  expect tab.color_at(css("#cell"), x - 300.0, y).b > 70
}

test "a browser with no GPU is told so" {
  expect open_tab("/").is_visible("This page needs WebGPU.")
}
