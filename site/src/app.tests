import shading { Rgb, Vec2 }
import test_tabs { BrowserTab, TestColor, css, open_blank_tab, open_tab, wait }
import ./picture/dyes
import ./picture/film
import ./cell/branches { nucleus }

with test_tabs

fn open_microscope() -> BrowserTab {
  tab = open_blank_tab()
  tab.add_gpu()
  tab.resize(1000, 500)
  tab.visit("/")
  wait(40ms)
  tab
}

fn color_at(tab: BrowserTab, at: Vec2) -> TestColor {
  tab.color_at(css("canvas"), at.x * 5, at.y * 5)
}

test "the cell, its nucleus and its parcels are drawn where they are" {
  set_time_limit(120s)
  tab = open_microscope()
  expect color_at(tab, vec2(110, 90)).b < 30
  expect color_at(tab, nucleus.at).b > 80
  for pose in World(1).poses[..10] { expect color_at(tab, pose.at).g > 140 }
}

test "a parcel leaves a trail in the color of the team that hauled it" {
  set_time_limit(120s)
  tab = open_microscope()
  seen = World(1)
  (green, magenta) =
    (color_at(tab, lone_trail(seen, dyes.kinesin)), color_at(tab, lone_trail(seen, dyes.dynein)))
  expect green.g > green.r + 25 and magenta.r > magenta.g + 5
}

// A place that a parcel of this color passed over a second ago, with nothing else bright near it.
fn lone_trail(seen: World, dye: Rgb) -> Vec2 {
  streaks = seen.record.latest(film.shots_kept, _ => true)
  others =
    streaks.filter(streak => not is_like(streak.color, dye) or streak.shot > seen.record.now() - 10)
  clearest = streaks.max_by(
    streak => places.nanometers(others.map(other => (other.to - streak.to).length()).min() else 0)
  )
  (clearest else panic("no trails")).to
}

fn is_like(color: Rgb, dye: Rgb) -> Bool { (color.r - dye.r).abs() + (color.g - dye.g).abs() < 0.1 }

test "a browser with no GPU is told so" {
  expect open_tab("/").is_visible("This page needs WebGPU.")
}
