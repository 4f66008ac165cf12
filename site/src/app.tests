import shading { Vec2 }
import test_tabs { BrowserTab, TestColor, css, open_blank_tab, open_tab, wait }
import ./cell/branches { nucleus }

with test_tabs

fn open_microscope() -> BrowserTab {
  tab = open_blank_tab()
  tab.add_gpu()
  tab.resize(1000, 500)
  tab.visit("/")
  wait(40ms)
  tab
}

fn color_at(tab: BrowserTab, at: Vec2) -> TestColor {
  tab.color_at(css("canvas"), at.x * 5, at.y * 5)
}

test "the cell, its nucleus and its parcels are drawn where they are" {
  set_time_limit(120s)
  tab = open_microscope()
  expect color_at(tab, vec2(110, 90)).b < 30
  expect color_at(tab, nucleus.at).b > 80
  for pose in World(1).poses[..10] { expect color_at(tab, pose.at).g > 140 }
}

test "a browser with no GPU is told so" {
  expect open_tab("/").is_visible("This page needs WebGPU.")
}
