// How the tests look at the drawn picture.
import shading { Rgb, Vec2 }
import test_tabs { BrowserTab, TestColor, css }
import ../student { pixel_of }
import ./poses { Pose }

pub fn color_at(tab: BrowserTab, at: Vec2) -> TestColor {
  (x, y) = pixel_of(tab, at)
  tab.color_at(css("#cell"), x, y)
}

// The brightest of each channel along a short row of pixels, which is sure to cross any thin line.
pub fn brightest_near(tab: BrowserTab, at: Vec2) -> TestColor {
  (x, y) = pixel_of(tab, at)
  var most = TestColor {}
  for k in -4..=4 {
    color = tab.color_at(css("#cell"), x + F64(k), y)
    most = TestColor { r: max(most.r, color.r), g: max(most.g, color.g), b: max(most.b, color.b) }
  }

  most
}

pub fn close_up_color(tab: BrowserTab, pose: Pose, at: Vec2) -> TestColor {
  box = tab.bounding_box(css("#close-up canvas"))
  offset = (at - pose.middle()) * F32(box.height / 2.0)
  tab.color_at(css("#close-up canvas"), box.width / 2.0 + offset.x, box.height / 2.0 + offset.y)
}

pub fn is_green(color: TestColor) -> Bool {
  color.g > 140 and color.g > color.r + 30 and color.g > color.b
}

pub fn is_magenta(color: TestColor) -> Bool { color.r > 140 and color.r > color.g + 30 }

pub fn is_like(color: Rgb, dye: Rgb) -> Bool {
  (color.r - dye.r).abs() + (color.g - dye.g).abs() < 0.1
}
