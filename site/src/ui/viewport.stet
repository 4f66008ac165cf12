// Which part of the slide the main picture shows.
import shading { Vec2, vec2 }
import extra/gestures { Motion }
import extra/zoomable/zoom { Extent, Zoom, point_at }
import ../cell/places { slide }
import ../picture/lens { Lens }

// Zooming stops when a micrometer is this many pixels wide.
const closest = 110.0

// `width` and `height` are the picture's, in the page's pixels.
pub data Viewport { width: F64 = 1.0, height: F64 = 1.0, zoomed: Zoom = Zoom() }

// How many pixels a micrometer takes when the whole slide is in view.
fn Viewport.fit(self) -> F64 { max(min(@width / slide.x, @height / slide.y), 0.01) }

fn Viewport.across(self) -> Extent { Extent(@width, slide.x * @fit()) }

fn Viewport.down(self) -> Extent { Extent(@height, slide.y * @fit()) }

pub fn Viewport.follow(edit self, motion: Motion) {
  @zoomed.follow(motion, @across(), @down(), closest / @fit())
}

// The whole slide would be a thin strip on a phone, so a tall window begins zoomed in on the soma.
pub fn Viewport.resize(edit self, width: F64, height: F64) {
  is_first = self == Viewport {}
  (@width, @height) = (width, height)
  if is_first and height > width {
    @follow(Motion { x: width * 0.13, y: height / 2.0, scale: 1.8 * height / width })
  }
}

pub fn Viewport.can_zoom_in(self) -> Bool { @zoomed.scale < closest / @fit() }

pub fn Viewport.place_under(self, x: F64, y: F64) -> Vec2 {
  share_across = point_at(x, @zoomed.x, @zoomed.scale, @across())
  share_down = point_at(y, @zoomed.y, @zoomed.scale, @down())
  vec2(F32(share_across), F32(share_down)) * slide
}

pub fn Viewport.lens(self) -> Lens {
  pixel = 1.0 / (@fit() * @zoomed.scale)
  Lens.around(
    @place_under(@width / 2.0, @height / 2.0),
    vec2(F32(@width), F32(@height)),
    F32(pixel),
  )
}
