// What a shader needs to know about the picture that it's drawing.
import shading { Camera2d, Quad, Vec2, exp, smoothstep }

// `pixel` is the width of one of the page's pixels, in micrometers.
pub data Lens { camera: Camera2d, pixel: F32 }

// A lens that shows a window of this many pixels around a place.
pub fn Lens.around(center: Vec2, window: Vec2, pixel: F32) -> Lens {
  Lens { camera: Camera2d { top_left: center - window * pixel / 2, size: window * pixel }, pixel }
}

// Whether a place is in the picture, or so near it that something drawn there might be.
pub fn Lens.shows(self, at: Vec2) -> Bool {
  inside = at - @camera.top_left
  -1.5 < inside.x < @camera.size.x + 1.5 and -1.5 < inside.y < @camera.size.y + 1.5
}

// This goes from 0 to 1 as the lens comes close enough to make out single molecules.
pub fn Lens.detail(self) -> F32 { smoothstep(0.095, 0.03, @pixel) }

// A bell curve, which is how a microscope blurs a point of light.
pub fn blur(distance: F32, width: F32) -> F32 { exp(-distance * distance / (width * width)) }

// Part of a line. Its ends are square, since round ones would overlap and make the joints brighter.
pub fn ribbon(from: Vec2, to: Vec2, half_width: F32) -> Quad {
  across = (to - from) / 2
  Quad {
    center: from + across,
    across,
    down: across.normalize_or_zero().perpendicular() * half_width,
  }
}
