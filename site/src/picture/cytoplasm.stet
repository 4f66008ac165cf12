// The backdrop: the dark slide, the cell's membrane and its nucleus.
import gpu
import graphics { RenderPass, Sampler, Texture }
import math { tau }
import shading { Camera2d, Quad, Rgb, Vec2, direction, exp, noise, rgb, rgba, smoothstep, vec2 }
import ../cell/branches { Disc, nucleus }
import ../cell/places { slide }
import ./dyes
import ./lens { Lens, blur }

// Depths are only mapped this far outside the cell.
const halo: F32 = 3

// The map is larger than the slide, since the cell's finest threads go over the edge.
const mapped = Camera2d { top_left: vec2(-24, -24), size: slide + 48 }

// A map whose red channel is how far inside the membrane each place is.
pub fn depth_map(discs: [Disc]) -> Texture {
  graphics.create_texture_by_drawing(
    1736,
    1036,
    rgba(-halo, 0, 0, 1),
    format: :r16_float,
    sampler: Sampler { repeats: false, mipmaps: false },
    (edit pass) => add_discs(edit pass, discs),
  )
}

pub fn add_discs(edit pass: RenderPass, discs: [Disc]) {
  pass.camera = mapped
  pass.draw_quads(
    gpu.Buffer.of(discs),
    :max,
    disc => Quad.square(disc.at, disc.radius + halo),
    (pixel, disc) => rgba(disc.depth(pixel.position_2d()), 0, 0, 1),
  )
}

// In the crook of a fork, the places round about are deeper on average, so using that average
// rounds the corner off.
pub fn depth_at(depths: Texture, at: Vec2) -> F32 {
  uv = (at - mapped.top_left) / mapped.size
  depth = depths.sample(uv).r
  if depth <= -halo { return depth }
  var nearby: F32 = 0
  for k in 0..8 {
    nearby += depths.sample(uv + direction(F32(k) * tau / 8) * 1.7 / mapped.size).r / 8
  }

  max(depth, nearby)
}

pub fn light(at: Vec2, depth: F32, optics: Lens) -> Rgb {
  outside = rgb(0.0006, 0.0009, 0.0025) + dyes.membrane * distant_cells(at)
  if depth <= -halo { return outside }
  mottling = clouds(at * 0.4)
  ruffled = depth + (mottling - 0.3) * 0.22
  inside = smoothstep(-optics.pixel, optics.pixel, ruffled)
  rim = blur(ruffled, max(0.04, optics.pixel * 0.8)) * (0.05 + 0.4 * mottling * mottling)
  fill = inside * (0.006 + 0.014 * mottling + 0.05 * exp(-max(ruffled, 0) * 2.2))
  haze = (1 - inside) * 0.014 * smoothstep(-halo + 0.6, 0.5, ruffled).powi(2)
  outside + dyes.membrane * (rim + fill + haze) + nucleus_light(at, optics)
}

// The contours of smooth noise pass for the branches of other cells, far out of focus.
fn distant_cells(at: Vec2) -> F32 {
  (first, second) = (noise(at.rotate(vec2(0.021, 0.012))), noise(at.rotate(vec2(0.02, -0.04)) + 7))
  (blur(first - 0.5, 0.035) * second * second + blur(second - 0.45, 0.03) * first * first) * 0.009
}

fn nucleus_light(at: Vec2, optics: Lens) -> Rgb {
  depth = nucleus.depth(at)
  if depth < -1 { return shading.black }
  nucleolus = smoothstep(0.7, 1.5, (at - nucleus.at - vec2(1.1, -0.8)).length())
  grain = 0.06 + 0.75 * clouds(at * 1.1).powi(3) * nucleolus
  envelope = blur(depth, max(0.08, optics.pixel)) * 0.35
  dyes.chromatin * (smoothstep(-0.2, 0.4, depth) * grain + envelope)
}

// Rotating by a long vector also scales, and the rotation hides the noise's grid.
fn clouds(at: Vec2) -> F32 { noise(at) * 0.6 + noise(at.rotate(vec2(2.3, 1.5))) * 0.4 }
