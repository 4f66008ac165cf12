// Puts the picture together, and keeps the parts of it that live on the GPU.
import browser
import gpu
import graphics { Frame, RenderPass, Texture }
import shading { black, direction, exp, sqrt, transparent, vec2 }
import ../cell/cell { Cell }
import ./cargo
import ./cytoplasm
import ./fibers { Piece }
import ./fringe
import ./lens { Lens }
import ./marks { Ring }
import ./trails { Exposure }
import ./walkers
import ../world { World }

const glow_samples = 14

// Turning by this much each time spreads samples evenly around a point.
const golden_angle: F32 = 2.4

pub type Microscope { depths: Texture, pieces: gpu.Buffer<Piece>, exposure: Exposure }

pub fn Microscope.new(neuron: Cell) -> Microscope {
  Microscope {
    depths: cytoplasm.depth_map(neuron.membrane.discs + fringe.discs()),
    pieces: gpu.Buffer.of(fibers.pieces(neuron.traffic.transport.tracks)),
    exposure: Exposure(),
  }
}

pub fn Microscope.catch_up(edit self, seen: World) { @exposure.catch_up(seen.record) }

// `rings` are drawn over the specimen.
pub data Options { shows_trails: Bool = false, rings: List<Ring> = [] }

pub fn Microscope.show(
  self,
  canvas: HTMLCanvasElement,
  seen: World,
  optics: Lens,
  options: Options,
) {
  graphics.resize_to_display(canvas)
  var frame = Frame.new(canvas)
  scene = frame.render_to_texture(frame.width, frame.height, transparent, (edit pass) => {
    pass.camera = optics.camera
    @draw_specimen(edit pass, seen, optics, options.shows_trails)
    marks.draw(edit pass, options.rings, optics)
  })

  glow = blurred(edit frame, scene, optics)
  frame.render_to_screen(black, (edit pass) => pass.fill(pixel => {
    light = pixel.sample(scene, pixel.uv).rgb() + pixel.sample(glow, pixel.uv).rgb() * 0.3

    // As on film, there's a little grain, and bright light saturates gently.
    sensitivity = 1.08 + 0.24 * shading.random(pixel.row() *% 4099 +% pixel.column())
    light.map(amount => 1 - exp(-amount * sensitivity))
  }))
}

fn Microscope.draw_specimen(
  self,
  edit pass: RenderPass,
  seen: World,
  optics: Lens,
  shows_trails: Bool,
) {
  trail_gain: F32 = if shows_trails { 1 } else { 0 }
  pass.fill(pixel => {
    at = pixel.position_2d()
    cytoplasm.light(at, cytoplasm.depth_at(@depths, at), optics)
      + @exposure.light(at, optics) * trail_gain
  })

  // Someone who turns the trails off wants to see the fibers.
  fibers.draw(edit pass, @pieces, optics, if shows_trails { 0.08 } else { 0.24 })
  if shows_trails {
    trails.draw_tails(edit pass, seen.record, seen.poses, optics)
  }

  walkers.draw(edit pass, seen, optics)
  cargo.draw(edit pass, seen.poses, optics)
}

// The light that scatters out of focus. Blurring twice hides the pattern of the samples.
fn blurred(edit frame: Frame, scene: Texture, optics: Lens) -> Texture {
  spread = vec2(8, 8) * optics.pixel / optics.camera.size
  var source = scene
  for _ in 0..2 {
    source = frame.render_to_texture(
      frame.width.ceil_div(4),
      frame.height.ceil_div(4),
      transparent,
      (edit pass) => pass.fill(pixel => {
        var sum = black
        for k in 0..glow_samples {
          offset = direction(F32(k) * golden_angle) * sqrt(F32(k) / glow_samples)
          sum += pixel.sample(source, pixel.uv + offset * spread).rgb()
        }

        sum / glow_samples
      }),
    )
  }

  source
}
