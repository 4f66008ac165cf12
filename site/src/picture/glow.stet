// Finishes a picture, by letting its bright parts glow and fitting its light to the screen.
import graphics { Frame, Texture }
import shading { black, direction, exp, sqrt, transparent, vec2 }
import ./lens { Lens }

const glow_samples = 14

// Turning by this much each time spreads samples evenly around a point.
const golden_angle: F32 = 2.4

pub fn develop(take frame: Frame, scene: Texture, optics: Lens) {
  glow = blurred(edit frame, scene, optics)
  frame.render_to_screen(black, (edit pass) => pass.fill(pixel => {
    light = pixel.sample(scene, pixel.uv).rgb() + pixel.sample(glow, pixel.uv).rgb() * 0.3

    // As on film, there's a little grain, and bright light saturates gently.
    sensitivity = 1.08 + 0.24 * shading.random(pixel.row() *% 4099 +% pixel.column())
    light.map(amount => 1 - exp(-amount * sensitivity))
  }))
}

// The light that scatters out of focus. Blurring twice hides the pattern of the samples.
fn blurred(edit frame: Frame, scene: Texture, optics: Lens) -> Texture {
  spread = vec2(8, 8) * optics.pixel / optics.camera.size
  var source = scene
  for _ in 0..2 {
    source = frame.render_to_texture(
      frame.width.ceil_div(4),
      frame.height.ceil_div(4),
      transparent,
      (edit pass) => pass.fill(pixel => {
        var sum = black
        for k in 0..glow_samples {
          offset = direction(F32(k) * golden_angle) * sqrt(F32(k) / glow_samples)
          sum += pixel.sample(source, pixel.uv + offset * spread).rgb()
        }

        sum / glow_samples
      }),
    )
  }

  source
}
