// Draws the painted patches, hatched in the color of the team that they loosen.
import graphics { Sampler, Texture }
import shading { Rgb, Vec2, fract, rgba, smoothstep }
import ../cell/patches { Patches }
import ../cell/places { slide }
import ../cell/squares
import ./dyes
import ./lens { Lens, blur }

pub fn texture(paint: Patches) -> Texture {
  pixels = paint.levels.map(level => rgba(level.kinesin, level.dynein, 0, 1).to_bytes())
  graphics.create_texture(pixels, squares.columns, Sampler {
    repeats: false,
    srgb: false,
    mipmaps: false,
  })
}

pub fn light(levels: Texture, at: Vec2, optics: Lens) -> Rgb {
  if (at / slide - 0.5).max_abs_component() > 0.5 { return shading.black }
  level = levels.sample(at / slide)
  green = dyes.kinesin * hatching(level.r, (at.x + at.y) / optics.pixel)
  magenta = dyes.dynein * hatching(level.g, (at.x - at.y) / optics.pixel)
  (green + magenta * 1.6) * (1.3 - optics.detail())
}

fn hatching(level: F32, diagonal: F32) -> F32 {
  smoothstep(0.1, 0.9, level) * (0.012 + 0.1 * blur(fract(diagonal / 9) - 0.5, 0.1))
}
