// A tip flashes when a load arrives, and slowly goes dark if no more do.
import gpu
import graphics { RenderPass }
import shading { Quad, Vec2, exp, noise, smoothstep, vec2 }
import ../cell/branches { Disc }
import ../cell/traffic { ticks_per_second }
import ../world { World }
import ./dyes
import ./lens { Lens, blur }

// `age` is the time since the last delivery, in seconds.
pub data Terminal { disc: Disc, age: F32 }

pub fn draw(edit pass: RenderPass, seen: World, optics: Lens) {
  all = seen.neuron.membrane.tips.map(tip => Terminal {
    disc: tip.disc,
    age: F32(seen.neuron.tick - tip.last_delivery) / ticks_per_second,
  })

  (seconds, gain) = (seen.seconds(), 1 - optics.detail() * 0.75)
  pass.draw_quads(
    gpu.Buffer.of(all),
    :add,
    tip => Quad.square(tip.disc.at, tip.disc.radius * 2.4),
    (pixel, tip) => dyes.transmitter.with_alpha(
      tip.brightness(pixel.position_2d(), seconds) * gain
    ),
  )
}

fn Terminal.brightness(self, at: Vec2, seconds: F32) -> F32 {
  distance = (at - @disc.at).length() / @disc.radius
  grains = noise(at * 3 + seconds * 0.3) * noise(at.rotate(vec2(2.2, 1.9)) - seconds * 0.3)
  store = smoothstep(1, 0.3, distance) * (0.06 + grains * grains * 1.5)
    * (exp(-@age / 12) * 0.6 + exp(-@age * 3))
  ripple = blur(distance - 2.2 + exp(-@age * 1.5) * 1.4, 0.1) * exp(-@age * 2.5) * 0.12
  store + ripple
}
