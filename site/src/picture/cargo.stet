// Draws the parcels, as points of light from afar and as vesicles from close up.
import gpu
import graphics { RenderPass }
import shading { Quad, Rgba, Vec2, exp, mix, noise, smoothstep, white }
import ../cell/places { micrometers }
import ../rules/parcels
import ./lens { Lens, blur }
import ./poses { Pose }

pub const radius: F32 = micrometers(parcels.radius)

pub fn draw(edit pass: RenderPass, all: [Pose], optics: Lens) {
  size = max(radius, optics.pixel * 1.3)
  pass.draw_quads(
    gpu.Buffer.of(all),
    :premultiplied,
    pose => Quad.square(pose.at, size * 3),
    (pixel, pose) => light(pose, (pixel.position_2d() - pose.at) / size, optics.detail()),
  )
}

// `offset` is measured from the parcel's center, in radii.
fn light(pose: Pose, offset: Vec2, detail: F32) -> Rgba {
  distance = offset.length()
  inside = smoothstep(1, 0.9, distance)
  vesicle = blur(distance - 0.9, 0.11) * 1.5 + inside * (0.1 + 0.7 * noise(offset * 3).powi(3))
  halo = exp(-distance * 1.3) * smoothstep(3, 2, distance) * mix(0.3, 0.13, detail)
  core = white * (blur(distance, 0.7) * 0.45 * (1 - detail))
  (pose.color * (mix(blur(distance, 1) * 2.4, vesicle, detail) + halo) + core).with_alpha(
    inside * detail
  )
}
