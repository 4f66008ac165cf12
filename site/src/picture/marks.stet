// Draws rings and boxes over the specimen, to point things out.
import gpu
import graphics { RenderPass }
import shading { Quad, Rgb, Vec2, fract, gray, step }
import ../cell/dashed_box
import ./lens { Lens, blur }

pub data Ring { at: Vec2, radius: F32, color: Rgb }

pub fn draw(edit pass: RenderPass, rings: [Ring], optics: Lens) {
  pass.draw_quads(
    gpu.Buffer.of(rings),
    :add,
    ring => Quad.square(ring.at, ring.radius + optics.pixel * 3),
    (pixel, ring) => ring.color.with_alpha(
      blur((pixel.position_2d() - ring.at).length() - ring.radius, optics.pixel * 0.8)
    ),
  )
}

pub fn box_dashes(at: Vec2, optics: Lens) -> Rgb {
  outside = (at - dashed_box.top_left - dashed_box.size / 2).abs() - dashed_box.size / 2
  dashes = step(0.5, fract((at.x + at.y) / (optics.pixel * 8)))
  gray(0.13 * dashes * blur(max(outside.x, outside.y), optics.pixel * 0.7))
}
