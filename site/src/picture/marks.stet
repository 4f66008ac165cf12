// Draws rings over the specimen, to point things out.
import gpu
import graphics { RenderPass }
import shading { Quad, Rgb, Vec2 }
import ./lens { Lens, blur }

pub data Ring { at: Vec2, radius: F32, color: Rgb }

pub fn draw(edit pass: RenderPass, rings: [Ring], optics: Lens) {
  pass.draw_quads(
    gpu.Buffer.of(rings),
    :add,
    ring => Quad.square(ring.at, ring.radius + optics.pixel * 3),
    (pixel, ring) => ring.color.with_alpha(
      blur((pixel.position_2d() - ring.at).length() - ring.radius, optics.pixel * 0.8)
    ),
  )
}
