// A kymograph of the dashed box: place runs across, and time runs down to the present. A
// run shows as a slanted line, and a stall as an upright one.
import browser
import gpu
import graphics { Frame }
import shading { Camera2d, Quad, Vec2, rgb, vec2 }
import ../cell/dashed_box
import ../cell/places { distance_to_line }
import ./film { Film, Streak, shots_kept }
import ./lens { blur }

pub fn show(canvas: HTMLCanvasElement, record: Film) {
  graphics.resize_to_display(canvas)
  size = vec2(F32(max(canvas.client_width, 1)), F32(max(canvas.client_height, 1)))
  lines = record
    .latest(shots_kept, streak => dashed_box.contains(streak.to))
    .map(streak => plotted(streak, F32(record.shots_taken()), size))
  Frame.new(canvas).render_to_screen(rgb(0.0006, 0.0009, 0.0025), (edit pass) => {
    pass.camera = Camera2d { top_left: Vec2.zero(), size }
    pass.draw_quads(
      gpu.Buffer.of(lines),
      :max,
      line => Quad.stroke(line.from, line.to, 1.5),
      (pixel, line) => {
        (
          line.color * (0.7 * blur(distance_to_line(pixel.position_2d(), line.from, line.to), 0.55))
        ).opaque()
      },
    )
  })
}

fn plotted(streak: Streak, now: F32, size: Vec2) -> Streak {
  age = now - streak.shot
  Streak {
    ..streak,
    from: share_of_plot(streak.from, age + 1) * size,
    to: share_of_plot(streak.to, age) * size,
  }
}

fn share_of_plot(at: Vec2, age: F32) -> Vec2 {
  vec2((at.x - dashed_box.near_end) / dashed_box.size.x, 1 - age / shots_kept)
}
