// The light that parcels leave behind: a short, bright tail, and a long exposure that builds up.
import gpu
import graphics { RenderPass, Sampler, Texture }
import shading { Camera2d, Rgb, Vec2, exp, gray, mix, saturate, transparent }
import ../cell/places { slide }
import ./film { Film }
import ./lens { Lens, blur, ribbon }
import ./poses { Pose }

const tail_shots = 9

// The exposure dims by a factor of e in this many shots.
const lifetime_shots = 400

// A texture's floats are too coarse to dim by a tiny amount, so it's dimmed only this often.
const shots_per_dimming = 5

// `exposed` and `dimmed` are the last shots at which each of those was done.
pub type Exposure { plate: Texture, exposed: Int = 0, dimmed: Int = 0 }

pub fn Exposure.new() -> Exposure {
  sampler = Sampler { repeats: false, mipmaps: false }
  Exposure {
    plate: graphics.create_texture_by_drawing(
      2400,
      1200,
      transparent,
      (edit _) => {},
      sampler: sampler,
    ),
  }
}

pub fn Exposure.catch_up(edit self, record: Film) {
  now = record.shots_taken()
  if now - @dimmed >= shots_per_dimming {
    kept = gray(exp(F32(@dimmed - now) / lifetime_shots)).opaque()
    @plate.redraw(none, (edit pass) => pass.fill_with_alpha(:multiply, _ => kept))
    @dimmed = now
  }

  if now == @exposed { return }
  streaks = gpu.Buffer.of(record.latest(now - @exposed, _ => true))
  @exposed = now

  // A streak partly covers the older ones. If they were added, busy places would all turn white.
  @plate.redraw(none, (edit pass) => {
    pass.camera = Camera2d { top_left: Vec2.zero(), size: slide }
    pass.draw_quads(
      streaks,
      :alpha,
      streak => ribbon(streak.from, streak.to, 0.22),
      (pixel, streak) => streak.color.with_alpha(blur(pixel.uv.y - 0.5, 0.22) * 0.45),
    )
  })
}

// It's turned down from close up, where it would hide the motors.
pub fn Exposure.light(self, at: Vec2, optics: Lens) -> Rgb {
  caught = @plate.sample(at / slide).rgb()
  vivid = caught - gray(min(caught.r, caught.g) * 0.6)
  vivid * (vivid + 0.45) * mix(0.42, 0.04, optics.detail())
}

pub fn draw_tails(edit pass: RenderPass, record: Film, parcels: [Pose], optics: Lens) {
  streaks =
    record.latest(tail_shots, streak => optics.shows(streak.to)) + record.since_last_shot(parcels)
  (now, width) = (record.now(), max(0.25, optics.pixel * 2.2))
  pass.draw_quads(
    gpu.Buffer.of(streaks),
    :add,
    streak => ribbon(streak.from, streak.to, width),
    (pixel, streak) => {
      freshness = saturate(1 - (now - streak.shot + 1 - pixel.uv.x) / tail_shots)
      streak.color.with_alpha(
        blur(pixel.uv.y - 0.5, 0.22) * freshness * freshness * (1 - optics.detail())
      )
    },
  )
}
