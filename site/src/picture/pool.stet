// Draws a speck for each motor in the pool. The pool is well mixed, so their places mean nothing.
import gpu
import graphics { RenderPass }
import math { tau }
import random { Rng }
import shading { Quad, Vec2, direction, mix, noise, sqrt, vec2 }
import ../cell/branches { Disc, nucleus }
import ../cell/cell { Cell }
import ../cell/squares
import ../rules/motors { ByTeam, Team }
import ../world { World }
import ./dyes
import ./lens { Lens, blur }

// Every motor has a speck, and those whose `rank` is below the size of the pool are drawn.
pub data Speck { home: Vec2, rank: F32 }

pub type Specks = ByTeam<gpu.Buffer<Speck>>

pub fn upload(neuron: Cell) -> Specks {
  ByTeam {
    kinesin: gpu.Buffer.of(scatter(neuron, :kinesin)),
    dynein: gpu.Buffer.of(scatter(neuron, :dynein)),
  }
}

pub fn scatter(neuron: Cell, team: Team) -> List<Speck> {
  // The discs overlap far more in some places than in others, so this keeps one to a square.
  discs = Map.of(neuron.membrane.discs, disc => (squares.containing(disc.at), disc)).values()
  var rng = random.new(Int(team)), all = List<Speck>()
  while all.size < neuron.traffic.transport.stock.motors.of(team) {
    home = somewhere_in(discs[rng.below(discs.size)], edit rng)
    if nucleus.depth(home) < -0.5 { all.push(Speck { home, rank: F32(all.size) }) }
  }

  all
}

fn somewhere_in(disc: Disc, edit rng: Rng) -> Vec2 {
  (turn, area) = rng.float32_pair()
  disc.at + direction(turn * tau) * (sqrt(area) * (disc.radius - 0.6))
}

pub fn Speck.place(self, seconds: F32) -> Vec2 {
  @home + vec2(noise(vec2(seconds * 0.8, @rank)), noise(vec2(@rank, seconds * 0.8 + 9))) - 0.5
}

pub fn draw(edit pass: RenderPass, specks: Specks, seen: World, optics: Lens) {
  (seconds, size) = (seen.seconds(), max(0.08, optics.pixel * 1.3))
  for team in Team.all {
    (count, color) = (F32(seen.neuron.traffic.transport.pool.of(team)), dyes.of(team))
    pass.draw_quads(
      specks.of(team),
      :add,
      speck => Quad.rectangle(
        speck.place(seconds),
        if speck.rank < count { vec2(size, size) * 2 } else { Vec2.zero() },
        speck.rank + seconds * 2,
      ),
      (pixel, _) => {
        to_nearer_foot = ((pixel.uv - 0.5).abs() - vec2(0.17, 0)).length()
        color.with_alpha(blur(to_nearer_foot, 0.16) * mix(0.35, 0.5, optics.detail()))
      },
    )
  }
}
