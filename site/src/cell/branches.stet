// The plan of the axon and the dendrites, as trees of joints that are then smoothed.
import shading { Vec2, mix, vec2 }

pub data Disc { at: Vec2, radius: F32 }

// How far inside the disc a place is, which is negative if it's outside.
pub fn Disc.depth(self, at: Vec2) -> F32 { @radius - (at - @at).length() }

pub const soma = Disc { at: vec2(46, 50), radius: 13.5 }
pub const nucleus = Disc { at: soma.at, radius: 5 }

// The way from the middle of the soma to one tip, as a row of overlapping discs.
pub data Branch { discs: List<Disc>, is_axon: Bool }

// Each joint is an x, a y and a radius.
type Limb { joints: List<(F32, F32, F32)>, forks: List<Limb> }

fn limb(take joints: List<(F32, F32, F32)>, take forks: List<Limb> = []) -> Limb {
  Limb { joints, forks }
}

fn axon() -> Limb {
  upper = limb(
    [(146, 34, 2.4), (156, 24, 2.2)],
    [limb([(158, 15, 1.8), (168, 9, 1.8)]), limb([(170, 25, 1.8), (180, 24, 1.8), (189, 19, 1.8)])],
  )
  middle = limb(
    [(152, 47, 2.4), (164, 51, 2.2)],
    [
      limb([(174, 44, 1.8), (183, 41, 1.8), (192, 43, 1.8)]),
      limb([(172, 60, 1.8), (185, 64, 1.8)]),
    ],
  )
  lower = limb(
    [(128, 64, 2.6), (136, 74, 2.2), (147, 78, 2.2)],
    [
      limb([(158, 75, 1.8), (168, 78, 1.8), (177, 85, 1.8)]),
      limb([(151, 85, 1.8), (151, 92, 1.8)]),
    ],
  )
  limb(
    [
      (58, 52, 6.5), (67, 56, 4.2), (80, 59, 3.9), (94, 59.5, 3.9), (107, 59.5, 3.9),
      (119, 58, 3.8),
    ],
    [limb([(130, 51, 3.3), (140, 45, 3.2)], [upper, middle]), lower],
  )
}

fn dendrites() -> List<Limb> {
  [
    limb(
      [(51, 39, 5.5), (55, 31, 2.7), (60, 24, 2.3)],
      [limb([(70, 22, 1.8), (80, 23, 1.7), (91, 16, 1.5)]), limb([(59, 15, 1.7), (64, 6, 1.5)])],
    ),
    limb(
      [(38, 41, 5.5), (33, 34, 2.7), (29, 26, 2.3)],
      [limb([(31, 17, 1.7), (27, 7, 1.5)]), limb([(20, 22, 1.8), (14, 22, 1.7), (7, 16, 1.5)])],
    ),
    limb(
      [(34, 53, 5.5), (26, 55, 2.7), (19, 55, 2.3)],
      [limb([(13, 48, 1.7), (5, 45, 1.5)]), limb([(13, 61, 1.8), (11, 68, 1.7), (5, 74, 1.5)])],
    ),
    limb(
      [(44, 62, 5.5), (43, 70, 2.7), (44, 77, 2.3)],
      [
        limb([(37, 84, 1.8), (30, 86, 1.7), (23, 93, 1.5)]),
        limb([(50, 85, 1.8), (60, 87, 1.7), (69, 93, 1.5)]),
      ],
    ),
  ]
}

pub fn all() -> List<Branch> {
  axon().branches(is_axon: true)
    + dendrites().flat_map(dendrite => dendrite.branches(is_axon: false))
}

fn Limb.branches(
  self,
  is_axon: Bool,
  stem: [Disc] = [Disc { at: soma.at, radius: 7 }],
) -> List<Branch> {
  joints = stem + @joints.map(((x, y, radius)) => Disc { at: vec2(x, y), radius })
  if @forks.is_empty() { return [Branch { discs: smoothed(joints), is_axon }] }
  @forks.flat_map(fork => fork.branches(is_axon, joints))
}

// Cuts the corners of a line again and again, which is Chaikin's way of making a curve. With fewer
// rounds, the discs are so far apart that thin branches are pinched between them.
fn smoothed(take discs: List<Disc>) -> List<Disc> {
  for _ in 0..5 {
    var rounder: List<Disc> = [discs[0]]
    for k in 1..discs.size {
      rounder.push(between(discs[k - 1], discs[k], 0.25))
      rounder.push(between(discs[k - 1], discs[k], 0.75))
    }

    rounder.push(discs[discs.size - 1])
    discs = rounder
  }

  discs
}

fn between(a: Disc, b: Disc, share: F32) -> Disc {
  Disc { at: a.at.mix(b.at, share), radius: mix(a.radius, b.radius, share) }
}
