// The plan of the axon and the dendrites, as trees of joints that are then smoothed.
import shading { Vec2, mix, vec2 }

pub data Disc { at: Vec2, radius: F32 }

// How far inside the disc a place is, which is negative if it's outside.
pub fn Disc.depth(self, at: Vec2) -> F32 { @radius - (at - @at).length() }

expect Disc { at: vec2(1, 2), radius: 7 }.depth(vec2(4, -2)) == 2
expect Disc { at: vec2(1, 2), radius: 4 }.depth(vec2(4, -2)) == -1

pub const soma = Disc { at: vec2(46, 50), radius: 13.5 }
pub const nucleus = Disc { at: soma.at, radius: 5 }

// The way from the middle of the soma to one tip, as a row of overlapping discs.
pub data Branch { discs: List<Disc>, is_axon: Bool }

// The way that it's going as it comes to one of its discs, other than the first.
pub fn Branch.heading(self, k: Int) -> Vec2 {
  (@discs[k].at - @discs[k - 1].at).normalize_or_zero()
}

// Each joint is an x, a y and a radius.
type Limb { joints: List<(F32, F32, F32)>, forks: List<Limb> }

fn limb(take joints: List<(F32, F32, F32)>, take forks: List<Limb> = []) -> Limb {
  Limb { joints, forks }
}

fn axon() -> Limb {
  upper = limb(
    [(146, 34, 2.8), (156, 24, 2.6)],
    [
      limb([(158, 15, 2.2), (165, 11, 2.2), (170, 10, 3.5)]),
      limb([(170, 25, 2.2), (180, 24, 2.2), (185, 21, 2.2), (188, 18, 3.3)]),
    ],
  )
  middle = limb(
    [(152, 47, 2.8), (164, 51, 2.6)],
    [
      limb([(174, 44, 2.2), (184, 41, 2), (190, 43, 3.6)]),
      limb([(172, 60, 2.2), (180, 61, 2), (185, 64, 3.4)]),
    ],
  )
  lower = limb(
    [(128, 64, 3.0), (136, 74, 2.6), (147, 78, 2.6)],
    [
      limb([(158, 75, 2.2), (166, 76, 2.2), (172, 82, 2), (177, 85, 3.6)]),
      limb([(149, 84, 2), (154, 90, 3.2)]),
    ],
  )
  limb(
    [
      (58, 52, 6.5), (67, 56, 4.2), (80, 59, 4.3), (94, 59.5, 4.3), (107, 59.5, 4.3),
      (119, 58, 4.2),
    ],
    [limb([(130, 51, 3.7), (140, 45, 3.6)], [upper, middle]), lower],
  )
}

fn dendrites() -> List<Limb> {
  [
    limb(
      [(51, 39, 5.5), (55, 31, 3.1), (60, 24, 2.7)],
      [limb([(70, 22, 2.2), (80, 23, 2.1), (91, 16, 1.9)]), limb([(59, 15, 2.1), (64, 6, 1.9)])],
    ),
    limb(
      [(38, 41, 5.5), (33, 34, 3.1), (29, 26, 2.7)],
      [limb([(31, 17, 2.1), (27, 7, 1.9)]), limb([(20, 22, 2.2), (14, 22, 2.1), (7, 16, 1.9)])],
    ),
    limb(
      [(34, 53, 5.5), (26, 55, 3.1), (19, 55, 2.7)],
      [limb([(13, 48, 2.1), (5, 45, 1.9)]), limb([(13, 61, 2.2), (11, 68, 2.1), (5, 74, 1.9)])],
    ),
    limb(
      [(44, 62, 5.5), (43, 70, 3.1), (44, 77, 2.7)],
      [
        limb([(37, 84, 2.2), (30, 86, 2.1), (23, 93, 1.9)]),
        limb([(50, 85, 2.2), (60, 87, 2.1), (69, 93, 1.9)]),
      ],
    ),
  ]
}

pub fn all() -> List<Branch> {
  axon().branches(is_axon: true)
    + dendrites().flat_map(dendrite => dendrite.branches(is_axon: false))
}

fn Limb.branches(
  self,
  is_axon: Bool,
  stem: [Disc] = [Disc { at: soma.at, radius: 7 }],
) -> List<Branch> {
  joints = stem + @joints.map(((x, y, radius)) => Disc { at: vec2(x, y), radius })
  if @forks.is_empty() { return [Branch { discs: smoothed(joints), is_axon }] }
  @forks.flat_map(fork => fork.branches(is_axon, joints))
}

// Cuts the corners of a line again and again, which is Chaikin's way of making a curve. With fewer
// rounds, the discs are so far apart that thin branches are pinched between them.
fn smoothed(take discs: List<Disc>) -> List<Disc> {
  for _ in 0..5 {
    var rounder: List<Disc> = [discs[0]]
    for k in 1..discs.size {
      rounder.push(between(discs[k - 1], discs[k], 0.25))
      rounder.push(between(discs[k - 1], discs[k], 0.75))
    }

    rounder.push(discs[discs.size - 1])
    discs = rounder
  }

  discs
}

fn between(a: Disc, b: Disc, share: F32) -> Disc {
  Disc { at: a.at.mix(b.at, share), radius: mix(a.radius, b.radius, share) }
}
