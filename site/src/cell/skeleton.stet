// The fibers that a cell begins with. Lanes run from the nucleus to every tip, and each lane is
// made of short fibers that overlap closely enough for a parcel to hop from one to the next.
import math { tau }
import random { Rng }
import shading { Vec2, direction, noise, saturate, vec2 }
import ./branches { Branch, nucleus, soma }
import ./membrane { clearance }
import ./places { evenly_spaced }

pub const site_spacing: F32 = 0.1

// A fiber's ends lean this far to either side of its lane, so that overlaps can be seen.
const lean: F32 = 0.22

const innermost: F32 = nucleus.radius + clearance + lean + 0.05
const outermost: F32 = soma.radius - clearance - lean - 0.05

// The places of a fiber's sites, from its minus end to its plus end.
pub type Fiber = List<Vec2>

pub fn grow(plan: [Branch], edit rng: Rng) -> List<Fiber> {
  var fibers = List<Fiber>()
  for branch in plan {
    lanes = if branch.is_axon { 3 } else { 2 }
    for _ in 0..lanes { fibers.append(chopped(lane(branch, edit rng), edit rng)) }

    // All of an axon's fibers point away from the soma, but some of a dendrite's point back.
    if not branch.is_axon {
      for fiber in chopped(lane(branch, edit rng).reversed(), edit rng) {
        if rng.chance(0.4) { fibers.push(fiber) }
      }
    }
  }

  for k in 0..2 {
    fibers.append(chopped(ring(innermost + F32(k) * 3.6), edit rng))
  }

  fibers
}

// A line that wanders from side to side along a branch.
fn lane(branch: Branch, edit rng: Rng) -> List<Vec2> {
  (side, twist) = (F32(rng.float()) * 2 - 1, F32(rng.float()) * 4 - 2)
  var line = List<Vec2>(), traveled: F32 = 0
  for k in 1..branch.discs.size {
    disc = branch.discs[k]
    traveled += (disc.at - branch.discs[k - 1].at).length()
    wander = noise(vec2(traveled * 0.05, side * 90)) - 0.5
    offset = (side * 1.2 + wander * 1.6).sin() * (disc.radius - clearance - lean - 0.05)
    at = swirled(disc.at + branch.heading(k).perpendicular() * offset, twist)
    if (at - soma.at).length() > innermost + 0.1 { line.push(at) }
  }

  line
}

// Turns a place about the nucleus, and more so the nearer it is, so that lanes wrap around it.
fn swirled(at: Vec2, twist: F32) -> Vec2 {
  nearness = saturate((outermost - (at - soma.at).length()) / (outermost - innermost))
  soma.at + (at - soma.at).rotate(direction(twist * nearness * nearness))
}

// A lane around the nucleus, which lets parcels cross from any branch to any other.
fn ring(radius: F32) -> List<Vec2> {
  List.filled_by(100, k => soma.at + direction(radius * 9 - F32(k) * tau / 92) * radius)
}

fn chopped(line: [Vec2], edit rng: Rng) -> List<Fiber> {
  sites = evenly_spaced(line, site_spacing)
  var fibers = List<Fiber>(), start = 0
  loop {
    end = start + rng.between(80, 150)
    if end > sites.size - 25 {
      fibers.push(leaning(sites[start..]))
      return fibers
    }

    fibers.push(leaning(sites[start..end]))
    start = end - rng.between(8, 25)
  }
}

fn leaning(sites: [Vec2]) -> Fiber {
  sideways = (sites[sites.size - 1] - sites[0]).normalize_or_zero().perpendicular() * lean
  List.filled_by(sites.size, k => sites[k] + sideways * (F32(2 * k) / F32(sites.size) - 1))
}
