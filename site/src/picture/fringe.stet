// The spines and threads on the outside of the cell. They're too thin for fibers, so they're only
// part of the picture.
import random { Rng }
import shading { Vec2, direction, mix, noise, vec2 }
import ../cell/branches { Branch, Disc, soma }

pub fn discs() -> List<Disc> {
  var all = List<Disc>(), rng = random.new(3)
  for branch in branches.all() {
    add_threads_at_tip(edit all, branch, edit rng)
    if not branch.is_axon { add_spines(edit all, branch, edit rng) }
  }

  all
}

// A dendrite forks once more and tapers away, and the axon's terminals put out a few feelers.
fn add_threads_at_tip(edit all: List<Disc>, branch: Branch, edit rng: Rng) {
  last = branch.discs.size - 1
  (tip, forward) = (branch.discs[last], branch.heading(last))
  if branch.is_axon {
    for angle in [-1.0, -0.2, 0.6] {
      outward = forward.rotate(direction(F32(angle + rng.float() * 0.4)))
      root = Disc { at: tip.at + outward * (tip.radius - 0.6), radius: 0.4 }
      all.append(thread(root, outward, 3 + F32(rng.float()) * 5))
    }
  } else {
    all.append(thread(tip, forward, 16 + F32(rng.float()) * 8))
    aside = forward.rotate(direction(if rng.chance(0.5) { 0.9 } else { -0.9 }))
    all.append(thread(Disc { ..tip, radius: 0.8 }, aside, 10 + F32(rng.float()) * 8))
  }
}

fn add_spines(edit all: List<Disc>, branch: Branch, edit rng: Rng) {
  for k in 1..branch.discs.size - 20 by 4 {
    disc = branch.discs[k]
    if soma.depth(disc.at) > -5 or not rng.chance(0.25) { continue }
    outward = branch.heading(k).rotate(direction(if rng.chance(0.5) { 1.3 } else { -1.3 }))
    root = disc.at + outward * (disc.radius - 0.4)
    neck = thread(Disc { at: root, radius: 0.3 }, outward, 1.5 + F32(rng.float()) * 1.6)
    all.extend(neck)
    all.push(Disc { at: neck[neck.size - 1].at, radius: 0.2 + F32(rng.float()) * 0.25 })
  }
}

fn thread(root: Disc, heading: Vec2, length: F32) -> List<Disc> {
  var line: List<Disc> = [root], at = root.at, grown: F32 = 0
  while grown < length {
    radius = mix(0.09, root.radius, (1 - grown / length).powi(2))
    bend = noise(vec2(grown * 0.22, root.at.x)) - 0.5
    at += heading.rotate(direction(bend * 1.6)) * (0.05 + radius * 0.4)
    grown += 0.05 + radius * 0.4
    line.push(Disc { at, radius })
  }

  line
}
