// Draws the motors on each parcel. Those that grip stride along the fiber on their team's side, and
// the rest dangle.
import gpu
import graphics { RenderPass }
import math
import shading { Quad, Rgb, Vec2, cos, mix, saturate, sin, smoothstep, vec2 }
import ../cell/places { to_place }
import ../rules/motors { Team }
import ../rules/tracks { Site, Tracks }
import ../world { World }
import ./cargo
import ./dyes
import ./lens { Lens }
import ./poses { Pose }

// A full team spreads over this many sites.
const span_sites = 9

pub data Stroke { from: Vec2, to: Vec2, radius: F32, color: Rgb }

// How one team stands. `ahead` is the way that it walks, and `down` leads from its parcel to its
// fiber. `room` falls from 1 as the fiber runs out, so that the team bunches up.
type Stance { ahead: Vec2, down: Vec2, room: F32 }

pub fn draw(edit pass: RenderPass, seen: World, optics: Lens) {
  if optics.detail() == 0 { return }
  pass.draw_quads(
    gpu.Buffer.of(strokes(seen, optics)),
    :alpha,
    stroke => Quad.stroke(stroke.from, stroke.to, stroke.radius + optics.pixel),
    (pixel, stroke) => {
      outside = places.distance_to_line(pixel.position_2d(), stroke.from, stroke.to) - stroke.radius
      stroke.color.with_alpha(smoothstep(0.7, -0.7, outside / optics.pixel) * optics.detail())
    },
  )
}

fn strokes(seen: World, optics: Lens) -> List<Stroke> {
  var all = List<Stroke>()
  cargo_now = seen.neuron.traffic.transport
  for id, pose in seen.poses {
    if not optics.shows(pose.at) { continue }
    for team in Team.all {
      footing = stance(pose, cargo_now.tracks, cargo_now.parcels[id].site, team)
      for seat in 0..motors.seats {
        add_motor(edit all, pose, team, F32(seat), footing, seen.seconds())
      }
    }
  }

  all
}

fn stance(pose: Pose, laid: Tracks, site: Site, team: Team) -> Stance {
  (behind, front) = (laid.along(site, -team.heading), laid.along(site, team.heading * span_sites))
  var ahead = vec2(F32(team.heading), 0)
  if front != behind
      and laid.sites.get(front) is some(to)
      and laid.sites.get(behind) is some(from) {
    ahead = (to_place(to) - to_place(from)).normalize_or_zero()
  }

  is_left_of_fiber = (pose.foothold - pose.at).dot(ahead.perpendicular()) > 0
  down = ahead.perpendicular() * (if is_left_of_fiber { 1 } else { -1 })
  Stance { ahead, down, room: max(F32((front - site).abs()) / span_sites, 0.2) }
}

fn add_motor(
  edit all: List<Stroke>,
  pose: Pose,
  team: Team,
  seat: F32,
  footing: Stance,
  seconds: F32,
) {
  (presence, grip) =
    (saturate(pose.carried.of(team) - seat), saturate(pose.gripping.of(team) - seat))
  if presence < 0.05 { return }

  // A motor that's being swapped floats in from the cytoplasm, or away into it.
  angle = mix(1.1 + seat * 0.45, 0.35 + seat * 0.27, grip)
  tail = pose.at + footing.turned(angle) * (cargo.radius + (1 - presence) * 0.6)
  dangling = tail + footing.turned(angle + sin(seconds * 6 + seat * 2 + pose.walked) * 0.45) * 0.2
  standing =
    pose.foothold + footing.ahead * ((0.2 + seat * 0.18) * footing.room) - footing.down * 0.1
  hip = dangling.mix(standing, grip)
  color = dyes.of(team) * (mix(0.35, 1.5, grip) * presence)
  all.push(Stroke { from: tail, to: hip, radius: 0.011, color })

  // The two feet take turns to swing forward.
  legward = (dangling - tail).normalize_or_zero().mix(footing.down, grip)
  for foot in 0..2 {
    phase = pose.walked * 7 + seat * 2 + F32(foot) * math.pi
    swing = mix(F32(foot) * 1.6 - 0.8, cos(phase), grip)
    toe = hip
      + legward * (0.09 - max(sin(phase), 0) * grip * 0.04)
      + legward.perpendicular() * (swing * 0.05)
    all.push(Stroke { from: hip, to: toe, radius: 0.008, color })
    all.push(Stroke { from: toe, to: toe + footing.ahead * 0.012, radius: 0.03, color })
  }
}

// The direction that's this far round from `down`, on the way to `ahead`.
fn Stance.turned(self, angle: F32) -> Vec2 { @down * cos(angle) + @ahead * sin(angle) }
