// Draws the fibers, with a bright cap on each plus end and, from close up, arrows that point to it.
import gpu
import graphics { RenderPass }
import shading { Rgba, Vec2, abs, cos, mix, smoothstep, vec2 }
import ../cell/places { to_place }
import ../rules/tracks { Tracks }
import ./dyes
import ./lens { Lens, blur, ribbon }

const sites_per_piece = 6

// A short, straight part of a fiber. `to` is nearer to the plus end.
pub data Piece { from: Vec2, to: Vec2, is_plus_end: Bool }

pub fn pieces(laid: Tracks) -> List<Piece> {
  var all = List<Piece>()
  for site, at in laid.sites {
    if site % sites_per_piece != 0 and laid.sites.has(site - 1) { continue }
    if not laid.sites.has(site - 1) and not laid.sites.has(site + 1) {
      all.push(stub(to_place(at)))
    }

    end = laid.along(site, sites_per_piece - site % sites_per_piece)
    if end != site and laid.sites.get(end) is some(to) {
      all.push(Piece {
        from: to_place(at),
        to: to_place(to),
        is_plus_end: not laid.sites.has(end + 1),
      })
    }
  }

  all
}

// A site with no neighbors has no length or direction, but a parcel can still hold on to it.
fn stub(at: Vec2) -> Piece {
  Piece { from: at - vec2(0.05, 0), to: at + vec2(0.05, 0), is_plus_end: true }
}

pub fn draw(edit pass: RenderPass, all: gpu.Buffer<Piece>, optics: Lens, gain: F32) {
  pass.draw_quads(
    all,
    :add,
    piece => ribbon(piece.from, piece.to, half_width(optics)),
    (pixel, piece) => piece.light(pixel.uv, optics, gain),
  )
}

fn half_width(optics: Lens) -> F32 { max(0.1, optics.pixel * 1.8) }

fn Piece.light(self, uv: Vec2, optics: Lens, gain: F32) -> Rgba {
  to_end = (1 - uv.x) * (@to - @from).length()
  aside = abs(uv.y * 2 - 1) * half_width(optics)
  beads = 1 + 0.3 * cos(to_end * 63) * optics.detail()
  tube = blur(aside, max(0.02, optics.pixel * 0.7)) * beads
  arrow = blur(to_end - 0.05 - aside * 1.4, 0.025) * smoothstep(0.09, 0.05, aside) * optics.detail()
  cap = if @is_plus_end { 1 + 7 * uv.x * uv.x } else { 1 }
  dyes.tubulin.with_alpha(max(tube, arrow) * cap * mix(gain, 0.16, optics.detail()))
}
