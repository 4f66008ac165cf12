// The colors that things glow in. style.css has the same ones, for the page's legend.
import shading { Rgb, rgb }
import ../rules/motors { Team }

pub const kinesin: Rgb = rgb(0.08, 1, 0.36)
pub const dynein: Rgb = rgb(1, 0.09, 0.62)
pub const stalled: Rgb = rgb(1, 0.62, 0.16)
pub const free: Rgb = rgb(0.5, 0.55, 0.62)
pub const tubulin: Rgb = rgb(0.12, 0.42, 1)
pub const membrane: Rgb = rgb(0.1, 0.22, 0.75)
pub const transmitter: Rgb = rgb(0.16, 0.7, 1.4)
pub const chromatin: Rgb = rgb(0.12, 0.14, 1)

pub table of(team: Team) -> Rgb {
  :kinesin => kinesin
  :dynein  => dynein
}
