// Finds the sites near a place, by filing them in squares that are a micrometer wide.
import random { Rng }
import shading { Vec2, vec2 }
import ../rules/points { Point }
import ../rules/tracks { Site }
import ./branches { Disc }
import ./places { to_place }
import ./squares

pub type SiteIndex { filed: List<List<Site>> }

pub fn SiteIndex.new() -> SiteIndex {
  SiteIndex { filed: List.filled(squares.count, List<Site>()) }
}

pub fn SiteIndex.add(edit self, site: Site, at: Point) {
  @filed[squares.containing(to_place(at))].push(site)
}

pub fn SiteIndex.remove(edit self, site: Site, at: Point) {
  @filed[squares.containing(to_place(at))].retain(other => other != site)
}

// Every site in the disc, and some that are just outside it.
pub fn SiteIndex.around(self, disc: Disc) -> List<Site> {
  squares.around(disc).flat_map(square => @filed[square])
}

// Gropes for a site within a micrometer or so, as a motor does, and may well miss.
pub fn SiteIndex.grope(self, near: Vec2, edit rng: Rng) -> Site? {
  (across, down) = rng.float32_pair()
  rng.choice(@filed[squares.containing(near + (vec2(across, down) - 0.5) * 2)])
}
