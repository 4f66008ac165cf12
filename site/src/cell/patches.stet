// Painted patches that loosen one team's grip, as the protein tau does to kinesin's.
import shading { Vec2, smoothstep }
import ../rules/motors { ByTeam, Team }
import ./branches { Disc }
import ./squares

// Each square has a level for each team, from 0 for clean to 1. `edits` rises whenever they change.
pub type Patches { pub readonly levels: List<ByTeam<F32>>, pub readonly edits: Int = 0 }

pub fn Patches.new() -> Patches {
  Patches { levels: List.filled(squares.count, ByTeam<F32> { kinesin: 0, dynein: 0 }) }
}

pub fn Patches.at(self, place: Vec2) -> ByTeam<F32> { @levels[squares.containing(place)] }

pub fn Patches.paint(edit self, disc: Disc, team: Team) {
  for square in squares.around(disc) {
    @levels[square].of(team) = max(@levels[square].of(team), coverage(disc, square))
  }

  @edits += 1
}

pub fn Patches.wash(edit self, disc: Disc) {
  for square in squares.around(disc) {
    if coverage(disc, square) > 0 { @levels[square] = ByTeam { kinesin: 0, dynein: 0 } }
  }

  @edits += 1
}

// A dab has a soft edge, so that the squares don't show.
fn coverage(disc: Disc, square: Int) -> F32 {
  smoothstep(-0.5, 1.5, disc.depth(squares.center(square)))
}
