// The two teams of motors, and which of them is winning.

// `force` is what one motor can pull, in piconewtons. `heading` is the way that it walks along a
// fiber's sites: kinesin goes toward the plus end, and dynein toward the minus end.
pub table Team | force: Size | heading: Int {
  kinesin      | 5           | 1
  dynein       | 4           | -1
}

// A parcel has room for this many motors of each team.
pub const seats = 5

pub type Seats = Int where 0 <= it <= seats

// One team's motors on one parcel. Those that aren't gripping a fiber dangle from the parcel.
pub data Crew { carried: Seats = 0, gripping: Seats = 0 } where gripping <= carried

pub fn Crew.dangling(self) -> Seats {
  claim result + @gripping == @carried

  @carried - @gripping
}

pub data ByTeam<T> { kinesin: T, dynein: T }

pub fn ByTeam.of<T>(self, team: Team) -> edit T {
  match team {
    :kinesin => @kinesin
    :dynein => @dynein
  }
}

// The other team's crew is as it was.
pub spec fn differ_only_in(team: Team, now: ByTeam<Crew>, before: ByTeam<Crew>) -> Bool {
  match team {
    :kinesin => now.dynein == before.dynein
    :dynein => now.kinesin == before.kinesin
  }
}

pub fn pull(crews: ByTeam<Crew>, team: Team) -> Int { crews.of(team).gripping * team.force }

// The team that's pulling harder, or none in a tie.
pub fn stronger(crews: ByTeam<Crew>) -> Team? {
  spec lead =
    crews.kinesin.gripping * Team.kinesin.force - crews.dynein.gripping * Team.dynein.force
  claim (result == :kinesin) == (lead > 0) and (result == :dynein) == (lead < 0)

  // A team can't win by motors that only dangle.
  claim if result is some(team) { crews.of(team).gripping > 0 }

  margin = pull(crews, :kinesin) - pull(crews, :dynein)
  if margin > 0 { :kinesin } else if margin < 0 { :dynein } else { none }
}
