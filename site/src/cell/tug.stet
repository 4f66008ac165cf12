// The chances of what a parcel's motors do, loosely after the tug-of-war model of Müller, Klumpp
// and Lipowsky (2008). Rates are per second, and were chosen to be easy to watch.
import ../rules/motors { ByTeam, Crew, Team, pull, seats }

// `looseness` is how thickly the place is painted against this team, from 0 to 1.
pub fn grip_rate(crew: Crew, looseness: F64) -> F64 {
  1.6 * F64(crew.dangling()) * (1.0 - 0.5 * looseness)
}

// The gripping motors share the strain, and each lets go sooner the more that it bears. So a team
// that loses one motor tends to lose the rest, and the other team gets a run.
pub fn let_go_rate(crews: ByTeam<Crew>, team: Team, is_blocked: Bool, looseness: F64 = 0.0) -> F64 {
  gripping = crews.of(team).gripping
  if gripping == 0 { return 0.0 }
  tension = if is_blocked {
    pull(crews, team)
  } else {
    min(pull(crews, :kinesin), pull(crews, :dynein))
  }

  strain = F64(tension) / F64(pull(crews, team))
  0.35 * F64(gripping) * (sensitivity(team) * strain).exp() * (1.0 + 14.0 * looseness)
}

// Dynein is the weaker motor, but it clings on better.
table sensitivity(team: Team) -> F64 {
  :kinesin => 2.5
  :dynein  => 1.7
}

// A parcel's errand makes it favor one team, but motors get hard to find once three quarters
// of them are taken.
pub fn recruit_rate(crew: Crew, is_favored: Bool, share_in_pool: F64) -> F64 {
  plenty = min(share_in_pool * 4.0, 1.0)
  (if is_favored { 0.5 } else { 0.06 }) * plenty * F64(seats - crew.carried)
}

pub fn release_rate(crew: Crew) -> F64 { 0.35 * F64(crew.dangling()) }

// The share of its top speed that a parcel goes at. It stalls unless one team leads by more than a
// fifth.
pub fn pace(crews: ByTeam<Crew>) -> F64 {
  (outward, inward) = (pull(crews, :kinesin), pull(crews, :dynein))
  (lead, strongest) = ((outward - inward).abs(), max(outward, inward))
  if lead * 5 > strongest { F64(lead) / F64(strongest) } else { 0.0 }
}
