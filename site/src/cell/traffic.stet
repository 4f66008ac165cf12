// Rolls the dice for each parcel and its motors, and puts the results to the rules.
import random { Rng }
import shading { Vec2, vec2 }
import ../rules/motors { ByTeam, Team }
import ../rules/tracks { Site, Tracks }
import ../rules/transport { Transport }
import ./branches { Disc }
import ./patches { Patches }
import ./places { to_place, to_point }
import ./site_index { SiteIndex }
import ./skeleton { Fiber }
import ./steering
import ./tug

pub const ticks_per_second = 60

// The chance of a step in one tick, for a team with no opponent.
const top_pace = 0.85

// How often a parcel changes fibers when nothing makes it, per second.
const hop_rate = 0.35

// A motor that's looking for another fiber gropes this many times in a tick, and then gives up.
const gropes_per_search = 6

// A site that's up to this many along a parcel's fiber, either way, isn't another fiber's. That's
// 1.5 µm, so it takes in all that's within reach, unless the fiber doubles back.
const own_fiber_sites = 15

pub type Activity = hauled(Team) | deadlocked | blocked | free

// `is_blocked` says of each parcel whether its last try at a step got nowhere. `fiber_edits`
// rises whenever the fibers change, so that a picture of them knows when it's out of date.
pub type Traffic {
  pub readonly transport: Transport,
  pub readonly is_blocked: List<Bool>,
  pub readonly fiber_edits: Int = 0,
  pub paint: Patches = Patches(),
  index: SiteIndex,
  rng: Rng,
}
  // However its parts are combined, no call makes two moves.
  claim every pub method { @transport.has_moved_lawfully(old @transport) }
  claim every method except [drug, clear_drug] { @transport.drugged == old @transport.drugged }

pub fn Traffic.new(
  fibers: [Fiber],
  parcels: Size,
  motors_per_team: Size,
  take rng: Rng,
) -> Traffic {
  var laid = Tracks(), index = SiteIndex()
  for fiber in fibers {
    for k, at in fiber {
      index.add(laid.add(to_point(at), begins_fiber: k == 0), to_point(at))
    }
  }

  // Some of these will be too near each other, so there are spares.
  starts = rng.sample(laid.sites.keys(), parcels * 3)
  pool = ByTeam { kinesin: motors_per_team, dynein: motors_per_team }
  placed = Transport(laid, starts, parcels, pool)
  Traffic { is_blocked: List.filled(placed.parcels.size, false), transport: placed, index, rng }
}

// Gives a new parcel about the motors that it would have gathered after a while.
pub fn Traffic.equip(edit self, id: Size, favored: Team) {
  for team in [favored, favored, favored, :kinesin, :dynein] { @transport.recruit(id, team) }
}

pub fn Traffic.activity(self, id: Size) -> Activity {
  claim (result == :free) == not @transport.parcels[id].is_attached()
  claim if result is :hauled(team) { motors.stronger(@transport.parcels[id].crews) == team }

  parcel = @transport.parcels[id]
  if not parcel.is_attached() { return :free }
  winner = motors.stronger(parcel.crews) else return :deadlocked
  if tug.pace(parcel.crews) == 0.0 { return :deadlocked }
  if @is_blocked[id] { :blocked } else { :hauled(winner) }
}

pub fn Traffic.lay(edit self, at: Vec2, begins_fiber: Bool) {
  @index.add(@transport.lay(to_point(at), begins_fiber), to_point(at))
  @fiber_edits += 1
}

pub fn Traffic.cut(edit self, disc: Disc) {
  for site in @index.around(disc) {
    at = @transport.tracks.sites.get(site) else panic("the index has a site that was cut")
    if disc.depth(to_place(at)) < 0 { continue }
    @transport.cut(site)
    @index.remove(site, at)
    @fiber_edits += 1
  }
}

pub fn Traffic.drug(edit self, team: Team, dose: Size) { @transport.drug(team, dose) }

pub fn Traffic.clear_drug(edit self) { @transport.clear_drug() }

pub spec fn Traffic.differs_only_in_drug(self, before: Traffic) -> Bool {
  identical(self, Traffic { ..before, transport: @transport })
    and @transport.differs_only_in_drug(before.transport)
}

// Moves one parcel on by a tick. It makes at most one move, since a hop and a step together could
// take its motors further than their reach.
pub fn Traffic.advance(edit self, id: Size, favored: Team) {
  claim @transport.differs_only_in(id, old @transport) and identical(@paint, old @paint)

  site = @transport.parcels[id].site
  spec before = @transport.parcels[id]
  looseness = @paint.at(to_place(@transport.parcels[id].foothold))
  for team in Team.all {
    // Only a parcel whose site was cut grips another, so the two teams never both hop.
    invariant @transport.parcels[id].is_in_place_of(before)
      or (@transport.parcels[id].has_only_reached(before)
        and @transport.tracks.sites.has(@transport.parcels[id].site)
        and not @transport.tracks.sites.has(site))

    @work_motors(id, team, team == favored, looseness.of(team))
  }

  // Gripping another fiber, after a cut, was this tick's move.
  if @transport.parcels[id].site != site { return }

  if not @transport.parcels[id].is_attached() {
    @jostle(id)
  } else if @rng.chance(top_pace * tug.pace(@transport.parcels[id].crews)) {
    @travel(id)
  }
}

// The rates share one roll, since a tick is too short for a team to do two things.
fn Traffic.work_motors(edit self, id: Size, team: Team, is_favored: Bool, looseness: F64) {
  crews = @transport.parcels[id].crews
  share_in_pool = F64(@transport.pool.of(team)) / F64(max(@transport.stock.motors.of(team), 1))
  grips = tug.grip_rate(crews.of(team), looseness)
  recruits = grips + tug.recruit_rate(crews.of(team), is_favored, share_in_pool)
  releases = recruits + tug.release_rate(crews.of(team))
  lets_go = releases + tug.let_go_rate(crews, team, @is_blocked[id], looseness)

  roll = @rng.float() * ticks_per_second
  if roll < grips {
    if @site_to_grip(id) is some(site) { @transport.grip(id, team, site) }
  } else if roll < recruits {
    @transport.recruit(id, team)
  } else if roll < releases {
    @transport.release(id, team)
  } else if roll < lets_go {
    @transport.let_go(id, team)
  }
}

fn Traffic.site_to_grip(edit self, id: Size) -> Site? {
  site = @transport.parcels[id].site
  if @transport.tracks.sites.has(site) { site } else { @site_on_other_fiber(id) }
}

fn Traffic.site_on_other_fiber(edit self, id: Size) -> Site? {
  parcel = @transport.parcels[id]
  for _ in 0..gropes_per_search {
    site = @index.grope(to_place(parcel.foothold), edit @rng) else continue
    if not parcel.can_reach(site, @transport.tracks) { continue }
    sites_away = (site - parcel.site).clamp(-own_fiber_sites, own_fiber_sites)
    if @transport.tracks.along(parcel.site, sites_away) != site { return site }
  }

  none
}

fn Traffic.travel(edit self, id: Size) {
  if @rng.chance(hop_rate / ticks_per_second) and @change_fiber(id) { return }
  is_blocked = not steering.haul(edit @transport, id)
  @is_blocked[id] = is_blocked
  if is_blocked and @rng.chance(0.4) { _ = @change_fiber(id) }
}

// Returns whether it found another fiber to hop to.
fn Traffic.change_fiber(edit self, id: Size) -> Bool {
  @transport.hop(id, @site_on_other_fiber(id) else return false)
}

fn Traffic.jostle(edit self, id: Size) {
  (across, down) = @rng.float32_pair()
  to = to_place(@transport.parcels[id].at) + (vec2(across, down) - 0.5) * 0.09
  _ = @transport.drift(id, to_point(to))
  @is_blocked[id] = false
}
