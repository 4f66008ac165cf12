// All the parcels, motors and fibers. Other modules propose what should happen to them, and these
// methods refuse whatever would break a rule. Nothing else can change them.
import ./motors { ByTeam, Crew, Team, differ_only_in, seats }
import ./parcels { Parcel, keeps_clear, max_move, never_passes_through, reach, spacing }
import ./points { Point }
import ./tracks { Site, Tracks }

pub const no_motors: ByTeam<Size> = ByTeam { kinesin: 0, dynein: 0 }

// What the cell began with.
pub data Stock { parcels: Size, motors: ByTeam<Size> }

// A motor that's on no parcel is counted in `pool` if a parcel may take it, and otherwise in
// `drugged`.
pub type Transport {
  pub readonly stock: Stock,
  pub readonly parcels: List<Parcel>,
  pub readonly pool: ByTeam<Size>,
  pub readonly drugged: ByTeam<Size> = no_motors,
  pub readonly tracks: Tracks,
}
  // Parcels and motors are conserved.
  claim @parcels.size == @stock.parcels
  claim @pool.kinesin + @drugged.kinesin + @parcels.sum(p => p.crews.kinesin.carried)
    == @stock.motors.kinesin
  claim @pool.dynein + @drugged.dynein + @parcels.sum(p => p.crews.dynein.carried)
    == @stock.motors.dynein
  // No two parcels touch.
  claim every i in 0..@parcels.size {
    every j in 0..@parcels.size {
      i == j or not @parcels[i].at.is_within(spacing, @parcels[j].at)
    }
  }
  // No parcel is out of reach of its foothold, and no motor grips a fiber that isn't there.
  claim every parcel in @parcels { parcel.at.is_within(reach, parcel.foothold) }
  claim every parcel in @parcels {
    if parcel.is_attached() { @tracks.sites.get(parcel.site) == parcel.foothold }
  }
  // A foothold is its site's place, unless that site has been cut.
  claim every parcel in @parcels {
    @tracks.has_used(parcel.site)
      and (@tracks.sites.get(parcel.site) is none
        or @tracks.sites.get(parcel.site) == parcel.foothold)
  }
  // These cover any method that's added later, too.
  claim every method { @stock == old @stock }
  claim every method { @has_moved_lawfully(old self) }
  claim every method except [drug, clear_drug] { @drugged == old @drugged }

pub spec fn Transport.has_moved_lawfully(self, before: Transport) -> Bool {
  @parcels.size == before.parcels.size
    and every id in 0..@parcels.size { @has_had_turn(id, before) }
}

// This parcel made at most one move, and passed through no other. Parcels move one at a time and in
// order, so it has to clear the earlier ones where they are, and the later ones where they were.
pub spec fn Transport.has_had_turn(self, id: Int, before: Transport) -> Bool {
  now = @parcels.get(id) else return false
  was = before.parcels.get(id) else return false
  clears_earlier = every other in 0..id { keeps_clear(was.at, now.at, @parcels[other].at) }
  clears_later = every other in id + 1..before.parcels.size {
    keeps_clear(was.at, now.at, before.parcels[other].at)
  }

  now.has_made_one_move(was, @tracks) and (now.at == was.at or (clears_earlier and clears_later))
}

// Puts a free parcel on each of these sites that has room, until there are `most_parcels`.
pub fn Transport.new(
  take tracks: Tracks,
  sites: [Site],
  most_parcels: Size,
  pool: ByTeam<Size>,
) -> Transport {
  claim result.stock.motors == pool and result.pool == pool and identical(result.tracks, tracks)
  claim result.parcels.size <= most_parcels and result.drugged == no_motors
  claim every parcel in result.parcels {
    sites.has(parcel.site)
      and tracks.sites.get(parcel.site) == parcel.at
      and parcel.foothold == parcel.at
  }

  // It falls short only if every site that it was offered is missing, taken or too near a parcel.
  claim result.parcels.size == most_parcels or every site in sites {
    if tracks.sites.get(site) is some(at) {
      any parcel in result.parcels { at.is_within(spacing, parcel.at) }
    }
  }

  var placed = List<Parcel>()
  for site in sites {
    if placed.size == most_parcels { break }
    at = tracks.sites.get(site) else continue
    if has_room(placed, placed.size, at) {
      placed.push(Parcel {
        at,
        site,
        foothold: at,
        crews: ByTeam { kinesin: Crew {}, dynein: Crew {} },
      })
    }
  }

  Transport { stock: Stock { parcels: placed.size, motors: pool }, parcels: placed, pool, tracks }
}

// Whether parcel `id` could be at this place without touching any other.
fn has_room(all: [Parcel], id: Int, at: Point) -> Bool {
  claim result
    == every other in 0..all.size { other == id or not at.is_within(spacing, all[other].at) }

  for other, parcel in all {
    if other != id and at.is_within(spacing, parcel.at) { return false }
  }

  true
}

// Whether the only differences are in this parcel, and so perhaps in the pool.
pub spec fn Transport.differs_only_in(self, id: Int, before: Transport) -> Bool {
  @stock == before.stock and identical(@tracks, before.tracks) and every other in 0..@parcels.size {
    other == id or @parcels.get(other) == before.parcels.get(other)
  }
}

pub spec fn Transport.has_parcels_in_place_of(self, before: Transport) -> Bool {
  @parcels.size == before.parcels.size
    and every id, was in before.parcels { @parcels[id].is_in_place_of(was) }
}

// Whether the only differences are in one team's crew on this parcel, and so perhaps in the pool.
spec fn Transport.differs_only_in_crew(self, id: Int, team: Team, before: Transport) -> Bool {
  @differs_only_in(id, before)
    and @parcels.get(id) is some(now)
    and before.parcels.get(id) is some(was)
    and now.is_in_place_of(was)
    and differ_only_in(team, now.crews, was.crews)
}

// ## Swapping motors with the pool

// Takes a motor from the pool, if there's one to take and a seat for it.
pub fn Transport.recruit(edit self, id: Size, team: Team) {
  require id < @parcels.size
  spec crew = old @parcels[id].crews.of(team)
  spec gain = if old @pool.of(team) > 0 and crew.carried < seats { 1 } else { 0 }
  claim @parcels[id].crews.of(team).carried == crew.carried + gain
  claim @parcels[id].crews.of(team).gripping == crew.gripping
  claim @differs_only_in_crew(id, team, old self)

  if @pool.of(team) == 0 or @parcels[id].crews.of(team).carried == seats { return }
  @pool.of(team) -= 1
  @parcels[id].crews.of(team).carried += 1
}

// Gives a dangling motor back to the pool, if the parcel has one.
pub fn Transport.release(edit self, id: Size, team: Team) {
  require id < @parcels.size
  spec crew = old @parcels[id].crews.of(team)
  claim @parcels[id].crews.of(team).carried == max(crew.carried - 1, crew.gripping)
  claim @parcels[id].crews.of(team).gripping == crew.gripping
  claim @differs_only_in_crew(id, team, old self)

  if @parcels[id].crews.of(team).dangling() == 0 { return }
  @parcels[id].crews.of(team).carried -= 1
  @pool.of(team) += 1
}

// ## Drugging the pool

// Puts this many of the pool's motors out of action, or all that it has if that's fewer.
pub fn Transport.drug(edit self, team: Team, dose: Size) {
  claim every other: Team {
    @drugged.of(other)
      == old @drugged.of(other) + if other == team { min(dose, old @pool.of(team)) } else { 0 }
  }

  claim @differs_only_in_drug(old self)

  taken = min(dose, @pool.of(team))
  @pool.of(team) -= taken
  @drugged.of(team) += taken
}

pub fn Transport.clear_drug(edit self) {
  claim @drugged == no_motors and @differs_only_in_drug(old self)

  @pool.kinesin += @drugged.kinesin
  @pool.dynein += @drugged.dynein
  @drugged = no_motors
}

// Whether the only difference is that motors have gone between the pool and the drugged.
pub spec fn Transport.differs_only_in_drug(self, before: Transport) -> Bool {
  @stock == before.stock
    and identical(@tracks, before.tracks)
    and identical(@parcels, before.parcels)
    and every team: Team {
      @pool.of(team) + @drugged.of(team) == before.pool.of(team) + before.drugged.of(team)
    }
}

// ## Holding on and letting go

// Has a dangling motor grip a site that's within reach. Any others that are gripping go with it.
pub fn Transport.grip(edit self, id: Size, team: Team, site: Site) {
  require id < @parcels.size
  spec before = old @parcels[id]
  spec can_grip = before.crews.of(team).dangling() > 0 and before.can_reach(site, old @tracks)
  claim @parcels[id].crews.of(team).gripping
    == before.crews.of(team).gripping + (if can_grip { 1 } else { 0 })
  claim @parcels[id].crews.of(team).carried == before.crews.of(team).carried
  claim differ_only_in(team, @parcels[id].crews, before.crews)
  claim if can_grip { @parcels[id].site == site } else { identical(self, old self) }
  claim @parcels[id].has_only_reached(before) and @differs_only_in(id, old self)

  if @parcels[id].crews.of(team).dangling() > 0 and @hop(id, site) {
    @parcels[id].crews.of(team).gripping += 1
  }
}

// Moves a parcel's motors to a site that's within reach, and returns whether it could.
pub fn Transport.hop(edit self, id: Size, site: Site) -> Bool {
  require id < @parcels.size
  claim result == (old @parcels[id]).can_reach(site, @tracks)
  claim if result { @parcels[id].site == site } else { identical(self, old self) }
  claim if result { @tracks.sites.get(site) == @parcels[id].foothold }
  claim @parcels[id].crews == old @parcels[id].crews
  claim @parcels[id].has_only_reached(old @parcels[id]) and @differs_only_in(id, old self)

  foothold = @tracks.sites.get(site) else return false
  if not @parcels[id].can_reach(site, @tracks) { return false }
  @parcels[id] = Parcel { ..@parcels[id], site, foothold }
  true
}

pub fn Transport.let_go(edit self, id: Size, team: Team) {
  require id < @parcels.size
  spec crew = old @parcels[id].crews.of(team)
  claim @parcels[id].crews.of(team).gripping == max(crew.gripping - 1, 0)
  claim @parcels[id].crews.of(team).carried == crew.carried
  claim @differs_only_in_crew(id, team, old self)

  if @parcels[id].crews.of(team).gripping > 0 { @parcels[id].crews.of(team).gripping -= 1 }
}

// ## Moving

// The stronger team walks to the next site of its fiber, and hauls the parcel to `to`. The caller
// chooses that place so that it can swerve around other parcels. Returns whether it moved.
pub fn Transport.step(edit self, id: Size, to: Point) -> Bool {
  require id < @parcels.size
  spec before = old @parcels[id]
  claim result == (before.can_step(to, @tracks) and has_room(old @parcels, id, to))
  claim if result {
    @parcels[id].at == to
      and @parcels[id].has_stepped(before)
      and @parcels[id].crews == before.crews
  } else {
    identical(self, old self)
  }

  claim @differs_only_in(id, old self)

  site = @parcels[id].next_site() else return false
  foothold = @tracks.sites.get(site) else return false
  if not @parcels[id].can_step(to, @tracks) or not has_room(@parcels, id, to) { return false }
  proof way_is_clear(self, id, to)
  @parcels[id] = Parcel { ..@parcels[id], at: to, site, foothold }
  true
}

// A free parcel is jostled to a place near its last foothold. Returns whether it moved.
pub fn Transport.drift(edit self, id: Size, to: Point) -> Bool {
  require id < @parcels.size
  spec before = old @parcels[id]
  claim result == (before.can_drift(to) and has_room(old @parcels, id, to))
  claim if result { @parcels[id] == Parcel { ..before, at: to } } else { identical(self, old self) }
  claim if result {
    before.crews.kinesin.gripping + before.crews.dynein.gripping == 0
  }

  claim before.at.is_within(max_move, @parcels[id].at)

  claim @differs_only_in(id, old self)

  if not @parcels[id].can_drift(to) or not has_room(@parcels, id, to) { return false }
  proof way_is_clear(self, id, to)
  @parcels[id].at = to
  true
}

proof fn way_is_clear(cargo: Transport, id: Size, to: Point) {
  require id < cargo.parcels.size and has_room(cargo.parcels, id, to)
  require cargo.parcels[id].at.is_within(max_move, to)

  spec from = cargo.parcels[id].at
  claim every other, parcel in cargo.parcels { other == id or keeps_clear(from, to, parcel.at) }

  prove every other, parcel in cargo.parcels {
    other == id or keeps_clear(from, to, parcel.at)
  } by {
    if other != id { never_passes_through(from, to, parcel.at) }
  }
}

// ## Laying and cutting fibers

pub fn Transport.lay(edit self, at: Point, begins_fiber: Bool) -> Site {
  claim not (old @tracks).has_used(result) and @tracks.sites.get(result) == at
  claim @tracks.differs_only_in(result, old @tracks)
  claim @tracks.sites.has(result - 1) == (not begins_fiber and (old @tracks).could_extend_to(at))
  claim identical(self, Transport { ..old self, tracks: @tracks })

  @tracks.add(at, begins_fiber)
}

// Removes a site. The motors that stood on it lose their grip, and stay with their parcels.
pub fn Transport.cut(edit self, site: Site) {
  claim not @tracks.sites.has(site) and @tracks.differs_only_in(site, old @tracks)
  claim @stock == old @stock and @pool == old @pool
  claim every id, was in old @parcels {
    if was.site == site { @parcels[id].has_lost_its_grip(was) } else { @parcels[id] == was }
  }

  for id in 0..@parcels.size {
    if @parcels[id].site == site {
      @parcels[id].crews.kinesin.gripping = 0
      @parcels[id].crews.dynein.gripping = 0
    }
  }

  @tracks.remove(site)
}
