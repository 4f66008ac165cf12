// A whole nerve cell. Its parcels are loaded in the soma, deliver at the tips, and return.
import random
import shading { Vec2 }
import ../rules/motors { ByTeam, Team }
import ../rules/transport
import ./branches { Disc }
import ./journeys { Errand, Journey }
import ./membrane { Membrane, same_regions }
import ./pen { Pen }
import ./places { to_place }
import ./skeleton
import ./steering
import ./traffic { Traffic }

pub const parcel_count = 420
pub const motors_per_team = 1300
pub const motors_per_dose = 100

// A parcel that gets nowhere for this long turns back, as cargo does at a real blockage. If it
// waited much longer, newcomers would wall a heap in faster than they left it.
const patience_ticks = 2 * traffic.ticks_per_second

// It has got nowhere if it's less than this many micrometers from where it was.
const least_progress: F32 = 0.8

// Each parcel has a journey, and a checkpoint where it was when its progress was last measured.
// There's a `pen` while a fiber is being laid.
pub type Cell {
  pub readonly membrane: Membrane,
  pub readonly traffic: Traffic,
  pub readonly journeys: List<Journey>,
  pub readonly tick: Int = 0,
  checkpoints: List<Vec2>,
  pen: Pen? = none,
}
  // Every parcel has a journey, so a tick leaves none out.
  claim @journeys.size == @traffic.transport.parcels.size
  // It keeps the motors and parcels that it began with.
  claim @traffic.transport.stock.motors == ByTeam { kinesin: 1300, dynein: 1300 }
  claim every method { @traffic.transport.stock == old @traffic.transport.stock }
  // The drug never wears off or washes out, so no parcel gets a drugged motor until it's cleared.
  claim every method except [drug, clear_drug] {
    @traffic.transport.drugged == old @traffic.transport.drugged
  }
  // Only time moves cargo. No tool shifts a parcel, changes its load or flashes a tip.
  claim every pub method except [step] {
    @traffic.transport.has_parcels_in_place_of(old @traffic.transport)
      and identical(@journeys, old @journeys)
      and @membrane.has_no_flash_since(old @membrane)
  }
  // Nothing leaves the cell with fewer tips.
  claim every pub method { @membrane.tips.size >= old @membrane.tips.size }
  // The axon neither gains a tip nor loses one, wherever they're moved.
  claim every pub method {
    @membrane.tips.count(tip => tip.is_axon) == old @membrane.tips.count(tip => tip.is_axon)
  }
  // A tool leaves every tip as it was, unless it makes a new one. That's 3 µm from all of the cell
  // as it was before the stroke, and overlaps none of it.
  claim every pub method except [step] {
    identical(@membrane.tips, old @membrane.tips)
      or (@membrane.has_new_tip_since(old @membrane) and every disc in old @discs_before_stroke() {
        tip = @membrane.tips[@membrane.tips.size - 1].disc
        disc.depth(tip.at) <= -3 and disc.depth(tip.at) < -tip.radius
      })
  }
  // Until a stroke ends, nothing changes what it's measured against.
  claim if @pen is some(held) { held.first_new_disc <= @membrane.discs.size }
  claim every pub method except [stop_laying] {
    identical(@discs_before_stroke(), old @discs_before_stroke())
  }
  // When it's said to have no tubulin, no fiber can be laid.
  claim every pub method except [brush] {
    pen.has_tubulin(old @traffic)
      or identical(@traffic.transport.tracks, old @traffic.transport.tracks)
  }

// The cell's outline, without what the stroke that's being laid has added to it.
spec fn Cell.discs_before_stroke(self) -> [Disc] {
  if @pen is some(held) { @membrane.discs[..held.first_new_disc] } else { @membrane.discs[..] }
}

pub fn Cell.new(seed: Int) -> Cell {
  claim result.journeys.size <= parcel_count and not result.is_drugged()

  // Half of the parcels begin loaded.
  claim every id, journey in result.journeys { journey.is_loaded == (id % 2 == 0) }

  var rng = random.new(seed)
  plan = branches.all()
  outline = Membrane(plan)
  fibers = skeleton.grow(plan, edit rng)
  var moving = Traffic(fibers, parcel_count, motors_per_team, rng)
  begun = List.filled_by(moving.transport.parcels.size, id => Journey(Errand.all[id % 2]))
  for id, journey in begun { moving.equip(id, journey.errand.favored) }
  checkpoints = List.filled(begun.size, Vec2.zero())
  Cell { journeys: begun, checkpoints, membrane: outline, traffic: moving }
}

pub fn Cell.step(edit self) {
  spec was = old @traffic.transport
  spec outline = old @membrane
  claim @traffic.transport.has_moved_lawfully(was)

  // However a tick goes, no parcel's motors cross more than 1 µm in it.
  claim every id, parcel in was.parcels {
    parcel.foothold.is_within(1000, @traffic.transport.parcels[id].foothold)
  }

  // Cuts don't heal, and patches don't fade.
  claim identical(@traffic.transport.tracks, was.tracks)
    and identical(@traffic.paint, old @traffic.paint)

  // A parcel gets a load only in the cell body, and keeps it until it comes to a tip.
  claim every id, journey in old @journeys {
    @journeys[id].is_loaded == outline.region_at(@place_of(id)).leaves_loaded(journey.is_loaded)
  }

  // A tip flashes if a loaded parcel has come to it, and for nothing else.
  claim @tick == old @tick + 1 and @membrane.has_outline_of(outline)
  claim every k, tip in outline.tips {
    is_supplied = any id, journey in old @journeys {
      journey.is_loaded and outline.region_at(@place_of(id)) == :tip(k)
    }

    @membrane.tips[k].last_delivery == if is_supplied { @tick } else { tip.last_delivery }
  }

  @tick += 1
  for id in 0..@journeys.size {
    invariant every done in 0..id { @traffic.transport.has_had_turn(done, was) }
    invariant every later in id..was.parcels.size {
      @traffic.transport.parcels[later] == was.parcels[later]
    }

    invariant every other, journey in old @journeys {
      @journeys[other].is_loaded
        == if other < id {
          outline.region_at(@place_of(other)).leaves_loaded(journey.is_loaded)
        } else {
          journey.is_loaded
        }
    }

    invariant every k, tip in outline.tips {
      is_supplied = any done in 0..id {
        (old @journeys)[done].is_loaded and outline.region_at(@place_of(done)) == :tip(k)
      }

      @membrane.tips[k].last_delivery == if is_supplied { @tick } else { tip.last_delivery }
    }

    @traffic.advance(id, @journeys[id].errand.favored)
    proof same_regions(@membrane, outline, @place_of(id))
    @check_arrival(id)
    if (@tick + id) % patience_ticks == 0 { @check_progress(id) }
  }
}

pub fn Cell.place_of(self, id: Size) -> Vec2 { to_place(@traffic.transport.parcels[id].at) }

fn Cell.check_arrival(edit self, id: Size) {
  spec was_loaded = old @journeys[id].is_loaded
  spec where_it_is = (old @membrane).region_at(old @place_of(id))
  claim @journeys[id].is_loaded == where_it_is.leaves_loaded(was_loaded)

  // A tip flashes if this parcel is there and gives up a load, and for nothing else.
  claim @membrane.has_outline_of(old @membrane)
  claim every k, tip in old @membrane.tips {
    is_supplied = was_loaded and where_it_is == :tip(k)
    @membrane.tips[k].last_delivery == if is_supplied { @tick } else { tip.last_delivery }
  }

  region = @membrane.region_at(@place_of(id))
  if @journeys[id].visit(region) is some(tip) { @membrane.tips[tip].last_delivery = @tick }
}

// A stuck parcel doesn't turn back into a thicker crowd. So those in a heap all come to face out of
// it, and it comes apart once nothing holds it there.
fn Cell.check_progress(edit self, id: Size) {
  claim every other, journey in old @journeys { @journeys[other].is_loaded == journey.is_loaded }
  spec errand = old @journeys[id].errand
  claim (@journeys[id].errand != errand)
    == (@journeys[id].is_stuck
      and not steering.is_leaving_crowd(@traffic.transport, id, errand.favored))

  at = @place_of(id)
  is_stuck = (at - @checkpoints[id]).length() < least_progress
  @journeys[id].is_stuck = is_stuck
  favored = @journeys[id].errand.favored
  if is_stuck and not steering.is_leaving_crowd(@traffic.transport, id, favored) {
    @journeys[id].turn_back()
  }

  @checkpoints[id] = at
}

// ## What a person can do to it

pub type Brush = cut | loosen(Team) | wash

// A cut of this radius leaves a gap that's a little wider than a parcel's reach.
pub const blocking_cut_radius: F32 = 0.6

// A stroke is a row of dabs, and is usually 1.4% narrower where they meet. A cut that's within 2%
// of the blocking radius can't spare that, so its dabs are close enough to lose less than a
// nanometer.
fn Brush.dab_spacing(self, radius: F32) -> F32 {
  is_fine_cut = self == :cut and radius < blocking_cut_radius * 1.02
  if is_fine_cut { 0.04 } else { radius / 3 }
}

pub fn Cell.brush(edit self, brush: Brush, from: Vec2, to: Vec2, radius: F32) {
  for at in places.evenly_spaced([from, to], brush.dab_spacing(radius)) + [to] {
    dab = Disc { at, radius }
    match brush {
      :cut => @traffic.cut(dab)
      :loosen(team) => @traffic.paint.paint(dab, team)
      :wash => @traffic.paint.wash(dab)
    }
  }
}

pub fn Cell.drug(edit self, team: Team) {
  claim @has_had_dose(team, old self)

  @traffic.drug(team, motors_per_dose)
}

pub fn Cell.clear_drug(edit self) {
  claim not @is_drugged() and @differs_only_in_drug(old self)

  @traffic.clear_drug()
}

pub fn Cell.is_drugged(self) -> Bool {
  claim result == (@traffic.transport.drugged.kinesin + @traffic.transport.drugged.dynein > 0)

  @traffic.transport.drugged != transport.no_motors
}

// It has 100 more of this team drugged, or all that its pool had, and is otherwise as it was.
pub spec fn Cell.has_had_dose(self, team: Team, before: Cell) -> Bool {
  was = before.traffic.transport
  @differs_only_in_drug(before) and every other: Team {
    @traffic.transport.drugged.of(other)
      == was.drugged.of(other) + if other == team { min(100, was.pool.of(team)) } else { 0 }
  }
}

// Every parcel, grip, fiber and patch is as it was, and so is the cell's luck.
pub spec fn Cell.differs_only_in_drug(self, before: Cell) -> Bool {
  identical(self, Cell { ..before, traffic: @traffic })
    and @traffic.differs_only_in_drug(before.traffic)
}

// Clearing the drug before the next tick leaves no trace of it, however little was in the pool.
pub proof fn clearing_undoes_doses(neuron: Cell, first: Team, second: Team) {
  require not neuron.is_drugged()
  claim identical(dosed_and_cleared(neuron, first, second), neuron)
}

spec fn dosed_and_cleared(neuron: Cell, first: Team, second: Team) -> Cell {
  var later = neuron
  later.drug(first)
  later.drug(second)
  later.clear_drug()
  later
}

// The first call of a stroke says where it begins.
pub fn Cell.lay_toward(edit self, goal: Vec2) {
  if edit @pen is some(held) {
    held.drag(goal, edit @membrane, edit @traffic)
  } else {
    @pen = Pen(goal, @membrane)
  }
}

// Whether a stroke of Lay is under way, even if it's adding no sites just now.
pub fn Cell.has_pen_down(self) -> Bool { @pen is not none }

pub fn Cell.stop_laying(edit self) {
  claim identical(@discs_before_stroke(), @membrane.discs[..])

  if edit @pen is some(held) { held.lift(edit @membrane, edit @traffic) }
  @pen = none
}
