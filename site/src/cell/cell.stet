// A whole nerve cell. Its parcels are loaded in the soma, deliver at the tips, and return.
import random
import shading { Vec2 }
import ../rules/motors { Team }
import ./branches { Disc, soma }
import ./journeys { Errand, Journey, Region }
import ./membrane { Membrane }
import ./pen { Pen }
import ./places { to_place }
import ./skeleton
import ./steering
import ./traffic { Traffic }

pub const parcel_count = 420
pub const motors_per_team = 1300

// A parcel that gets nowhere for this long turns back, as cargo does at a real blockage. If it
// waited much longer, newcomers would wall a heap in faster than they left it.
const patience_ticks = 2 * traffic.ticks_per_second

// Each parcel has a journey, and a checkpoint where it was when its progress was last measured.
// There's a `pen` while a fiber is being laid.
pub type Cell {
  pub readonly membrane: Membrane,
  pub readonly traffic: Traffic,
  pub readonly journeys: List<Journey>,
  pub readonly tick: Int = 0,
  checkpoints: List<Vec2>,
  pen: Pen? = none,
}
  // Every parcel has its turn in a tick.
  claim @journeys.size == @traffic.transport.parcels.size

pub fn Cell.new(seed: Int) -> Cell {
  var rng = random.new(seed)
  plan = branches.all()
  outline = Membrane(plan)
  fibers = skeleton.grow(plan, edit rng)
  var moving = Traffic(fibers, parcel_count, motors_per_team, rng)
  begun = List.filled_by(moving.transport.parcels.size, id => Journey(Errand.all[id % 2]))
  for id, journey in begun { moving.equip(id, journey.errand.favored) }
  checkpoints = List.filled(begun.size, Vec2.zero())
  Cell { journeys: begun, checkpoints, membrane: outline, traffic: moving }
}

pub fn Cell.step(edit self) {
  spec was = old @traffic.transport
  claim @traffic.transport.has_moved_lawfully(was)

  // However a tick goes, no parcel's motors cross more than 1 µm in it.
  claim every id, parcel in was.parcels {
    parcel.foothold.is_within(1000, @traffic.transport.parcels[id].foothold)
  }

  // Cuts don't heal, and patches don't fade.
  claim identical(@traffic.transport.tracks, was.tracks)
    and identical(@traffic.paint, old @traffic.paint)

  @tick += 1
  for id in 0..@journeys.size {
    invariant @traffic.transport.parcels.size == was.parcels.size
    invariant identical(@traffic.transport.tracks, was.tracks)
    invariant every done in 0..id { @traffic.transport.has_had_turn(done, was) }
    invariant every later in id..was.parcels.size {
      @traffic.transport.parcels[later] == was.parcels[later]
    }

    @traffic.advance(id, @journeys[id].errand.favored)
    @check_arrival(id)
    if (@tick + id) % patience_ticks == 0 { @check_progress(id) }
  }
}

pub fn Cell.place_of(self, id: Size) -> Vec2 { to_place(@traffic.transport.parcels[id].at) }

// A tip that's grown beside the soma may overlap it, and the overlap counts as the cell body.
fn Cell.region_of(self, id: Size) -> Region {
  at = @place_of(id)
  if soma.depth(at) > 0 { return :body }
  :tip(@membrane.tips.find_where(tip => tip.disc.depth(at) > 0) else return :between)
}

fn Cell.check_arrival(edit self, id: Size) {
  spec was_loaded = old @journeys[id].is_loaded

  // A tip flashes only for a parcel that's there and gives up a load.
  claim every k in 0..@membrane.tips.size {
    @membrane.tips[k].last_delivery == (old @membrane.tips)[k].last_delivery
      or (old @region_of(id) == :tip(k) and was_loaded and not @journeys[id].is_loaded)
  }

  region = @region_of(id)
  if @journeys[id].visit(region) is some(tip) { @membrane.tips[tip].last_delivery = @tick }
}

// A stuck parcel doesn't turn back into a thicker crowd. So those in a heap all come to face out of
// it, and it comes apart once nothing holds it there.
fn Cell.check_progress(edit self, id: Size) {
  at = @place_of(id)
  is_stuck = (at - @checkpoints[id]).length() < 0.8
  @journeys[id].is_stuck = is_stuck
  favored = @journeys[id].errand.favored
  if is_stuck and not steering.is_leaving_crowd(@traffic.transport, id, favored) {
    @journeys[id].turn_back()
  }

  @checkpoints[id] = at
}

// ## What a person can do to it

pub type Brush = cut | loosen(Team) | wash

pub fn Cell.brush(edit self, brush: Brush, from: Vec2, to: Vec2, radius: F32) {
  for at in places.evenly_spaced([from, to], radius / 3) + [to] {
    dab = Disc { at, radius }
    match brush {
      :cut => @traffic.cut(dab)
      :loosen(team) => @traffic.paint.paint(dab, team)
      :wash => @traffic.paint.wash(dab)
    }
  }
}

// The first call of a stroke says where it begins.
pub fn Cell.lay_toward(edit self, goal: Vec2) {
  if edit @pen is some(held) {
    held.drag(goal, edit @membrane, edit @traffic)
  } else {
    @pen = Pen(goal, @membrane)
  }
}

pub fn Cell.stop_laying(edit self) {
  if @pen.take() is some(held) { held.lift(edit @membrane, edit @traffic) }
}
