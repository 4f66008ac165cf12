// Counts a cell's passes and loads, by looking at it after every tick. It only reads the cell.
import ../cell/cell { Cell }
import ../cell/dashed_box
import ../cell/places { nanometers }
import ./measures { Figures }

// The dashed box's ends and its middle, in nanometers.
const near_end = nanometers(dashed_box.near_end)
const middle = nanometers(dashed_box.middle)
const far_end = nanometers(dashed_box.far_end)

// `is_far` and `is_loaded` say how each parcel was at `tick`. `counted` is since the last reading,
// which had `far_before` far parcels.
pub type Meter {
  pub readonly tick: Int,
  pub readonly is_far: List<Bool>,
  pub readonly is_loaded: List<Bool>,
  pub readonly counted: Figures,
  pub readonly far_before: Int,
}
  claim @is_far.size == @is_loaded.size
  claim @counted.far == @is_far.count(is_far => is_far)
  // The far parcels always change by passes out less passes home.
  claim @counted.far == @far_before + @counted.out - @counted.home

// Whether it has seen the cell's latest tick, and knows of every load.
pub spec fn Meter.is_abreast_of(self, neuron: Cell) -> Bool {
  @tick == neuron.tick
    and @is_loaded.size == neuron.journeys.size
    and every id, journey in neuron.journeys { @is_loaded[id] == journey.is_loaded }
}

pub fn Meter.new(neuron: Cell) -> Meter {
  claim result.is_abreast_of(neuron) and result.counted == Figures { far: result.far_before }
  claim every id, is_far in result.is_far { is_far == (x_of(neuron, id) >= 98_000) }

  is_far = neuron.traffic.transport.parcels.map(parcel => parcel.at.x >= middle)
  far = is_far.count(it => it)
  Meter {
    tick: neuron.tick,
    is_far,
    is_loaded: neuron.journeys.map(journey => journey.is_loaded),
    counted: Figures { far },
    far_before: far,
  }
}

pub fn Meter.watch(edit self, neuron: Cell) {
  // No tick is missed, and none is seen twice.
  proved require neuron.tick == @tick + 1 and neuron.journeys.size == @is_loaded.size
  claim @is_abreast_of(neuron) and @far_before == old @far_before

  // Each parcel that passes is counted once, and changes sides.
  spec ids = range_list(0, neuron.journeys.size)
  claim @counted.out == old @counted.out + ids.count(id => (old self).passes_out(neuron, id))
  claim @counted.home == old @counted.home + ids.count(id => (old self).passes_home(neuron, id))
  claim every id, was_far in old @is_far {
    (@is_far[id] != was_far)
      == ((old self).passes_out(neuron, id) or (old self).passes_home(neuron, id))
  }

  // Each load that's given up is counted once, and as the axon's just if it's at an axon tip.
  claim @counted.axon_loads + @counted.other_loads
    == old @counted.axon_loads
      + old @counted.other_loads
      + ids.count(id => (old self).gives_up_load(neuron, id))
  claim @counted.axon_loads
    == old @counted.axon_loads
      + ids.count(id => (old self).gives_up_load(neuron, id) and is_at_axon_tip(neuron, id))

  @tick = neuron.tick
  for id, journey in neuron.journeys {
    x = neuron.traffic.transport.parcels[id].at.x
    if not @is_far[id] and x > far_end {
      @is_far[id] = true
      @counted.out += 1
      @counted.far += 1
    } else if @is_far[id] and x < near_end {
      @is_far[id] = false
      @counted.home += 1
      @counted.far -= 1
    }

    if @is_loaded[id] and not journey.is_loaded {
      :tip(k) = neuron.membrane.region_at(neuron.place_of(id))
        else panic("a load was given up away from any tip")
      if neuron.membrane.tips[k].is_axon {
        @counted.axon_loads += 1
      } else {
        @counted.other_loads += 1
      }
    }

    @is_loaded[id] = journey.is_loaded
  }
}

// Gives what's been counted, and starts again from nothing.
pub fn Meter.take_figures(edit self) -> Figures {
  claim result == old @counted
  claim @counted == Figures { far: result.far } and @far_before == result.far
  claim @tick == old @tick and @is_far == old @is_far and @is_loaded == old @is_loaded

  @far_before = @counted.far
  replace(edit @counted, Figures { far: @far_before })
}

// ## What counts, for a cell that's a tick ahead of the meter

spec fn x_of(neuron: Cell, id: Int) -> Int { neuron.traffic.transport.parcels[id].at.x }

spec fn Meter.passes_out(self, neuron: Cell, id: Int) -> Bool {
  not @is_far[id] and x_of(neuron, id) > 114_000
}

spec fn Meter.passes_home(self, neuron: Cell, id: Int) -> Bool {
  @is_far[id] and x_of(neuron, id) < 82_000
}

spec fn Meter.gives_up_load(self, neuron: Cell, id: Int) -> Bool {
  @is_loaded[id] and not neuron.journeys[id].is_loaded
}

spec fn is_at_axon_tip(neuron: Cell, id: Int) -> Bool {
  neuron.membrane.region_at(neuron.place_of(id)) is :tip(k) and neuron.membrane.tips[k].is_axon
}
