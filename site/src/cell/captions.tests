// A caption has to be true of its experiment's second minute. Each check is filed under the
// caption's own words, so a caption that's added or reworded fails until it has one.
import ./experiments { Experiment, what_to_watch }
import ./watching { from_menu, run, watch }

// A healthy cell has at least 100 crossings each way in a minute, and its far tips flash as often.
const few = 25

test "every caption is true of what a student sees in the second minute" {
  set_time_limit(5m)
  experiment = each(Experiment.all)
  var neuron = from_menu(each(1..=5), experiment).neuron
  run(edit neuron, 60)
  began = neuron.tick
  seen = watch(edit neuron, 60)
  match what_to_watch(experiment) {
    "Every parcel is pulled both ways, yet cargo still reaches every tip." => {
      for tip in neuron.membrane.tips { expect tip.last_delivery > began }
      for x in 82..114 { expect not seen.has_heap(x, x + 1) }
    }
    "Parcels pile up on both sides, and the far tips fade as the last loads run out. Can you lay a bridge?" => {
      // The near heap is the smaller, and stands in the last micrometer before the cut.
      expect seen.has_heap(96, 97) and seen.has_heap(99, 101)
      expect seen.axon_flashes < few / 2
    }
    "Tau loosens kinesin, so parcels pile up before the patch and few get out. The far axon nearly empties." => {
      expect seen.has_heap(87, 92) and seen.crossings_out < few
      expect seen.density(104, 114) < 0.5 and seen.density(114, 190) < 0.5
    }
    "Parcels heading home pile up at the far edge of the patch, until few get through either way." => {
      expect seen.has_heap(102, 108) and not seen.has_heap(88, 94)
      expect seen.crossings_out < few and seen.crossings_home < few
    }
    "Kinesin piles parcels up where plus ends meet, and dynein where minus ends meet. Few get through." => {
      expect seen.has_heap(88, 91) and seen.has_heap(105, 108) and seen.density(94, 102) < 3.0
      expect seen.crossings_out < few and seen.crossings_home < few
    }
    else => panic("this caption has no check")
  }
}
