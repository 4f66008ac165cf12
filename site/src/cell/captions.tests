// A caption has to be true of its experiment's second minute. Each check is filed under the
// caption's own words, so that they can't change without it being looked at again.
import ./experiments { what_to_watch }
import ./watching { from_menu, second_minute }

test "the caption for slipping dynein is true" {
  set_time_limit(5m)
  seen = second_minute(from_menu(each(1..=5), :weak_dynein))
  expect what_to_watch(:weak_dynein) == "Parcels get out but not home, and the axon slowly fills."
  expect seen.outward > 0 and seen.homeward == 0
}
