test "a parcel that turns back before the cell body brings nothing, until it has been there" {
  var journey = Journey(:outward)
  expect journey.visit(:tip(3)) == 3 and journey.errand == :homeward
  expect journey.visit(:between) is none
  journey.turn_back()
  expect journey.visit(:tip(each(3, 4))) is none and journey.errand == :homeward

  expect journey.visit(:body) is none and journey.errand == :outward
  expect journey.visit(:tip(5)) == 5
}

test "a loaded parcel keeps its load however often a blockage turns it" {
  var journey = Journey(:outward)
  for _ in 0..each(1, 2) {
    journey.turn_back()
    expect journey.visit(:between) is none
  }

  expect journey.visit(:tip(0)) == 0
}

test "a stuck parcel in the cell body is loaded at once, and sent out when it's moving again" {
  var journey = Journey(:homeward)
  journey.is_stuck = true
  expect journey.visit(:body) is none and journey.is_loaded and journey.errand == :homeward
  journey.is_stuck = false
  expect journey.visit(:body) is none and journey.errand == :outward
}
