fn gripping(kinesin: motors.Seats, dynein: motors.Seats) -> ByTeam<Crew> {
  ByTeam {
    kinesin: Crew { carried: 5, gripping: kinesin },
    dynein: Crew { carried: 5, gripping: dynein },
  }
}

test "motors let go sooner under strain, from the other team or from an obstacle" {
  rates = [0, 1, 3].map(dynein => let_go_rate(gripping(3, dynein), :kinesin, is_blocked: false))
  expect 0.0 < rates[0] < rates[1] < rates[2]
  expect let_go_rate(gripping(3, 0), :kinesin, is_blocked: true) > rates[2]
}

test "a parcel is quickest with no opponent, and stalls in a close contest" {
  expect pace(gripping(0, 1)) == 1.0
  expect pace(gripping(2, 1)) == 0.6
  expect pace(gripping(2, 2)) == 0.0
  expect pace(gripping(0, 0)) == 0.0
}
