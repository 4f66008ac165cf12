import ../rules/motors { gripping }

test "motors let go sooner under strain, from the other team or from an obstacle" {
  rates = [0, 1, 3].map(dynein => let_go_rate(gripping(3, dynein), :kinesin, is_blocked: false))
  expect 0.0 < rates[0] < rates[1] < rates[2]
  expect let_go_rate(gripping(3, 0), :kinesin, is_blocked: true) > rates[2]
}

test "a parcel is quickest with no opponent, and stalls in a close contest" {
  expect pace(gripping(0, 1)) == 1.0
  expect pace(gripping(2, 1)) == 0.6
  expect pace(gripping(2, 2)) == 0.0
  expect pace(gripping(0, 0)) == 0.0
}

test "a parcel stalls unless one team leads by more than a fifth" (
  kinesin: motors.Seats,
  dynein: motors.Seats,
) {
  (plusward, minusward) = (kinesin * 5, dynein * 4)
  has_clear_lead = 5 * (plusward - minusward).abs() > max(plusward, minusward)
  expect (pace(gripping(kinesin, dynein)) > 0.0) == has_clear_lead
}

test "only a dangling motor grabs on or leaves, and only a gripping one lets go" {
  (all_on, all_off) = (gripping(5, 5), gripping(0, 0))
  expect grip_rate(all_on.kinesin, 0.0) == 0.0 and grip_rate(all_off.kinesin, 0.0) > 0.0
  expect release_rate(all_on.kinesin) == 0.0 and release_rate(all_off.kinesin) > 0.0
  expect let_go_rate(all_off, each(Team.all), is_blocked: true) == 0.0
}

test "a patch makes a motor slower to grab on, and quicker to let go" {
  (crews, team) = (gripping(2, 2), each(Team.all))
  expect 0.0 < grip_rate(crews.of(team), 1.0) < grip_rate(crews.of(team), 0.0)
  expect let_go_rate(crews, team, false, 1.0) > 10.0 * let_go_rate(crews, team, false, 0.0)
}

test "a parcel recruits more of the team that it favors, and fewer as the pool runs low" {
  crew = Crew { carried: 2 }
  expect 0.0 < recruit_rate(crew, false, 0.5) < recruit_rate(crew, true, 0.5)
  expect 0.0 < recruit_rate(crew, true, 0.1) < recruit_rate(crew, true, 0.5)
  expect recruit_rate(crew, true, 0.0) == 0.0
    and recruit_rate(Crew { carried: 5 }, true, 1.0) == 0.0
}
