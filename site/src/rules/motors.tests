// Two full crews, with this many of each gripping.
pub fn gripping(kinesin: Seats, dynein: Seats) -> ByTeam<Crew> {
  ByTeam {
    kinesin: Crew { carried: 5, gripping: kinesin },
    dynein: Crew { carried: 5, gripping: dynein },
  }
}

test "the stronger team is settled by force, and not by numbers" {
  expect stronger(gripping(1, 1)) == :kinesin
  expect stronger(gripping(2, 3)) == :dynein
  expect stronger(gripping(4, 5)) is none
  expect stronger(gripping(0, 0)) is none
}
