import shading { vec2 }

test "a patch affects one team where it's painted, until it's washed off" {
  var paint = Patches()
  dab = Disc { at: vec2(30, 20), radius: 3 }
  paint.paint(dab, :dynein)
  expect paint.at(vec2(30, 20)) == ByTeam { kinesin: 0, dynein: 1 }
  expect paint.at(vec2(35, 20)).dynein == 0 and paint.at(vec2(20, 30)).dynein == 0

  paint.wash(dab)
  expect paint.levels == Patches().levels
}

test "paint that misses the slide leaves no mark" {
  var paint = Patches()
  paint.paint(Disc { at: vec2(each(-50, 900), each(-50, 50)), radius: 3 }, :kinesin)
  expect paint.levels == Patches().levels
}
