test "a magnet can't be dragged out of reach" (color: Color, x: i16, y: i16) {
  var magnets = Magnets()
  magnets.move(color, point(F64(x), F64(y)))
  expect stage.holds(magnets.horseshoe(color)) and stage.holds(magnets.get(color).spot)
}

test "a magnet that's sent to no number stays on the stage" {
  var magnets = Magnets()
  magnets.move(:red, point(F64.nan(), 300.0))
  expect magnets.get(:red).spot == point(96.0, 300.0)
}

test "a magnet comes down when it's taken from its corner, and only then" {
  var magnets = Magnets()
  magnets.lead(:blue, point(500.0, 300.0))
  expect magnets.get(:blue) == Magnet { spot: point(500.0, 300.0), gap: 20 }

  magnets.lift_or_lower(:blue)
  magnets.lead(:blue, point(400.0, 300.0))
  expect magnets.get(:blue) == Magnet { spot: point(400.0, 300.0), gap: 100 }
  expect magnets.get(:red) == parked(:red)
}

test "the gap stops at both ends" {
  var magnets = Magnets()
  magnets.set_gap(:red, -3)
  magnets.set_gap(:green, 101)
  expect magnets.get(:red).gap == 10 and magnets.get(:green).gap == 100
}
