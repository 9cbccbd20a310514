import ./stage { point }

const center = point(400.0, 400.0)

test "it takes just over 15 millitesla to beat surface tension and gravity" {
  expect lifting_pressure(15.0) < flattening_pressure < lifting_pressure(15.1)
}

test "twice as far from the pole, the field is an eighth" {
  near = of_magnet(Magnet { spot: center, gap: 10 }, center)
  far = of_magnet(Magnet { spot: center, gap: 90 }, center)
  expect near.is_near(64.45, 0.01) and far.is_near(near / 8.0, 1e-9)
}

test "the pull is the slope of the field" (x: u8, y: u8) {
  var magnets = Magnets()
  magnets.lead(:red, center)
  at = point(F64(x), F64(y)) * 3.0
  for way in [point(0.01, 0.0), point(0.0, 0.01)] {
    rise = strength(magnets, at + way) - strength(magnets, at - way)
    expect (gradient(magnets, at).dot(way) * 2.0 - rise).abs() < 1e-8
  }
}
