fn opacity_at(patch: Patch, x: Int, y: Int) -> u8 {
  patch.pixels[4 * ((y - patch.top) * patch.width + x - patch.left) + 3]
}

test "even a lone drop shows, where it is and nowhere else" {
  patch = shade([point(100.0, 300.0)], [], 2.0)
  expect opacity_at(patch, 200, 600) == 255
  expect opacity_at(patch, 216, 600) == 0 and opacity_at(patch, 200, 584) == 0
}

test "a spike reaches out the way that it leans, as far as its height allows" {
  base = point(100.0, 300.0)
  patch = shade([base], [Spike { base, height: 0.5, lean: point(60.0, 0.0) }], 1.0)
  expect opacity_at(patch, 120, 300) == 255
  expect opacity_at(patch, 132, 300) == 0 and opacity_at(patch, 80, 300) == 0
  expect opacity_at(patch, 120, 306) == 0
}

test "liquid can be shaded anywhere, at any size" (places: [(u8, u8); 3], size: u8) {
  drops = places.map(((x, y)) => stage.confined(point(F64(x), F64(y)) * 3.2))
  patch = shade(drops, [], 0.1 + F64(size) / 128.0)
  expect patch.pixels.size == 4 * patch.width * patch.height
}
