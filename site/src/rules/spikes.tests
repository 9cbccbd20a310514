const center = point(400.0, 400.0)

// A square puddle, 300 units wide.
const puddle = List.filled_by(3600, i => center + point(F64(i % 60 - 30), F64(i / 60 - 30)) * 5.0)

fn over_the_center(colors: [Color], gap: Int) -> Magnets {
  var magnets = Magnets()
  for color in colors {
    magnets.move(color, center)
    magnets.set_gap(color, gap)
  }

  magnets
}

// The parked magnets give 1.6 mT here. The red one adds 13.1 at 66 mm, and 13.7 at 64 mm.
test "the first spike rises as the field passes the threshold" {
  expect raised_by(over_the_center([:red], 66), puddle).is_empty()
  expect raised_by(over_the_center([:red], 64), puddle).first()?.base == center
}

test "a nearer magnet raises more spikes, and taller ones" {
  far = raised_by(over_the_center([:red], 50), puddle)
  near = raised_by(over_the_center([:red], 15), puddle)
  expect near.size > far.size and near[0].height > far[0].height
  expect near.all(spike => 0.0 < spike.height < 1.0)
}

test "two magnets raise what neither can alone, and don't double the rows" {
  expect raised_by(over_the_center([:red], 80), puddle).is_empty()
  spikes = raised_by(over_the_center([:red, :blue], 80), puddle)
  expect spikes.count(spike => spike.base == center) == 1
}

test "dry skin has no spikes" {
  expect raised_by(over_the_center([:red], 10), []).is_empty()
  expect raised_by(over_the_center([:red], 10), [center]).map(spike => spike.base) == [center]
}
