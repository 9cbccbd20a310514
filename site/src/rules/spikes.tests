import ./grooves

const center = point(400.0, 400.0)

// A square puddle, 300 units wide.
const puddle = List.filled_by(3600, i => center + point(F64(i % 60 - 30), F64(i / 60 - 30)) * 5.0)

fn over_the_center(colors: [Color], gap: Int) -> Magnets {
  var magnets = Magnets()
  for color in colors {
    magnets.move(color, center)
    magnets.set_gap(color, gap)
  }

  magnets
}

// The parked magnets give 1.6 mT here. The red one adds 13.1 at 66 mm, and 13.7 at 64 mm.
test "the first spike rises as the field passes the threshold" {
  expect raised_by(over_the_center([:red], 66), puddle).is_empty()
  expect raised_by(over_the_center([:red], 64), puddle).first()?.base == center
}

// At 50 mm the red magnet gives 13.7 mT at 60 units out, and 11.6 at 75. The others add about 1.7.
test "spikes stand in full rings, as far out as the field is enough" {
  spikes = raised_by(over_the_center([:red], 50), puddle)
  in_ring = List.filled_by(6, ring => {
    spikes.count(spike => (spike.base - center).length().is_near(15.0 * F64(ring), 0.01))
  })

  expect in_ring == [1, 6, 12, 18, 24, 0] and spikes.size == 61
}

// At its nearest, one magnet gives 14.3 mT at 105 units out. All four would reach past the rings.
test "the rings go out as far as one magnet can raise spikes, and then on to 165 units" {
  for (colors, reach) in [(Color.all[..1], 105.0), (Color.all[..], 165.0)] {
    distances =
      raised_by(over_the_center(colors, 10), puddle).map(it => (it.base - center).length())
    expect (distances.max() else 0.0).is_near(reach, 0.01)
  }
}

test "a nearer magnet raises more spikes, and taller ones" {
  far = raised_by(over_the_center([:red], 50), puddle)
  near = raised_by(over_the_center([:red], 15), puddle)
  expect near.size > far.size and near[0].height > far[0].height
  expect near.all(spike => 0.0 < spike.height < 1.0)
}

test "two magnets raise what neither can alone, and don't double the rows" {
  expect raised_by(over_the_center([:red], 80), puddle).is_empty()
  spikes = raised_by(over_the_center([:red, :blue], 80), puddle)
  expect spikes.count(spike => spike.base == center) == 1
}

test "dry skin has no spikes" {
  expect raised_by(over_the_center([:red], 10), []).is_empty()
  expect raised_by(over_the_center([:red], 10), [center]).map(spike => spike.base) == [center]
}

test "each magnet raises its own spikes, and leaves distant liquid flat" {
  color = Color.all[each(0..4)]
  far = point(400.0, 600.0)
  expect raised_by(over_the_center([color], 10), [far, center]).map(it => it.base) == [center]
}

test "every spike has a height and a lean that can be drawn" (moves: [(u8, u8, u8); 4]) {
  var magnets = Magnets()
  for index, (x, y, gap) in moves {
    magnets.move(Color.all[index], point(F64(x), F64(y)) * 2.0 + 200.0)
    magnets.set_gap(Color.all[index], gap)
  }

  for spike in raised_by(magnets, grooves.seats) {
    expect 0.0 < spike.height < 1.0 and spike.lean.length() < 64.0
  }
}
