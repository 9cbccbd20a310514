import ./forces { Skin }
import ./grooves
import ./mood as moods
import ./reading
import ./scenes { Scene }
import ./stage { point }

test "a brow that creeps any way, at a third of a millimeter a second, hasn't settled" (way: u8) {
  velocity = point(F64(way).cos(), F64(way).sin())
  var watch = Watch(grooves.seats)
  for second in 0..30 {
    drops = grooves.left_brow.map(seat => seat + velocity * F64(second))
    watch.observe(drops + grooves.seats[drops.size..], 1.0)
    expect not watch.has_settled()
  }
}

test "liquid that only trembles and trades seats settles in 20 seconds, and again after a touch" {
  var watch = Watch(grooves.seats)
  for _ in 0..2 {
    for second in 0..20 {
      expect not watch.has_settled()
      watch.observe(grooves.seats.reversed().map(seat => seat + F64(second % 2)), 1.0)
    }

    expect watch.has_settled()
    watch.restart()
  }
}

fn flow_for_a_second(edit scene: Scene) {
  for _ in 0..180 { scene.step() }
}

// Each of these magnets goes on drawing drips from a pool for more than ten seconds.
const slow_pulls: List<(Point, Int, Skin)> = [
  (point(190, 350), 20, :sticky),
  (point(170, 200), 25, :sticky),
  (point(310, 480), 30, :slick),
  (point(150, 280), 15, :slick),
  (point(130, 500), 20, :slick),
]

test "liquid that drips does settle, and waking it then doesn't change the face" {
  set_time_limit(120s)
  (spot, gap, skin) = slow_pulls[each(0..slow_pulls.size)]
  var scene = Scene { skin }, watch = Watch(grooves.seats)
  scene.magnets.move(:red, spot)
  scene.magnets.set_gap(:red, gap)
  for _ in 0..60 {
    if watch.has_settled() { break }
    flow_for_a_second(edit scene)
    watch.observe(scene.liquid.drops, 1.0)
  }

  expect watch.has_settled()
  at_rest = reading.of(scene.liquid.drops)
  for _ in 0..10 { flow_for_a_second(edit scene) }

  woken = reading.of(scene.liquid.drops)
  expect woken.tally == at_rest.tally and moods.of(woken) == moods.of(at_rest)
}
