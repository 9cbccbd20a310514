fn flow(edit liquid: Liquid, magnets: Magnets, skin: Skin, seconds: Int) {
  for _ in 0..seconds * 180 { liquid.step(magnets, skin) }
}

fn farthest_from_its_seat(liquid: Liquid) -> F64 {
  List.filled_by(drop_count, i => (liquid.drops[i] - seats[i]).length()).max() else 0.0
}

fn drops_near(liquid: Liquid, at: Point) -> Int {
  liquid.drops.count(drop => (drop - at).length() < 70.0)
}

const beside_the_head = point(110.0, 160.0)

// Gathers the left brow under a magnet, and carries it off the head in two seconds.
fn with_brow_carried_off(skin: Skin) -> Liquid {
  var liquid = Liquid(), magnets = Magnets()
  for step in 0..540 {
    magnets.lead(:red, point(290.0, 300.0).mix(beside_the_head, stage.ease(90, 450, F64(step))))
    liquid.step(magnets, skin)
  }

  liquid
}

test "left alone, the liquid keeps the shape of its grooves and comes to rest" {
  var liquid = Liquid()
  flow(edit liquid, Magnets(), :slick, 3)
  expect farthest_from_its_seat(liquid) < 15.0
  expect liquid.velocities.all(velocity => velocity.length() < 10.0)
}

test "a near magnet pulls a brow clean off, and it creeps home when it's let go" {
  var liquid = with_brow_carried_off(:slick)
  expect drops_near(liquid, beside_the_head) == 180
  flow(edit liquid, Magnets(), :slick, 5)
  expect farthest_from_its_seat(liquid) < 20.0
}

test "on sticky skin a brow stays where it's let go" {
  var liquid = with_brow_carried_off(:sticky)
  flow(edit liquid, Magnets(), :sticky, 3)
  expect drops_near(liquid, beside_the_head) >= 180
}

test "drops that start at one point spread out" {
  var liquid = Liquid.at(List.filled(drop_count, point(0.0, 0.0))) else panic("that's 600")
  flow(edit liquid, Magnets(), :sticky, 1)
  expect neighbors.touching(liquid.drops).size < 20 * drop_count
}
