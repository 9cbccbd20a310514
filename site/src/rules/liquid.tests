import ./magnets { Color }

fn flow(edit liquid: Liquid, magnets: Magnets, skin: Skin, seconds: Int) {
  for _ in 0..seconds * 180 { liquid.step(magnets, skin) }
}

fn farthest_from_its_seat(liquid: Liquid) -> F64 {
  List.filled_by(drop_count, i => (liquid.drops[i] - seats[i]).length()).max() else 0.0
}

fn drops_near(liquid: Liquid, at: Point) -> Int {
  liquid.drops.count(drop => (drop - at).length() < 70.0)
}

const beside_the_head = point(110.0, 160.0)

// Gathers the left brow under a magnet, and carries it off the head in two seconds.
fn with_brow_carried_off(skin: Skin) -> Liquid {
  var liquid = Liquid(), magnets = Magnets()
  for step in 0..540 {
    magnets.lead(:red, point(290.0, 300.0).mix(beside_the_head, stage.ease(90, 450, F64(step))))
    liquid.step(magnets, skin)
  }

  liquid
}

test "left alone, the liquid keeps the shape of its grooves and comes to rest" {
  var liquid = Liquid()
  flow(edit liquid, Magnets(), :slick, 3)
  expect farthest_from_its_seat(liquid) < 15.0
  expect liquid.velocities.all(velocity => velocity.length() < 10.0)
}

test "a near magnet pulls a brow clean off, and it creeps home when it's let go" {
  var liquid = with_brow_carried_off(:slick)
  expect drops_near(liquid, beside_the_head) == 180
  flow(edit liquid, Magnets(), :slick, 5)
  expect farthest_from_its_seat(liquid) < 20.0
}

test "on sticky skin a brow stays where it's let go" {
  var liquid = with_brow_carried_off(:sticky)
  flow(edit liquid, Magnets(), :sticky, 3)
  expect drops_near(liquid, beside_the_head) >= 180
}

test "drops that start at one point spread out" {
  var liquid = Liquid.at(List.filled(drop_count, point(0.0, 0.0))) else panic("that's 600")
  flow(edit liquid, Magnets(), :sticky, 1)
  expect neighbors.touching(liquid.drops).size < 20 * drop_count
}

// Drops trade places in the list, so this compares them by rank along each axis.
fn longest_jump(before: [Point], after: [Point]) -> F64 {
  var longest = 0.0
  for axis in 0..2 {
    ranked = after.map(drop => drop.component(axis)).sorted()
    for rank, from in before.map(drop => drop.component(axis)).sorted() {
      longest = max(longest, (ranked[rank] - from).abs())
    }
  }

  longest
}

// A drop that vanished and turned up elsewhere would keep the count at 600.
test "no drop jumps, even under all four magnets" (x: u8, y: u8, skin: Skin) {
  var liquid = Liquid(), magnets = Magnets()
  for color in Color.all {
    magnets.move(color, point(F64(x), F64(y)) * 1.5 + 200.0)
    magnets.set_gap(color, 10)
  }

  for _ in 0..20 {
    before = copy liquid.drops
    liquid.step(magnets, skin)
    expect longest_jump(before, liquid.drops) < 5.001
  }
}

// A trick waits for the liquid to get home, so any that was slower would keep the player waiting.
test "liquid creeps home from any corner within ten seconds" {
  corner = point(each(12.0, 644.0), each(12.0, 650.0))
  spill = List.filled_by(drop_count, i => corner + point(F64(i % 25), F64(i / 25)) * 6.0)
  var liquid = Liquid.at(spill) else panic("that's 600")
  flow(edit liquid, Magnets(), :slick, 10)
  expect farthest_from_its_seat(liquid) < 20.0
}
