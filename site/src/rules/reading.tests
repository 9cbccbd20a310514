const level = Feature { lift: 0, slant: 0 }

// The resting face, with the drops of one zone moved.
fn with_moved(zone: Zone, move: fn(Point) -> Point) -> Reading {
  of(grooves.seats.map(seat => if head.zone_of(seat) == zone { move(seat) } else { seat }))
}

fn turned_clockwise(at: Point, pivot: Point, degrees: F64) -> Point {
  pivot + (at - pivot).rotate(point(degrees.to_radians().cos(), degrees.to_radians().sin()))
}

test "liquid in its grooves reads as level" {
  found = of(grooves.seats)
  expect found.left_brow == level and found.right_brow == level
  expect found.left_mustache == level and found.right_mustache == level
  expect found.tally == Tally { left_brow: 180, right_brow: 180, mustache: 240, astray: 0 }
  expect found.pool_count == 3 and not found.brows_meet
}

test "a brow that rises 60 units has a lift of 20 mm, and the other has none" {
  found = with_moved(:right_forehead, at => at - point(0.0, 60.0))
  expect found.right_brow == Feature { lift: 20, slant: 0 } and found.left_brow == level
}

test "turning clockwise lowers the left brow's inner end, and raises the right one's" {
  left = with_moved(:left_forehead, at => turned_clockwise(at, point(295.0, 297.0), 20.0))
  right = with_moved(:right_forehead, at => turned_clockwise(at, point(505.0, 297.0), 20.0))

  // The line that fits a thick brow is a little flatter than the brow.
  expect left.left_brow == Feature { lift: 0, slant: -18 }
  expect right.right_brow == Feature { lift: 0, slant: 18 }
}

test "a brow that's off the head is astray" {
  found = with_moved(:left_forehead, at => at - point(180.0, 220.0))
  expect found.left_brow is none
  expect found.runaways is [middle] and (middle - point(115.0, 77.0)).length() < 10.0
  expect found.tally == Tally { left_brow: 0, right_brow: 180, mustache: 240, astray: 180 }
}

test "brows meet when they're one pool" {
  expect with_moved(:left_forehead, at => at + point(64.0, 0.0)).brows_meet
  expect not with_moved(:left_forehead, at => at + point(40.0, 0.0)).brows_meet
}

test "a speck on the forehead doesn't tilt the brow" {
  found = of(grooves.seats + List.filled(5, point(390.0, 110.0)))
  expect found.left_brow == level and found.tally.astray == 5
}
