const level = Feature { lift: 0, slant: 0 }

// The resting face, with the drops of one zone moved.
fn with_moved(zone: Zone, move: fn(Point) -> Point) -> Reading {
  of(grooves.seats.map(seat => if head.zone_of(seat) == zone { move(seat) } else { seat }))
}

fn turned_clockwise(at: Point, pivot: Point, degrees: F64) -> Point {
  pivot + (at - pivot).rotate(point(degrees.to_radians().cos(), degrees.to_radians().sin()))
}

test "liquid in its grooves reads as level" {
  found = of(grooves.seats)
  expect found.left_brow == level and found.right_brow == level
  expect found.left_mustache == level and found.right_mustache == level
  expect found.tally == Tally { left_brow: 180, right_brow: 180, mustache: 240, astray: 0 }
  expect found.pool_count == 3 and not found.brows_meet
}

test "a brow that rises 60 units has a lift of 20 mm, and the other has none" {
  found = with_moved(:right_forehead, at => at - point(0.0, 60.0))
  expect found.right_brow == Feature { lift: 20, slant: 0 } and found.left_brow == level
}

test "turning clockwise lowers the left brow's inner end, and raises the right one's" {
  left = with_moved(:left_forehead, at => turned_clockwise(at, point(295.0, 297.0), 20.0))
  right = with_moved(:right_forehead, at => turned_clockwise(at, point(505.0, 297.0), 20.0))

  // The line that fits a thick brow is a little flatter than the brow.
  expect left.left_brow == Feature { lift: 0, slant: -18 }
  expect right.right_brow == Feature { lift: 0, slant: 18 }
}

test "a brow that's off the head is astray" {
  found = with_moved(:left_forehead, at => at - point(180.0, 220.0))
  expect found.left_brow is none
  expect found.runaways is [middle] and (middle - point(115.0, 77.0)).length() < 10.0
  expect found.tally == Tally { left_brow: 0, right_brow: 180, mustache: 240, astray: 180 }
}

test "brows meet when they're one pool" {
  expect with_moved(:left_forehead, at => at + point(64.0, 0.0)).brows_meet
  expect not with_moved(:left_forehead, at => at + point(40.0, 0.0)).brows_meet
}

test "a speck on the forehead doesn't tilt the brow" {
  found = of(grooves.seats + List.filled(5, point(390.0, 110.0)))
  expect found.left_brow == level and found.tally.astray == 5
}

test "each half of the mustache is measured from its own drops" {
  left = with_moved(:left_lip, at => turned_clockwise(at, point(398.0, 540.0), 12.0))
  expect left.left_mustache == Feature { lift: 4, slant: -10 } and left.right_mustache == level

  right = with_moved(:right_lip, at => at + point(0.0, 30.0))
  expect right.right_mustache == Feature { lift: -10, slant: 0 } and right.left_mustache == level

  half_shaven = with_moved(:right_lip, at => at + point(250.0, 200.0))
  expect half_shaven.right_mustache is none and half_shaven.left_mustache == level
  expect half_shaven.tally == Tally { left_brow: 180, right_brow: 180, mustache: 120, astray: 120 }
}

// A straight row of drops, 80 units long, whose right end is tipped up by `degrees`.
fn row(count: Size, middle: Point, degrees: F64 = 0.0) -> List<Point> {
  along = point(degrees.to_radians().cos(), -degrees.to_radians().sin())
  List.filled_by(count, i => middle + along * (80.0 * (F64(i) / F64(count - 1) - 0.5)))
}

type Nudge = Int where -15 <= it <= 15

test "all four features follow their own height and slant" (nudges: [(Nudge, Nudge); 4]) {
  // How high a brow's groove and half a mustache's are, and how steep in degrees.
  grooves_at = [(point(300.0, 296.1), -0.8), (point(330.0, 548.9), 12.7)]
  var drops = List<Point>()
  for index, (lift, slant) in nudges {
    (middle, steepness) = grooves_at[index / 2]
    degrees = steepness + F64(slant) + if slant < 0 { -0.5 } else { 0.5 }
    left =
      row(if index < 2 { 90 } else { 40 }, middle - point(0.0, 3.0 * F64(lift)), degrees: degrees)
    drops.extend(if index % 2 == 0 { left } else { left.map(at => point(800.0 - at.x, at.y)) })
  }

  found = of(drops)
  for index, it in [found.left_brow, found.right_brow, found.left_mustache, found.right_mustache] {
    expect it == Feature { lift: nudges[index].0, slant: nudges[index].1 }
  }
}

test "it takes 90 drops to make a brow" {
  for count in [89, 90] {
    found = of(row(count, point(300.0, 200.0)) + row(count, point(500.0, 200.0)))
    expect (found.left_brow is not none) == (count == 90)
    expect (found.right_brow is not none) == (count == 90)
    expect found.tally == Tally { left_brow: count, right_brow: count, mustache: 0, astray: 0 }
  }
}

test "it takes 30 drops to make half a mustache or a runaway" {
  for count in [29, 30] {
    found = of(row(count, point(300.0, 550.0)) + row(count, point(100.0, 100.0)))
    expect (found.left_mustache is not none) == (count == 30)
    expect found.runaways.size == if count == 30 { 1 } else { 0 }
    expect found.tally == Tally { left_brow: 0, right_brow: 0, mustache: count, astray: count }
  }
}

test "it takes 30 drops on each side for the brows to meet" {
  for count in [29, 30] {
    found = of(row(100, point(358.0, 200.0)) + row(count, point(442.0, 200.0)))
    expect found.brows_meet == (count == 30)
  }
}

test "six drops are more than a speck" {
  expect of(grooves.seats + List.filled(6, point(390.0, 110.0))).tally.left_brow == 186
}

test "a brow that only pokes across the middle hasn't met the other" {
  expect not of(row(80, point(380.0, 200.0)) + row(80, point(520.0, 200.0))).brows_meet
}

test "a large pool on one side of the forehead isn't two brows that meet" {
  expect not of(row(300, point(each(300.0, 500.0), 200.0))).brows_meet
}

// Five rows side by side, which are about as thick as a brow.
fn bar(middle: Point, degrees: F64) -> List<Point> {
  across = point(degrees.to_radians().sin(), degrees.to_radians().cos())
  [-2.0, -1.0, 0.0, 1.0, 2.0].flat_map(
    it => row(20, middle + across * (4.0 * it), degrees: degrees)
  )
}

// A line that's turned by half a circle is the same line.
fn degrees_between(a: F64, b: F64) -> F64 { ((a - b + 90.0).floor_mod(180.0) - 90.0).abs() }

test "a feature's slant is the way that it lies, however far it's turned" {
  degrees = F64(each(-90..91))
  left = bar(point(300.0, 250.0), degrees) + bar(point(320.0, 550.0), degrees)
  found = of(left + left.map(stage.mirrored))
  for index, it in [found.left_brow, found.right_brow, found.left_mustache, found.right_mustache] {
    groove_degrees = if index < 2 { -0.8 } else { 12.7 }
    expect it is some(feature)
      and degrees_between(F64(feature.slant) + groove_degrees, degrees) < 5.0
  }
}

// This is three drops deep, so that even a thin slice of it has enough for a brow.
fn ball(middle: Point) -> List<Point> {
  square = List.filled_by(625, i => point(F64(i % 25 - 12), F64(i / 25 - 12)) * 5.0)
  square.filter(at => at.length() < 60.0).flat_map(at => List.filled(3, middle + at))
}

test "a round pool is level, even where the middle of the face cuts a tall slice from it" {
  found = of(ball(point(400.0 + F64(each(-40..41)), 250.0)))
  expect found.left_brow?.slant == 0 and found.right_brow?.slant == 0
}

test "an upright brow that trembles doesn't swing from one slant to its opposite" {
  expect of(bar(point(300.0, 250.0), each(88.0, 90.0, 92.0))).left_brow is some(it)
    and it.slant > 85
}
