// The stage is the square that everything happens in. Its origin is the top left corner, and y
// points down. "Left" and "right" always mean the player's.
import vectors

pub const size = 800.0
pub const middle = size / 2.0

// Liquid stops this far from the edge, so that all of it can always be seen.
const rim = 12.0

pub type Point = vectors.Vec2<F64>

pub fn point(x: F64, y: F64) -> Point { vectors.vec2(x, y) }

pub fn mirrored(at: Point) -> Point { point(size - at.x, at.y) }

pub fn holds(at: Point) -> Bool { 0.0 < at.x < size and 0.0 < at.y < size }

// Inside the rim, and so on the stage. This has its own numbers, since it judges the code below.
pub spec fn is_confined(at: Point) -> Bool { 12.0 <= at.x <= 788.0 and 12.0 <= at.y <= 788.0 }

// The nearest point inside the rim. Even a point that isn't a number ends up there.
pub fn confined(at: Point) -> Point {
  claim is_confined(result)
  claim if is_confined(at) { result == at }

  point(inside_rim(at.x), inside_rim(at.y))
}

fn inside_rim(value: F64) -> F64 {
  if value > size - rim { size - rim } else if value > rim { value } else { rim }
}

// A place is saved, and measured, as a whole number of quarter units.
pub fn quarters(units: F64) -> Int { (units * 4.0).round().to_int_clamped(0, 4095) }

pub fn from_quarters(x: Int, y: Int) -> Point { point(F64(x) / 4.0, F64(y) / 4.0) }

pub fn snapped(at: Point) -> Point { from_quarters(quarters(at.x), quarters(at.y)) }

pub proof fn snapping_again_changes_nothing(at: Point) {
  require is_confined(at)
  claim identical(snapped(confined(snapped(at))), snapped(at))

  prove 48 <= quarters(at.x) <= 3152 and 48 <= quarters(at.y) <= 3152
  prove is_confined(snapped(at))
  prove quarters(confined(snapped(at)).x) == quarters(at.x)
  prove quarters(confined(snapped(at)).y) == quarters(at.y)
}

// Goes from 0 to 1 as `value` goes from `from` to `to`, with a gentle start and end.
pub fn ease(from: F64, to: F64, value: F64) -> F64 {
  part = ((value - from) / (to - from)).clamp(0.0, 1.0)
  part * part * (3.0 - 2.0 * part)
}

expect confined(point(-5.0, 900.0)) == point(12.0, 788.0)
expect confined(point(F64.nan(), 30.0)) == point(12.0, 30.0)
expect [-1.0, 3.0, 9.0].map(value => ease(2.0, 4.0, value)) == [0.0, 0.5, 1.0]
