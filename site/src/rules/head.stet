// The shape of the head, which both the rules and the picture go by.
import math { tau }
import ./stage { Point, point }

const center = point(stage.middle, 396.0)
const half_width = 232.0
const half_height = 304.0

// An ellipse has 2 here, and a box has infinity.
const squareness = 2.6

pub const eye_level = 384.0
const nose_level = 460.0
const chin_level = 640.0

pub type Zone = left_forehead | right_forehead | left_lip | right_lip | elsewhere

pub fn zone_of(at: Point) -> Zone {
  is_left = at.x < stage.middle
  if not covers(at) { return :elsewhere }
  if at.y < eye_level {
    return if is_left { :left_forehead } else { :right_forehead }
  }

  if nose_level < at.y < chin_level {
    return if is_left { :left_lip } else { :right_lip }
  }

  :elsewhere
}

fn covers(at: Point) -> Bool { remoteness(at - center) <= 1.0 }

// This is 0 at the center, and 1 on the outline.
fn remoteness(from_center: Point) -> F64 {
  across = (from_center.x.abs() / half_width).pow(squareness)
  down = (from_center.y.abs() / half_height).pow(squareness)
  (across + down).pow(1.0 / squareness)
}

pub const outline = List.filled_by(180, i => edge_at(tau * F64(i) / 180.0))

fn edge_at(angle: F64) -> Point {
  way = point(angle.cos(), angle.sin())
  center + way / remoteness(way)
}

expect zone_of(point(300.0, 200.0)) == :left_forehead
expect zone_of(point(500.0, 550.0)) == :right_lip
expect zone_of(point(300.0, 420.0)) == :elsewhere
expect zone_of(point(180.0, 120.0)) == :elsewhere

test "the forehead ends at the eyes, and the lip runs from the nose to the chin" {
  heights = [90.0, 96.0, 383.0, 385.0, 459.0, 461.0, 639.0, 641.0]
  expect heights.map(y => zone_of(point(399.0, y))) == [
    :elsewhere, :left_forehead, :left_forehead, :elsewhere, :elsewhere, :left_lip, :left_lip,
    :elsewhere,
  ]
}

test "the two sides of the face have the same zones" (x: u8, y: u8) {
  left = point(F64(x) + 144.0, F64(y) * 3.0)
  expect zone_of(stage.mirrored(left)) == match zone_of(left) {
    :left_forehead => :right_forehead
    :left_lip => :right_lip
    else => :elsewhere
  }
}
