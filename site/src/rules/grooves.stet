// The face has four shallow grooves, which give the brows and the mustache their resting shapes.
// Each drop of liquid has a seat in one of them.
import ./stage { Point, point }

const drops_in_a_brow = 180
const drops_in_half_a_mustache = 120

// A point on a groove's spine, and how far the groove spreads above and below it.
data Rib { at: Point, spread: F64 }
Rib is vector

fn rib(x: F64, y: F64, spread: F64) -> Rib { Rib { at: point(x, y), spread } }

pub const left_brow = seats_along(
  [rib(204, 322, 1), rib(258, 268, 25), rib(312, 298, 19), rib(366, 304, 17)],
  drops_in_a_brow,
)

pub const left_mustache = seats_along(
  [rib(272, 544, 1), rib(314, 584, 10), rib(356, 532, 36), rib(398, 540, 11)],
  drops_in_half_a_mustache,
)

pub const seats: List<Point> = with_mirror_image(left_brow) + with_mirror_image(left_mustache)

fn with_mirror_image(points: [Point]) -> List<Point> { points + points.map(stage.mirrored) }

// Fills a groove evenly. Each seat has an equal share of its area, and the golden ratio scatters
// them from top to bottom.
fn seats_along(curve: [Rib; 4], count: Size) -> List<Point> {
  ribs = List.filled_by(2000, i => on_curve(curve, F64(i) / 2000.0))
  share = ribs.sum(it => it.spread) / F64(count)
  var found = List<Point>(), unfilled = share / 2.0
  for slice in ribs {
    unfilled += slice.spread
    if unfilled < share { continue }
    unfilled -= share
    across = (0.5 + F64(found.size) * 0.618034).floor_mod(1.0) * 2.0 - 1.0
    found.push(slice.at + point(0.0, across * slice.spread))
  }

  found
}

// A cubic Bézier curve.
fn on_curve(curve: [Rib; 4], t: F64) -> Rib {
  [a, b, c, d] = curve
  s = 1.0 - t
  a * (s * s * s) + b * (3.0 * s * s * t) + c * (3.0 * s * t * t) + d * (t * t * t)
}

expect (left_brow.size, left_mustache.size, seats.size) == (180, 120, 600)
