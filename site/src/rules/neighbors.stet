// Finds the drops that touch each other.
import ./stage { Point }

// Drops that are nearer than this touch.
pub const reach = 14.0

// Two positions in a list of points.
pub data Pair { a: Size, b: Size, distance: F64 }

// The stage is cut into cells as wide as the reach, with a spare cell on each side.
const cells_across = (stage.size / reach).to_int_clamped(0, 1000) + 3

// Every pair of points that touch, once each.
pub fn touching(points: [Point]) -> List<Pair> {
  // The points in a cell form a chain, from the latest back to -1.
  var latest_in_cell = List.filled(cells_across * cells_across, -1)
  var earlier = List.filled(points.size, -1)
  var pairs = List<Pair>()
  for index, at in points {
    cell = cell_number(at.y) * cells_across + cell_number(at.x)
    for down in -1..=1 {
      for across in -1..=1 {
        var other = latest_in_cell[cell + down * cells_across + across]
        while other >= 0 {
          (dx, dy) = (at.x - points[other].x, at.y - points[other].y)
          distance = (dx * dx + dy * dy).sqrt()
          if distance < reach { pairs.push(Pair { a: other, b: index, distance }) }
          other = earlier[other]
        }
      }
    }

    earlier[index] = latest_in_cell[cell]
    latest_in_cell[cell] = index
  }

  pairs
}

fn cell_number(value: F64) -> Int { (value / reach + 1.0).to_int_clamped(1, cells_across - 2) }

test "finds the same pairs as trying them all" (places: List<(u8, u8)>, corner: u8) {
  points = places.map(((x, y)) => stage.point(F64(x), F64(y)) / 5.0 + F64(corner) * 3.0)
  var expected = List<(Int, Int)>()
  for a in 0..points.size {
    for b in a + 1..points.size {
      if (points[a] - points[b]).length() < reach { expected.push((a, b)) }
    }
  }

  expect touching(points).map(pair => (Int(pair.a), Int(pair.b))).sorted() == expected
}
