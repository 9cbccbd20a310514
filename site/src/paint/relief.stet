// Melts the drops into one smooth surface, sampled on a grid.
import ../rules/stage { Point, point }

// The distance between samples, in stage units.
pub const cell = 2.0

// Each drop wets the skin this far around it, and the shore is where the wetness reaches a level.
const drop_radius = 15.0
const shore_level = 0.72

// `inland` is about how far a point is inside the shore, and is negative on dry skin. `x` and `y`
// say which way the surface faces.
pub data Sample { inland: F64, x: F64, y: F64 }
pub Sample is vector

pub data Relief { columns: Int, rows: Int, samples: List<Sample> }

const dry = Sample { inland: -4.0, x: 0.0, y: 0.0 }

pub fn Relief.of(drops: [Point], corner: Point, columns: Int, rows: Int) -> Relief {
  var wetness = List.filled(columns * rows, 0.0)
  for drop in drops { add_drop(edit wetness, columns, (drop - corner) / cell) }

  // A pool's dome comes from its outline alone, so that the drops inside don't show as lumps.
  var dome = wetness.map(it => stage.ease(0.2, 1.6, it))
  for stride in [1, columns, 1, columns] { dome = blurred(dome, stride) }

  var samples = List.filled(columns * rows, dry)
  for at in columns..columns * (rows - 1) {
    if wetness[at] < 0.01 { continue }
    outward = downhill(wetness, columns, at)
    inland = ((wetness[at] - shore_level) / (outward.length() + 0.02)).clamp(-4.0, 12.0)
    rim = outward / (outward.length() + 0.05) * stage.ease(2.4, 0.3, wetness[at])
    facing = downhill(dome, columns, at) * 12.0 + rim * 0.5
    samples[at] = Sample { inland, x: facing.x, y: facing.y }
  }

  Relief { columns, rows, samples }
}

// Whether any of a cell is wet.
pub fn Relief.is_wet(self, column: Int, row: Int) -> Bool {
  at = row * @columns + column
  above = max(@samples[at].inland, @samples[at + 1].inland)
  below = max(@samples[at + @columns].inland, @samples[at + @columns + 1].inland)
  max(above, below) > -2.0
}

// The surface at a fraction of the way across and down a cell.
pub fn Relief.inside(self, column: Int, row: Int, across: F64, down: F64) -> Sample {
  at = row * @columns + column
  above = @samples[at] * (1.0 - across) + @samples[at + 1] * across
  below = @samples[at + @columns] * (1.0 - across) + @samples[at + @columns + 1] * across
  above * (1.0 - down) + below * down
}

// `center` is measured in cells, and the grid has room for all of the drop.
fn add_drop(edit wetness: [F64], columns: Int, center: Point) {
  radius = drop_radius / cell
  (left, top) = ((center.x - radius).to_int_clamped(), (center.y - radius).to_int_clamped())
  width = (2.0 * radius).to_int_clamped() + 1
  for row in top..=top + width {
    for column in left..=left + width {
      offset = (point(F64(column), F64(row)) - center) / radius
      nearness = max(0.0, 1.0 - offset.length_squared())
      wetness[row * columns + column] += nearness * nearness * nearness
    }
  }
}

// Averages each value with the five on either side, along rows or columns as `stride` says. The
// grid's border is dry, so it does no harm that one row runs on into the next.
fn blurred(values: [F64], stride: Int) -> List<F64> {
  var averages = List.filled(values.size, 0.0)
  for at in 6 * stride..values.size - 5 * stride {
    change = values[at + 5 * stride] - values[at - 6 * stride]
    averages[at] = averages[at - stride] + change / 11.0
  }

  averages
}

fn downhill(values: [F64], columns: Int, at: Int) -> Point {
  point(values[at - 1] - values[at + 1], values[at - columns] - values[at + columns]) / (2.0 * cell)
}
