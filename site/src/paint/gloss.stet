// Shades the liquid a pixel at a time. The page runs this module as Wasm.
import ../rules/spikes { Spike, spacing }
import ../rules/stage { Point, ease, point }
import ./relief { Relief, cell }
import ./studio { Light }

// Part of a picture, with four bytes for each pixel: red, green, blue and opacity.
pub data Patch { left: Int, top: Int, width: Int, height: Int, pixels: List<u8> }

// No spike reaches this far from the nearest drop.
const margin = 64.0

// The patch that holds all the liquid, in a picture with `scale` pixels to a stage unit.
export fn shade(drops: List<Point>, standing: List<Spike>, scale: F64) -> Patch {
  var patch = blank_around(drops, scale)
  patch.add_pools(drops, scale)

  // The spikes that lie flattest are underneath.
  for spike in standing.sorted_by(it => -it.lean.length()) { patch.add_spike(spike, scale) }

  patch
}

fn blank_around(drops: [Point], scale: F64) -> Patch {
  var low = drops[0], high = drops[0]
  for drop in drops { (low, high) = (low.min(drop), high.max(drop)) }

  (left, top) = pixel_at((low - margin) * scale)
  (right, bottom) = pixel_at((high + margin) * scale)
  (width, height) = (right - left + 1, bottom - top + 1)
  Patch { left, top, width, height, pixels: List.filled(4 * width * height, u8(0)) }
}

fn pixel_at(at: Point) -> (Int, Int) { (whole(at.x.floor()), whole(at.y.floor())) }

fn whole(value: F64) -> Int { value.to_int_clamped(-100_000, 100_000) }

fn Patch.add_pools(edit self, drops: [Point], scale: F64) {
  cell_pixels = cell * scale
  (columns, rows) = pixel_at(point(F64(@width), F64(@height)) / cell_pixels)
  surface = Relief.of(drops, point(F64(@left), F64(@top)) / scale, columns, rows)
  for row in 0..rows - 1 {
    for column in 0..columns - 1 {
      if surface.is_wet(column, row) { @add_cell(surface, column, row, scale) }
    }
  }
}

fn Patch.add_cell(edit self, surface: Relief, column: Int, row: Int, scale: F64) {
  side = cell * scale
  for y in whole((F64(row) * side).ceil())..whole((F64(row + 1) * side).ceil()) {
    for x in whole((F64(column) * side).ceil())..whole((F64(column + 1) * side).ceil()) {
      sample = surface.inside(column, row, F64(x) / side - F64(column), F64(y) / side - F64(row))
      @blend(x, y, studio.reflection(point(sample.x, sample.y)), sample.inland * scale + 0.5)
    }
  }
}

// A spike is a leaning cone: a stack of discs that shrink from its base to its tip.
fn Patch.add_spike(edit self, spike: Spike, scale: F64) {
  base = spike.base * scale - point(F64(@left), F64(@top))
  to_tip = spike.lean * (spike.height * scale)
  radius = spacing * (0.42 + 0.26 * spike.height) * scale
  (left, top) = pixel_at((base - radius).min(base + to_tip) - 1.0)
  (right, bottom) = pixel_at((base + radius).max(base + to_tip) + 2.0)
  for y in max(top, 0)..min(bottom, @height) {
    for x in max(left, 0)..min(right, @width) {
      offset = point(F64(x), F64(y)) - base
      (level, cover) = cone_at(offset, to_tip, radius)
      if cover <= 0.0 { continue }

      // The sides flare into the pool at the foot, and a low spike is only a ripple.
      outward = (offset - to_tip * level).normalize_or_zero()
      steepness = spike.height * (0.5 + 2.2 * ease(0.0, 0.5, level))
      flatness = max(0.9, 1.3 - 0.3 * outward.dot(to_tip) / radius)
      facing = outward * (steepness / (steepness * steepness + flatness * flatness).sqrt())
      opacity = cover * ease(0.0, 0.14, level) * ease(0.0, 0.2, spike.height)
      @blend(x, y, studio.reflection(facing), opacity)
    }
  }
}

// The highest of a cone's discs at a pixel, from 0 at the base to 1 at the tip, and how much of the
// pixel the cone covers.
fn cone_at(offset: Point, to_tip: Point, radius: F64) -> (F64, F64) {
  // This solves |offset - to_tip * level| = radius * (1 - level), measured from the tip.
  from_tip = offset - to_tip
  (along, across) = (-from_tip.dot(to_tip), from_tip.cross(to_tip).abs())
  spread = from_tip.length() * radius
  root = along + max(0.0, spread * spread - across * across).sqrt()
  if root <= 0.0 { return (0.0, 0.0) }
  level = 1.0 - from_tip.length_squared() / root
  if level <= 0.0 { return (0.0, 0.0) }

  // Only a cone whose tip overhangs its base has sides to smooth.
  length = to_tip.length()
  (level, if length > radius { min(1.0, (spread - across) / length + 0.5) } else { 1.0 })
}

fn Patch.blend(edit self, x: Int, y: Int, light: Light, opacity: F64) {
  if opacity <= 0.0 { return }
  at = 4 * (y * @width + x)
  over = min(opacity, 1.0)
  under = F64(@pixels[at + 3]) / 255.0 * (1.0 - over)
  for part, value in [light.red, light.green, light.blue] {
    @pixels[at + part] = byte((value * over + F64(@pixels[at + part]) * under) / (over + under))
  }

  @pixels[at + 3] = byte(255.0 * (over + under))
}

fn byte(value: F64) -> u8 { u8((value + 0.5).to_int_clamped(0, 255)) }
