// The magnets' field on the skin, and the field that it takes to raise a spike.
import ./magnets { Magnet, Magnets }
import ./stage { Point }

// A magnet is treated as a point this far behind its tips, whose field falls with the cube of the
// distance.
const pole_depth = 70.0
const moment = 3.3e7

// These are a typical ferrofluid's, in SI units.
const density = 1210.0
const gravity = 9.81
const surface_tension = 0.025

// Gravity flattens wide ripples, and surface tension flattens narrow ones. This is the pressure, in
// pascals, with which they hold down the ripple that's easiest to raise (Cowley and Rosensweig).
pub const flattening_pressure = 2.0 * (density * gravity * surface_tension).sqrt()

const pascals_per_square_millitesla = 0.153

// The pressure, in pascals, with which a field lifts a ripple.
pub fn lifting_pressure(millitesla: F64) -> F64 {
  pascals_per_square_millitesla * millitesla * millitesla
}

// One magnet's field at a point, in millitesla.
pub fn of_magnet(magnet: Magnet, at: Point) -> F64 {
  squared = squared_distance(magnet, at)
  moment / (squared * squared.sqrt())
}

// The field of all the magnets. Their strengths simply add, so two never cancel.
pub fn strength(magnets: Magnets, at: Point) -> F64 {
  [red, blue, yellow, green] = magnets.all
  of_magnet(red, at) + of_magnet(blue, at) + of_magnet(yellow, at) + of_magnet(green, at)
}

// The direction in which the field grows, and how fast. Liquid is pulled this way.
pub fn gradient(magnets: Magnets, at: Point) -> Point {
  var total = Point.zero()
  for magnet in magnets.all {
    total += (magnet.spot - at) * (3.0 * of_magnet(magnet, at) / squared_distance(magnet, at))
  }

  total
}

fn squared_distance(magnet: Magnet, at: Point) -> F64 {
  height = pole_depth + F64(magnet.gap)
  (magnet.spot - at).length_squared() + height * height
}

// Even all four magnets together can't make liquid bristle from across the face.
pub proof fn distant_magnets_raise_nothing(magnets: Magnets, at: Point) {
  require every magnet in magnets.all {
    200.0 * 200.0 <= (magnet.spot - at).length_squared() <= 1e9
  }

  claim lifting_pressure(strength(magnets, at)) < flattening_pressure
}
