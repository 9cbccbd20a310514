// What speeds a drop up and slows it down. Forces are in stage units per second squared.
import ./field
import ./magnets { Magnets }
import ./neighbors { Pair, reach }
import ./stage { Point, point }

// On slick skin the liquid creeps back to its grooves. On sticky skin it stays where it's left.
pub type Skin = slick | sticky

const magnetization = 11000.0

const rest_crowding = 2.3
const stiffness = 22000.0
const cohesion = 1900.0
const repulsion = 4600.0
const viscosity = 14.0

const groove_grip = 520.0
const groove_spring = 15.0
const longest_spring = 70.0

const drag = 8.0
const stickiness = 800.0
const top_speed = 900.0

pub fn magnetic(magnets: Magnets, at: Point) -> Point {
  field.gradient(magnets, at) * magnetization
}

// The pull of a drop's seat. It levels off, so a distant magnet only bends a brow, and a near one
// tears it away.
pub fn homeward(at: Point, seat: Point) -> Point {
  distance = (seat - at).length()
  grip = groove_grip / (distance + 5.0)
  spring = groove_spring * longest_spring / max(distance, longest_spring)
  (seat - at) * (grip + spring)
}

// What the skin leaves of a velocity after some time.
pub fn slowed(velocity: Point, skin: Skin, seconds: F64) -> Point {
  speed = velocity.length() + 1e-9
  friction = if skin == :sticky { stickiness / speed } else { 0.0 }
  velocity * min(top_speed / speed, max(0.0, 1.0 - (drag + friction) * seconds))
}

// The force on each drop from those that it touches, after Clavet, Beaudoin and Poulin (2005).
// Crowded drops push apart and lonely ones pull together, which is what makes beads and necks.
pub fn between(drops: [Point], velocities: [Point], pairs: [Pair]) -> List<Point> {
  pressures = crowding(drops.size, pairs).map(pressure_of)
  var totals = List.filled(drops.size, point(0.0, 0.0))
  for pair in pairs {
    (a, b) = (pair.a, pair.b)
    closeness = 1.0 - pair.distance / reach
    pressure = (pressures[a] + pressures[b]) / 2.0
    push = (pressure.wide + pressure.near * closeness) * closeness

    // Two drops at the very same point, as in a corner, still have to part one way or another.
    apart = if pair.distance > 0.0 {
      (drops[b] - drops[a]) / pair.distance
    } else {
      point(F64(a + b).cos(), F64(a + b).sin())
    }

    force = apart * push + (velocities[a] - velocities[b]) * (viscosity * closeness)
    totals[a] -= force
    totals[b] += force
  }

  totals
}

// A quantity that's measured twice: over all of a drop's neighbors, and mostly over the nearest.
data TwoScales { wide: F64, near: F64 }
TwoScales is vector

fn crowding(count: Size, pairs: [Pair]) -> List<TwoScales> {
  var totals = List.filled(count, TwoScales { wide: 0.0, near: 0.0 })
  for pair in pairs {
    closeness = 1.0 - pair.distance / reach
    share = TwoScales { wide: closeness * closeness, near: closeness * closeness * closeness }
    totals[pair.a] += share
    totals[pair.b] += share
  }

  totals
}

fn pressure_of(crowd: TwoScales) -> TwoScales {
  wide = max(-cohesion, stiffness * (crowd.wide - rest_crowding))
  TwoScales { wide, near: repulsion * crowd.near }
}
