// The four magnets, and where they can be put.
import ./stage { Point, point }

pub const nearest_gap = 10
pub const working_gap = 20
pub const farthest_gap = 100

// How far a magnet is held from the skin, in millimeters.
pub type Gap = Int where nearest_gap <= it <= farthest_gap

// Each magnet lives in a corner, and reaches in from that side so that it doesn't hide its liquid.
pub table Color | label: Str | is_left: Bool | is_upper: Bool {
  red           | "Red"      | true          | true
  blue          | "Blue"     | false         | true
  yellow        | "Yellow"   | true          | false
  green         | "Green"    | false         | false
}

// The way from the spot that a magnet points at to the middle of its horseshoe.
pub fn Color.reach(self) -> Point {
  point(if @is_left { -56.0 } else { 56.0 }, if @is_upper { -105.0 } else { 105.0 })
}

// `spot` is the point of the stage where the magnet's field is strongest.
pub data Magnet { spot: Point, gap: Gap }

// Neither a horseshoe's middle nor its spot comes nearer than this to the edge.
const margin = 40.0

pub fn parked(color: Color) -> Magnet {
  corner =
    point(if color.is_left { 72.0 } else { 728.0 }, if color.is_upper { 76.0 } else { 724.0 })
  Magnet { spot: corner - color.reach(), gap: farthest_gap }
}

pub type Magnets { pub readonly all: [Magnet; 4] }
  // No drag, trick or forged link can put a magnet where the player can't get it back.
  claim every color: Color { is_in_reach(color, @all[Int(color)].spot) }

spec fn is_in_reach(color: Color, spot: Point) -> Bool {
  stage.holds(spot) and stage.holds(spot + color.reach())
}

pub fn Magnets.new() -> Magnets {
  Magnets { all: [parked(:red), parked(:blue), parked(:yellow), parked(:green)] }
}

pub fn Magnets.get(self, color: Color) -> Magnet { @all[Int(color)] }

pub fn Magnets.horseshoe(self, color: Color) -> Point { @get(color).spot + color.reach() }

// Points a magnet at `spot`, or as near to it as leaves the magnet within the player's reach.
pub fn Magnets.move(edit self, color: Color, spot: Point) {
  @all[Int(color)].spot = nearest_in_reach(color, spot)
}

pub fn Magnets.put(edit self, color: Color, magnet: Magnet) {
  @move(color, magnet.spot)
  @set_gap(color, magnet.gap)
}

// The magnets where a code would have them.
pub fn Magnets.snapped(take self) -> Magnets {
  for color in Color.all { @move(color, stage.snapped(@get(color).spot)) }

  self
}

fn nearest_in_reach(color: Color, spot: Point) -> Point {
  claim is_in_reach(color, result)

  reach = color.reach()
  point(within_margin(spot.x, reach.x), within_margin(spot.y, reach.y))
}

// Even a value that isn't a number ends up there.
fn within_margin(value: F64, reach: F64) -> F64 {
  (low, high) = (margin - min(reach, 0.0), stage.size - margin - max(reach, 0.0))
  if value > high { high } else if value > low { value } else { low }
}

// Moves a magnet by hand. One that's taken from its corner also comes down close, so that a
// player's first drag does something.
pub fn Magnets.lead(edit self, color: Color, spot: Point) {
  if @get(color) == parked(color) { @set_gap(color, working_gap) }
  @move(color, spot)
}

pub fn Magnets.set_gap(edit self, color: Color, gap: Int) {
  @all[Int(color)].gap = gap.clamp(nearest_gap, farthest_gap)
}

// Lifts a near magnet right away, or brings a far one down.
pub fn Magnets.lift_or_lower(edit self, color: Color) {
  is_near = @get(color).gap < (working_gap + farthest_gap) / 2
  @set_gap(color, if is_near { farthest_gap } else { working_gap })
}
