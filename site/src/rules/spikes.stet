// Where the liquid stands up. Spikes are the shape of a pool's surface, and hold no drops of their
// own.
import math { tau }
import ./field { flattening_pressure, lifting_pressure }
import ./magnets { Color, Magnet, Magnets }
import ./stage { Point, point }

// `height` runs from 0 to 1, and `lean` is the way from the base to the tip at full height.
pub data Spike { base: Point, height: F64, lean: Point }

pub const spacing = 15.0

// A spike draws on the drops within this distance of its base.
const footing = 20.0

// Spikes repel each other, so they stand in rings around a magnet's spot.
const sites = rings(11)

fn rings(count: Int) -> List<Point> {
  var found: List<Point> = [point(0.0, 0.0)]
  for ring in 1..=count {
    for place in 0..6 * ring {
      angle = tau * F64(place) / F64(6 * ring)
      found.push(point(angle.cos(), angle.sin()) * (spacing * F64(ring)))
    }
  }

  found
}

pub fn raised_by(magnets: Magnets, drops: [Point]) -> List<Spike> {
  // Spikes rise only where the local field beats surface tension and gravity.
  claim every spike in result {
    lifting_pressure(field.strength(magnets, spike.base)) > flattening_pressure
  }

  // The same again in plain numbers, which a slip in the field's code can't change.
  claim every spike in result { millitesla_at(spike.base, magnets) > 15.0 }

  // None grows out of dry skin.
  claim every spike in result { has_a_drop_by(spike.base, drops) }

  // And they do rise, at each wet place in the strongest magnet's rings where the field is enough.
  claim every color in Color.all { are_raised(color, sites, magnets, drops, result) }

  var spikes = List<Spike>()
  for colors_done, color in Color.all {
    for site in sites {
      invariant every it in Color.all[..colors_done] {
        are_raised(it, sites, magnets, drops, spikes)
      }

      base = magnets.get(color).spot + site
      if not is_strongest(magnets, color, base) { continue }
      if spike_at(base, magnets, color, drops) is some(spike) { spikes.push(spike) }
    }
  }

  spikes
}

// Where the rings of two magnets overlap, only the stronger one's count. A tie goes to the first.
fn is_strongest(magnets: Magnets, color: Color, at: Point) -> Bool {
  spec own = share_of(magnets.get(color), at)
  claim if every it in Color.all { it == color or share_of(magnets.get(it), at) < own } { result }

  Color.all.min_by(it => -field.of_magnet(magnets.get(it), at)) == color
}

fn is_wet(at: Point, drops: [Point]) -> Bool {
  drops.any(drop => (drop - at).length_squared() < 6.0 * 6.0)
}

fn spike_at(base: Point, magnets: Magnets, color: Color, drops: [Point]) -> Spike? {
  spec is_lifted = lifting_pressure(field.strength(magnets, base)) > flattening_pressure
  claim (result is not none) == (is_lifted and is_wet(base, drops))
  claim if result is some(spike) { identical(spike.base, base) }
  claim if result is not none { millitesla_at(base, magnets) > 15.0 }
  claim if calls_for_a_spike(base, magnets, drops) { result is not none }

  proof the_field_is_as_stated(base, magnets)
  proof the_threshold_is_as_stated(millitesla_at(base, magnets))
  lift = lifting_pressure(field.strength(magnets, base))
  if not (lift > flattening_pressure and is_wet(base, drops)) { return none }
  (depth, downhill) = mound_at(base, drops)
  vigor = (1.0 - (flattening_pressure / lift).sqrt()).sqrt()
  Spike {
    base,
    height: vigor * (0.35 + 0.65 * stage.ease(1.0, 8.0, depth)),
    lean: downhill * 1.7 + fanned(base - magnets.get(color).spot) + color.reach() * 0.08,
  }
}

// How much liquid there is around a point, and which way its surface slopes down.
fn mound_at(at: Point, drops: [Point]) -> (F64, Point) {
  var depth = 0.0, downhill = point(0.0, 0.0)
  for drop in drops {
    weight = 1.0 - (at - drop).length_squared() / (footing * footing)
    if weight <= 0.0 { continue }
    depth += weight
    downhill += (at - drop) * weight
  }

  (depth, downhill / depth)
}

// Spikes follow the lines of the field, which fan out from the spot.
fn fanned(from_spot: Point) -> Point {
  from_spot * (0.85 * stage.ease(105.0, 25.0, from_spot.length()) - 0.1)
}

spec fn are_raised(
  color: Color,
  places: [Point],
  magnets: Magnets,
  drops: [Point],
  spikes: [Spike],
) -> Bool {
  every place in places {
    base = magnets.get(color).spot + place
    if is_strongest(magnets, color, base) and calls_for_a_spike(base, magnets, drops) {
      any spike in spikes { identical(spike.base, base) }
    }
  }
}

// These four say what the rule means without calling the code that they judge, so don't merge them
// with it. Surface tension and gravity give way at 15.006 millitesla.
spec fn calls_for_a_spike(at: Point, magnets: Magnets, drops: [Point]) -> Bool {
  millitesla_at(at, magnets) > 15.01 and has_a_drop_by(at, drops)
}

spec fn millitesla_at(at: Point, magnets: Magnets) -> F64 {
  share_of(magnets.all[0], at)
    + share_of(magnets.all[1], at)
    + share_of(magnets.all[2], at)
    + share_of(magnets.all[3], at)
}

spec fn share_of(magnet: Magnet, at: Point) -> F64 {
  (x, y, z) = (magnet.spot.x - at.x, magnet.spot.y - at.y, 70.0 + F64(magnet.gap))
  squared = x * x + y * y + z * z
  3.3e7 / (squared * squared.sqrt())
}

spec fn has_a_drop_by(at: Point, drops: [Point]) -> Bool {
  any drop in drops {
    (drop.x - at.x) * (drop.x - at.x) + (drop.y - at.y) * (drop.y - at.y) < 36.0
  }
}

proof fn the_field_is_as_stated(at: Point, magnets: Magnets) {
  claim identical(field.strength(magnets, at), millitesla_at(at, magnets))
  claim not (millitesla_at(at, magnets) < 0.0)

  prove every magnet in magnets.all { not (share_of(magnet, at) < 0.0) }
}

proof fn the_threshold_is_as_stated(millitesla: F64) {
  require not (millitesla < 0.0)
  claim if lifting_pressure(millitesla) > flattening_pressure { millitesla > 15.0 }
  claim if millitesla > 15.01 { lifting_pressure(millitesla) > flattening_pressure }
}
