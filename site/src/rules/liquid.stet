// The liquid is a fixed number of equal drops. They move, and none is ever made or lost.
import ./forces { Skin }
import ./grooves { seats }
import ./magnets { Magnets }
import ./neighbors { Pair }
import ./stage { Point, point }

pub const drop_count = 600

// The length of a step. With a much longer one, a squeezed pool would boil.
pub const step_seconds = 1.0 / 180.0

pub type Liquid { pub readonly drops: List<Point>, pub readonly velocities: List<Point> }
  claim @drops.size == drop_count and @velocities.size == drop_count
  // A drop that left the stage would be as good as lost, and one that was only past the rim would
  // be moved when its pose was restored.
  claim every drop in @drops { stage.is_confined(drop) }

// Liquid that lies in its grooves.
pub fn Liquid.new() -> Liquid { Liquid.at(seats) else panic("each drop has one seat") }

// Still liquid with a drop at each point, or none if that's the wrong amount.
pub fn Liquid.at(points: [Point]) -> Liquid? {
  claim (result is none) == (points.size != drop_count)
  claim if result is some(liquid) { identical(liquid.drops, points.map(stage.confined)) }

  if points.size != drop_count { return none }
  Liquid { drops: points.map(stage.confined), velocities: List.filled(drop_count, point(0.0, 0.0)) }
}

pub fn Liquid.set_moving(edit self, take velocities: List<Point>) {
  require velocities.size == drop_count

  @velocities = velocities
}

// Whether every drop is in its groove, or nearly.
pub fn Liquid.is_home(self) -> Bool {
  for index, drop in @drops {
    if (drop - seats[index]).length() > 45.0 { return false }
  }

  true
}

pub fn Liquid.step(edit self, magnets: Magnets, skin: Skin) {
  pairs = neighbors.touching(@drops)
  pushes = forces.between(@drops, @velocities, pairs)
  for index in 0..drop_count {
    from = @drops[index]
    var force = pushes[index] + forces.magnetic(magnets, from)
    if skin == :slick { force += forces.homeward(from, seats[index]) }
    velocity = forces.slowed(@velocities[index] + force * step_seconds, skin, step_seconds)
    to = stage.confined(from + velocity * step_seconds)
    @velocities[index] = (to - from) / step_seconds
    @drops[index] = to
  }

  @trade_seats(pairs)
}

// Drops are all alike, so two that touch trade seats if that shortens their ways home. Otherwise
// each would have to swim through the others to get back to the seat that it started in.
fn Liquid.trade_seats(edit self, pairs: [Pair]) {
  // A trade that copied one drop over another would keep the count, and still lose a drop.
  claim is_permutation(@drops, old @drops)

  for pair in pairs {
    (a, b) = (pair.a, pair.b)
    if (@drops[a] - @drops[b]).dot(seats[a] - seats[b]) < 0.0 {
      @drops.swap(a, b)
      @velocities.swap(a, b)
    }
  }
}
