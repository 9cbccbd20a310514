import ./fixtures { Move, hold }
import ./grooves
import ./reading
import ./scenes { Scene }
import ./stage { Point, point }
import ./tricks

const resting = reading.of(grooves.seats)

fn feature(lift: reading.Lift, slant: reading.Slant) -> Feature { Feature { lift, slant } }

fn with_brows(left_brow: Feature?, right_brow: Feature?) -> Mood {
  of(Reading { ..resting, left_brow, right_brow })
}

fn with_mustache(half: Feature?) -> Mood {
  of(Reading { ..resting, left_mustache: half, right_mustache: half })
}

test "the brows' height sets the mood" {
  expect with_brows(feature(5, 0), feature(0, 0)) == :deadpan
  expect with_brows(feature(6, 0), feature(0, 0)) == :skeptical
  expect with_brows(feature(6, 0), feature(9, 0)) == :astonished
  expect with_brows(feature(-6, 0), feature(-9, 0)) == :weary
}

test "their slant counts for more than their height" {
  expect with_brows(feature(20, 6), feature(20, 9)) == :worried
  expect with_brows(feature(-9, -6), feature(-9, -9)) == :furious
  expect with_brows(feature(9, -6), feature(9, -9)) == :scheming
  expect with_brows(feature(0, -6), feature(0, 6)) == :baffled
}

test "brows that meet are one brow" {
  expect of(Reading { ..resting, brows_meet: true }) == :single_minded
}

test "the mustache speaks when the brows have nothing to say" {
  expect with_mustache(feature(0, -6)) == :delighted
  expect with_mustache(feature(0, 6)) == :glum
  expect with_mustache(none) == :shaven
}

// Faces that no trick shows, found as a player would find them.
fn moves_for(mood: Mood) -> List<Move> {
  match mood {
    :baffled => [hold(:red, point(215, 262), 54), hold(:blue, point(445, 262), 62)]
    :weary => [hold(:yellow, point(290, 370), 45), hold(:green, point(510, 370), 45)]
    :glum => [hold(:yellow, point(220, 620), 40), hold(:green, point(580, 620), 40)]
    :single_minded => [hold(:red, point(400, 300), 35)]
    :shaven => [Move { color: :red, from: point(400, 560), to: point(400, 740), gap: 10 }]
    else => []
  }
}

// Plays for three seconds, with a hand that misses by `slip`, and then lists the moods of the next.
fn moods_after(moves: [Move], slip: Point) -> List<Mood> {
  var scene = Scene {}, seen = List<Mood>()
  for step in 0..4 * 180 {
    for move in moves {
      scene.magnets.lead(move.color, move.from.mix(move.to, stage.ease(90, 450, F64(step))) + slip)
      scene.magnets.set_gap(move.color, move.gap)
    }

    scene.step()
    if step >= 3 * 180 and step % 45 == 0 { seen.push(of(reading.of(scene.liquid.drops))) }
  }

  seen
}

const hidden = Mood.all.filter(mood => not tricks.all.any(trick => trick.mood == mood))

expect hidden == [:baffled, :weary, :glum, :single_minded, :shaven]

test "each mood that has no trick can be found with the magnets, and stays" {
  mood = hidden[each(0..hidden.size)]
  slip = each(point(0, 0), point(4, -4), point(-4, 4))
  expect moods_after(moves_for(mood), slip) == [mood, mood, mood, mood]
}

test "a brow that two magnets stand on end isn't level, and he notices" {
  moves = [hold(:red, point(250, 240), 15), hold(:yellow, point(250, 350), 15)]
  expect moods_after(moves, point(0, 0)) == [:baffled, :baffled, :baffled, :baffled]
}
