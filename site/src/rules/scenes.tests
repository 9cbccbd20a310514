// Faces that no trick shows, found as a player would find them.
import ./expression
import ./magnets { Color }
import ./mood as moods { Mood }
import ./reading
import ./stage { Point, point }
import ./tricks

// A magnet is put down at one point, and then dragged to another.
data Move { color: Color, from: Point, to: Point, gap: Int }

fn hold(color: Color, at: Point, gap: Int) -> Move { Move { color, from: at, to: at, gap } }

fn moves_for(mood: Mood) -> List<Move> {
  match mood {
    :baffled => [hold(:red, point(215, 262), 54), hold(:blue, point(445, 262), 62)]
    :weary => [hold(:yellow, point(290, 370), 45), hold(:green, point(510, 370), 45)]
    :glum => [hold(:yellow, point(220, 620), 40), hold(:green, point(580, 620), 40)]
    :single_minded => [hold(:red, point(400, 300), 35)]
    :shaven => [Move { color: :red, from: point(400, 560), to: point(400, 740), gap: 10 }]
    else => []
  }
}

// Plays for three seconds, with a hand that misses by `slip`, and then lists the moods of the next.
fn moods_after(moves: [Move], slip: Point) -> List<Mood> {
  var scene = Scene {}, seen = List<Mood>()
  for step in 0..4 * 180 {
    for move in moves {
      scene.magnets.lead(move.color, move.from.mix(move.to, stage.ease(90, 450, F64(step))) + slip)
      scene.magnets.set_gap(move.color, move.gap)
    }

    scene.step()
    if step >= 3 * 180 and step % 45 == 0 { seen.push(moods.of(reading.of(scene.liquid.drops))) }
  }

  seen
}

const hidden = Mood.all.filter(mood => not tricks.all.any(trick => trick.mood == mood))

expect hidden == [:baffled, :weary, :glum, :single_minded, :shaven]

test "each mood that has no trick can be found with the magnets, and stays" {
  mood = hidden[each(0..hidden.size)]
  slip = each(point(0, 0), point(4, -4), point(-4, 4))
  expect moods_after(moves_for(mood), slip) == [mood, mood, mood, mood]
}

fn face_after(seconds: Int, holds: [Move]) -> reading.Reading {
  var scene = Scene {}
  for move in holds {
    scene.magnets.lead(move.color, move.to)
    scene.magnets.set_gap(move.color, move.gap)
  }

  for _ in 0..seconds * 180 { scene.step() }

  reading.of(scene.liquid.drops)
}

test "he smiles when he's delighted, even if the magnets drag his brows down a little" {
  face = face_after(4, [hold(:yellow, point(240, 420), 64), hold(:green, point(560, 420), 64)])
  expect moods.of(face) == :delighted and face.left_brow?.lift == -4
  expect expression.mouth_of(face) == expression.Mouth { left_rise: 6, right_rise: 6, gape: 0 }
}

test "he doesn't grin when a magnet under his nose makes him furious" {
  face = face_after(5, [hold(:yellow, point(410, 480), 20)])
  expect moods.of(face) == :furious
  expect expression.mouth_of(face) is expression.Mouth { left_rise: 0, right_rise: 0, .. }
}

test "a curled mustache makes him grin while he's scheming, and not while he's worried" {
  curl = [hold(:yellow, point(262, 500), 46), hold(:green, point(538, 500), 46)]
  worry = [hold(:red, point(350, 230), 56), hold(:blue, point(450, 230), 56)]
  worried = face_after(3, curl[..] + worry)
  expect moods.of(worried) == :worried
  expect expression.mouth_of(worried) is expression.Mouth { left_rise: 0, right_rise: 0, .. }

  scheme = [hold(:red, point(230, 235), 42), hold(:blue, point(570, 235), 42)]
  scheming = face_after(3, curl[..] + scheme)
  mouth = expression.mouth_of(scheming)
  expect moods.of(scheming) == :scheming and mouth.left_rise > 0 and mouth.right_rise > 0
}

test "a brow that two magnets stand on end isn't level, and he notices" {
  moves = [hold(:red, point(250, 240), 15), hold(:yellow, point(250, 350), 15)]
  expect moods_after(moves, point(0, 0)) == [:baffled, :baffled, :baffled, :baffled]
}
