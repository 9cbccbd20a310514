// Mouths that the magnets bring about.
import ./fixtures { Move, hold }
import ./scenes { Scene }
import ./stage { point }

fn face_after(seconds: Int, holds: [Move]) -> Reading {
  var scene = Scene {}
  for move in holds {
    scene.magnets.lead(move.color, move.to)
    scene.magnets.set_gap(move.color, move.gap)
  }

  for _ in 0..seconds * 180 { scene.step() }

  reading.of(scene.liquid.drops)
}

test "he smiles when he's delighted, even if the magnets drag his brows down a little" {
  face = face_after(4, [hold(:yellow, point(240, 420), 64), hold(:green, point(560, 420), 64)])
  expect moods.of(face) == :delighted and face.left_brow?.lift == -4
  expect mouth_of(face) == Mouth { left_rise: 6, right_rise: 6, gape: 0 }
}

test "he doesn't grin when a magnet under his nose makes him furious" {
  face = face_after(5, [hold(:yellow, point(410, 480), 20)])
  expect moods.of(face) == :furious
  expect mouth_of(face) is Mouth { left_rise: 0, right_rise: 0, .. }
}

test "a curled mustache makes him grin while he's scheming, and not while he's worried" {
  curl = [hold(:yellow, point(262, 500), 46), hold(:green, point(538, 500), 46)]
  worry = [hold(:red, point(350, 230), 56), hold(:blue, point(450, 230), 56)]
  worried = face_after(3, curl[..] + worry)
  expect moods.of(worried) == :worried
  expect mouth_of(worried) is Mouth { left_rise: 0, right_rise: 0, .. }

  scheme = [hold(:red, point(230, 235), 42), hold(:blue, point(570, 235), 42)]
  scheming = face_after(3, curl[..] + scheme)
  mouth = mouth_of(scheming)
  expect moods.of(scheming) == :scheming and mouth.left_rise > 0 and mouth.right_rise > 0
}
