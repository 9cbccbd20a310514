import ../rules/grooves

const resting = reading.of(grooves.seats)

test "he stares ahead until a magnet is held, and then both eyes follow it" {
  expect Look.of(resting).left.gaze == point(0.0, 0.0)
  expect Look.of(resting).right.gaze == point(0.0, 0.0)

  // This is 60 units to the right of one eye, and 136 to the left of the other.
  look = Look.of(resting, distraction: point(362.0, 384.0))
  expect look.left.gaze == point(0.6, 0.0) and look.right.gaze == point(-136.0 / 176.0, 0.0)
}

test "each eye watches the runaway that's nearest to it, and ignores the magnet" {
  face = Reading { ..resting, runaways: [point(498.0, 744.0), point(302.0, 24.0)] }
  look = Look.of(face, distraction: point(700.0, 384.0))
  expect look.left.gaze == point(0.0, -0.9) and look.right.gaze == point(0.0, 0.9)
}

test "a blink shuts both eyes, and changes nothing else" {
  look = Look.of(Reading { ..resting, left_brow: Feature { lift: 4, slant: 9 } })
  expect look.blinking(0.0) == look
  expect look.blinking(1.0) == Look {
    ..look,
    left: EyeLook { ..look.left, openness: 0.0 },
    right: EyeLook { ..look.right, openness: 0.0 },
  }
}

test "a grin fades when the mustache drops, and goes at once when he turns furious" {
  (curled, stern) = (Feature { lift: 0, slant: -10 }, Feature { lift: 0, slant: -8 })
  grinning = Reading { ..resting, left_mustache: curled, right_mustache: curled }
  var look = Look.of(grinning)
  look.melt_toward(resting, none, 1.0 / 28.0)
  expect look.left_rise == 5.0 and look.right_rise == 5.0
  look.melt_toward(Reading { ..grinning, left_brow: stern, right_brow: stern }, none, 0.001)
  expect look.left_rise == 0.0 and look.right_rise == 0.0
}
