import ./grooves
import ./reading

const resting = reading.of(grooves.seats)

fn feature(lift: reading.Lift, slant: reading.Slant) -> Feature { Feature { lift, slant } }

fn with_brows(left_brow: Feature?, right_brow: Feature?) -> Mood {
  of(Reading { ..resting, left_brow, right_brow })
}

fn with_mustache(half: Feature?) -> Mood {
  of(Reading { ..resting, left_mustache: half, right_mustache: half })
}

test "the brows' height sets the mood" {
  expect with_brows(feature(5, 0), feature(0, 0)) == :deadpan
  expect with_brows(feature(6, 0), feature(0, 0)) == :skeptical
  expect with_brows(feature(6, 0), feature(9, 0)) == :astonished
  expect with_brows(feature(-6, 0), feature(-9, 0)) == :weary
}

test "their slant counts for more than their height" {
  expect with_brows(feature(20, 6), feature(20, 9)) == :worried
  expect with_brows(feature(-9, -6), feature(-9, -9)) == :furious
  expect with_brows(feature(9, -6), feature(9, -9)) == :scheming
  expect with_brows(feature(0, -6), feature(0, 6)) == :baffled
}

test "brows that meet are one brow" {
  expect of(Reading { ..resting, brows_meet: true }) == :single_minded
}

test "the mustache speaks when the brows have nothing to say" {
  expect with_mustache(feature(0, -6)) == :delighted
  expect with_mustache(feature(0, 6)) == :glum
  expect with_mustache(none) == :shaven
}
