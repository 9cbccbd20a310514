// How the eyes and the mouth answer the pools.
import ./mood as moods { Mood }
import ./reading { Feature, Reading }

// `openness` is in percent. `tilt` is the lid's slant, measured as a brow's is.
pub data Eye { openness: Int, tilt: Int }

// Each corner's rise is in stage units, and `gape` is in percent.
pub data Mouth { left_rise: Int, right_rise: Int, gape: Int }

const resting_openness = 46

pub fn eye_under(brow: Feature?) -> Eye {
  claim 15 <= result.openness <= 100 and -26 <= result.tilt <= 26
  claim if brow is none { result == Eye { openness: 100, tilt: 0 } }
  claim if brow is some(it) {
    (result.tilt > 0) == (it.slant > 0) and (result.tilt < 0) == (it.slant < 0)
  }

  claim if brow is some(it) {
    (result.openness > resting_openness) == (it.lift > 0)
      and (result.openness < resting_openness) == (it.lift < 0)
  }

  Feature { lift, slant } = brow else return Eye { openness: 100, tilt: 0 }
  Eye {
    openness: (resting_openness + 3 * lift).clamp(15, 100),
    tilt: (slant * 3 / 2).clamp(-26, 26),
  }
}

pub proof fn raising_a_brow_never_narrows_its_eye(low: Feature, high: Feature) {
  require low.lift <= high.lift
  claim eye_under(low).openness <= eye_under(high).openness
}

// The corners follow the mustache's tips, and the jaw drops only when both eyes are wide.
pub fn mouth_of(face: Reading) -> Mouth {
  // His mouth never contradicts the two moods that the mustache decides.
  spec left = result.left_rise
  spec right = result.right_rise
  claim if moods.of(face) == :delighted { left + right >= 0 and max(left, right) > 0 }
  claim if moods.of(face) == :glum { left + right <= 0 and min(left, right) < 0 }

  // Nor does he smile in the three that are no laughing matter.
  spec may_rise = moods.of(face) is not :furious | :worried | :weary
  claim may_rise or (left <= 0 and right <= 0)

  // Each corner answers its own side. It only rises with its tip, and always falls with it.
  claim follows(left, face.left_mustache, face.left_brow, may_rise)
  claim follows(right, face.right_mustache, face.right_brow, may_rise)

  claim 0 <= result.gape <= 100
  claim (result.gape > 0) == (is_startling(face.left_brow) and is_startling(face.right_brow))

  narrower = min(eye_under(face.left_brow).openness, eye_under(face.right_brow).openness)
  mood = moods.of(face)
  Mouth {
    left_rise: corner_rise(face.left_mustache, face.left_brow, mood),
    right_rise: corner_rise(face.right_mustache, face.right_brow, mood),
    gape: max(0, narrower - 75) * 4,
  }
}

spec fn follows(rise: Int, mustache: Feature?, brow: Feature?, may_rise: Bool) -> Bool {
  droop = mustache?.slant else 0
  is_calm = (brow?.slant else 0) <= 0 and (brow?.lift else 0) >= 0
  if droop > 0 {
    rise < 0
  } else if is_calm {
    rise >= 0 and (rise > 0) == (droop < 0 and may_rise)
  } else {
    rise <= -droop
  }
}

spec fn is_startling(brow: Feature?) -> Bool {
  if brow is some(it) { it.lift >= 10 } else { true }
}

// A worried brow or a lowered one drags its corner down a little, too, unless he's delighted.
fn corner_rise(mustache: Feature?, brow: Feature?, mood: Mood) -> Int {
  gloom = max(0, brow?.slant else 0) - 2 * min(0, brow?.lift else 0)
  rise = -(mustache?.slant else 0) - if mood == :delighted { 0 } else { gloom }
  rise.clamp(-18, if mood.forbids_smiling() { 0 } else { 18 })
}

test "the mouth follows the mustache, and opens when both brows are gone" {
  face = Reading { ..reading.of([]), left_mustache: Feature { lift: 0, slant: -10 } }
  expect mouth_of(face) == Mouth { left_rise: 10, right_rise: 0, gape: 100 }

  worried = Reading { ..face, right_brow: Feature { lift: 0, slant: 7 } }
  expect mouth_of(worried) == Mouth { left_rise: 10, right_rise: -7, gape: 0 }
}

test "a corner that would rise stays at rest when he's furious, worried or weary, and one falls" {
  // The brows' height and slant, his mood, and how far each corner rises.
  (lift, slant, mood, left, right) = each(
    (0, -8, Mood.furious, 0, -5),
    (0, 7, Mood.worried, 0, -12),
    (-6, 0, Mood.weary, 0, -17),
    (4, -8, Mood.scheming, 16, -5),
    (7, 0, Mood.astonished, 16, -5),
  )

  face = Reading {
    ..reading.of([]),
    left_brow: Feature { lift, slant },
    right_brow: Feature { lift, slant },
    left_mustache: Feature { lift: 0, slant: -16 },
    right_mustache: Feature { lift: 0, slant: 5 },
  }

  expect moods.of(face) == mood
  expect mouth_of(face) == Mouth { left_rise: left, right_rise: right, gape: 0 }
}
