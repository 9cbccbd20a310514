// The moving parts of the face as plain numbers, so that one look can melt into the next.
import ../rules/expression
import ../rules/head
import ../rules/mood as moods
import ../rules/reading { Feature, Reading }
import ../rules/stage { Point, point }

pub const left_eye = point(302.0, head.eye_level)

// `openness` runs up to 1, and `gaze` is at most 1 long.
pub data EyeLook { openness: F64, tilt: F64, gaze: Point }
pub EyeLook is vector

pub data Look { left: EyeLook, right: EyeLook, left_rise: F64, right_rise: F64, gape: F64 }
pub Look is vector

// Each eye watches the nearest pool that has run away. Failing that it watches the `distraction`,
// and failing that it stares at the player.
pub fn Look.of(face: Reading, distraction: Point? = none) -> Look {
  // What the painter is given still answers the pools, each side its own.
  claim answers(result.left, face.left_brow) and answers(result.right, face.right_brow)
  claim result.left_rise == F64(expression.mouth_of(face).left_rise)
  claim result.right_rise == F64(expression.mouth_of(face).right_rise)
  claim (result.gape > 0.0) == (expression.mouth_of(face).gape > 0)

  // He smiles when he's delighted, and frowns when he's glum.
  spec rise = result.left_rise + result.right_rise
  claim if moods.of(face) == :delighted {
    rise >= 0.0 and (result.left_rise > 0.0 or result.right_rise > 0.0)
  }

  claim if moods.of(face) == :glum {
    rise <= 0.0 and (result.left_rise < 0.0 or result.right_rise < 0.0)
  }

  claim keeps_from_smiling(result, face)

  mouth = expression.mouth_of(face)
  Look {
    left: eye_look(left_eye, face.left_brow, face.runaways, distraction),
    right: eye_look(stage.mirrored(left_eye), face.right_brow, face.runaways, distraction),
    left_rise: F64(mouth.left_rise),
    right_rise: F64(mouth.right_rise),
    gape: F64(mouth.gape) / 100.0,
  }
}

// Melts for a frame of `seconds` toward the look that the face calls for. A smile that his mood
// forbids doesn't linger.
pub fn Look.melt_toward(edit self, face: Reading, distraction: Point?, seconds: F64) {
  claim keeps_from_smiling(self, face)

  self += (Look.of(face, distraction) - self) * (seconds * 14.0)
  if moods.of(face).forbids_smiling() {
    @left_rise = min(@left_rise, 0.0)
    @right_rise = min(@right_rise, 0.0)
  }
}

spec fn keeps_from_smiling(look: Look, face: Reading) -> Bool {
  if moods.of(face) is :furious | :worried | :weary {
    not (look.left_rise > 0.0 or look.right_rise > 0.0)
  }
}

// An eye at rest is 0.46 open.
spec fn answers(eye: EyeLook, brow: Feature?) -> Bool {
  if brow is some(it) {
    (eye.openness > 0.47) == (it.lift > 0)
      and (eye.openness < 0.45) == (it.lift < 0)
      and (eye.tilt > 0.0) == (it.slant > 0)
      and (eye.tilt < 0.0) == (it.slant < 0)
  } else {
    eye.openness > 0.99 and eye.tilt == 0.0
  }
}

fn eye_look(center: Point, brow: Feature?, runaways: [Point], distraction: Point?) -> EyeLook {
  claim answers(result, brow)

  eye = expression.eye_under(brow)
  target = runaways.min_by(it => (it - center).length()) else distraction else center
  EyeLook {
    openness: F64(eye.openness) / 100.0,
    tilt: F64(eye.tilt).to_radians(),
    gaze: (target - center) / ((target - center).length() + 40.0),
  }
}

// The same look partway through a blink. At a `shut` of 1, both eyes are closed.
pub fn Look.blinking(take self, shut: F64) -> Look {
  @left.openness *= 1.0 - shut
  @right.openness *= 1.0 - shut
  self
}
