// The moving parts of the face as plain numbers, so that one look can melt into the next.
import ../rules/expression
import ../rules/head
import ../rules/reading { Feature, Reading }
import ../rules/stage { Point, point }

pub const left_eye = point(302.0, head.eye_level)

// `openness` runs up to 1, and `gaze` is at most 1 long.
pub data EyeLook { openness: F64, tilt: F64, gaze: Point }
pub EyeLook is vector

pub data Look { left: EyeLook, right: EyeLook, left_rise: F64, right_rise: F64, gape: F64 }
pub Look is vector

// Each eye watches the nearest pool that has run away. Failing that it watches the `distraction`,
// and failing that it stares at the player.
pub fn Look.of(face: Reading, distraction: Point? = none) -> Look {
  mouth = expression.mouth_of(face)
  Look {
    left: eye_look(left_eye, face.left_brow, face.runaways, distraction),
    right: eye_look(stage.mirrored(left_eye), face.right_brow, face.runaways, distraction),
    left_rise: F64(mouth.left_rise),
    right_rise: F64(mouth.right_rise),
    gape: F64(mouth.gape) / 100.0,
  }
}

fn eye_look(center: Point, brow: Feature?, runaways: [Point], distraction: Point?) -> EyeLook {
  eye = expression.eye_under(brow)
  target = runaways.min_by(it => (it - center).length()) else distraction else center
  EyeLook {
    openness: F64(eye.openness) / 100.0,
    tilt: F64(eye.tilt).to_radians(),
    gaze: (target - center) / ((target - center).length() + 40.0),
  }
}

// The same look partway through a blink. At a `shut` of 1, both eyes are closed.
pub fn Look.blinking(take self, shut: F64) -> Look {
  @left.openness *= 1.0 - shut
  @right.openness *= 1.0 - shut
  self
}
