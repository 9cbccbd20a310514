import browser
import ../rules/stage { Point, point }
import ./looks { EyeLook, Look, left_eye }
import ./shapes { Pen, disc, fill, glow, ink, stroke, turn_clockwise }

// Both eyes are drawn about their own centers, with the nose to the right.
const eyeball = "M-50 2 C-46 -50 46 -50 50 2 C46 44 -46 44 -50 2 Z"

pub fn paint(pen: Pen, look: Look) {
  paint_eye(pen, look.left, left_eye, 1.0)
  paint_eye(pen, look.right, stage.mirrored(left_eye), -1.0)
}

fn paint_eye(pen: Pen, eye: EyeLook, center: Point, flip: F64) {
  pen.save()
  pen.translate(center.x, center.y)
  pen.scale(flip, 1)
  glow(pen, "190 110 85", 0.55, point(2.0, 0.0), 78.0)
  stroke(pen, "#c9825f", 3.0, "M-34 44 Q0 60 32 43")

  pen.save()
  pen.clip(Path2D(eyeball))
  fill(pen, "#fffaf0", eyeball)
  paint_iris(pen, eye, flip)
  paint_lid(pen, eye)
  pen.restore()

  stroke(pen, ink, 3.5, eyeball)
  pen.restore()
}

fn paint_iris(pen: Pen, eye: EyeLook, flip: F64) {
  // An iris that looked up past a low lid would leave the eye blank.
  height = max(4.0 + eye.gaze.y * 26.0, lid_height(eye) + 2.0)
  center: Point = point(3.0 + flip * eye.gaze.x * 30.0, height)
  radius = 21.0 - 6.0 * stage.ease(0.6, 1.0, eye.openness)
  disc(pen, "#2f4f52", center, radius)
  disc(pen, "#5f8f8c", center, radius - 2.5)
  disc(pen, "#15110f", center, radius * 0.55)
  disc(pen, "white", center + point(-0.36 * flip, -0.1) * radius, 3.6)
}

fn lid_height(eye: EyeLook) -> F64 { 33.0 - 78.0 * eye.openness }

fn paint_lid(pen: Pen, eye: EyeLook) {
  // The nose is to the right, so turning clockwise lowers the lid's inner end, as a stern brow
  // does.
  claim turn_clockwise.calls.size == 1
  claim before turn_clockwise(_, radians) {
    if 0.15 <= eye.openness <= 1.0 and 0.01 <= eye.tilt.abs() <= 1.0 {
      radians != 0.0 and (radians > 0.0) == (eye.tilt < 0.0)
    }
  }

  pen.translate(0, lid_height(eye))
  turn_clockwise(pen, -eye.tilt * stage.ease(0.0, 0.15, eye.openness))
  stroke(pen, "rgb(74 42 34 / 0.16)", 10.0, "M-70 3 Q0 7 70 3")
  fill(pen, "#e3a07c", "M-70 -1 Q0 2 70 -1 V-110 H-70 Z")
  stroke(pen, ink, 5.0, "M-70 -1 Q0 2 70 -1")
}
