// The liquid is black, so all that's seen in it is the room that it reflects.
import ../rules/stage { Point, ease }

// Each part runs from 0 to 255.
pub data Light { red: F64, green: F64, blue: F64 }
pub Light is vector

const oil = Light { red: 7, green: 7, blue: 10 }
const softbox = Light { red: 245, green: 243, blue: 238 }
const window = Light { red: 78, green: 112, blue: 132 }
const ceiling = Light { red: 40, green: 42, blue: 54 }
const skin = Light { red: 74, green: 44, blue: 28 }

// The color of a surface whose normal leans by `facing`, which is 1 long where it's edge on.
pub fn reflection(facing: Point) -> Light {
  lean = min(1.0, facing.length_squared())
  upright = (1.0 - lean).sqrt()

  // This is the way that a ray from the eye bounces.
  (x, y, z) = (2.0 * upright * facing.x, 2.0 * upright * facing.y, 1.0 - 2.0 * lean)
  to_softbox = -0.3 * x - 0.72 * y + 0.63 * z
  to_window = 0.6 * x + 0.78 * y + 0.18 * z

  lamps = softbox * ease(0.9, 0.955, to_softbox) + window * ease(0.74, 0.95, to_window)
  oil
    + lamps
    + ceiling * ease(0.35, 0.95, to_softbox)
    + skin * ease(-0.2, -1.0, z) * ease(-0.3, 0.8, facing.y)
}
