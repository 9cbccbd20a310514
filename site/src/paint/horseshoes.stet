import browser
import math { tau }
import ../rules/magnets { Color, Magnet, farthest_gap, nearest_gap }
import ./shapes { Pen, fill, ink, outlined, stroke }

// A horseshoe is drawn about its middle, with its tips down.
const body = "M-38 38 V-6 A38 38 0 0 1 38 -6 V38 H14 V-6 A14 14 0 0 0 -14 -6 V38 Z"
const tips = "M-38 19 H-14 V38 H-38 Z M14 19 H38 V38 H14 Z"

table enamel(color: Color) -> Str {
  :red    => "#dd4436"
  :blue   => "#3577d4"
  :yellow => "#f0b429"
  :green  => "#2f9e63"
}

pub fn paint(pen: Pen, color: Color, magnet: Magnet) {
  // A magnet that's farther from the skin is nearer the player, so it's larger and its shadow
  // falls away from it.
  lift = F64(magnet.gap - nearest_gap) / F64(farthest_gap - nearest_gap)
  pen.save()
  pen.translate(3.0 + 12.0 * lift, 4.0 + 18.0 * lift)
  place(pen, color, magnet, 0.9)
  fill(pen, "rgb(40 30 40 / {0.3 - 0.16 * lift})", body)
  pen.restore()

  pen.save()
  place(pen, color, magnet, 0.88 + 0.24 * lift)
  outlined(pen, enamel(color), body)
  outlined(pen, "#dfe4ea", tips)
  stroke(pen, "rgb(255 255 255 / 0.55)", 4.5, "M-29 8 V-6 A29 29 0 0 1 -8 -34")
  pen.restore()
}

fn place(pen: Pen, color: Color, magnet: Magnet, size: F64) {
  reach = color.reach()
  pen.translate(magnet.spot.x + reach.x, magnet.spot.y + reach.y)
  pen.rotate(reach.y.atan2(reach.x) + tau / 4.0)
  pen.scale(size, size)
}
