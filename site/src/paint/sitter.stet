// The man himself, without his liquid.
import browser
import ../rules/head
import ../rules/stage { point }
import ./eyes
import ./looks { Look }
import ./shapes { Pen, disc, fill, glow, ink, outlined, shaded_skin, skin, stroke }

const head_path =
  "M" + head.outline.map(at => "{at.x.to_fixed(1)} {at.y.to_fixed(1)}").join(" ") + "Z"

pub fn paint(pen: Pen, look: Look) {
  paint_backdrop(pen)
  paint_shoulders(pen)
  on_both_sides(pen, paint_ear)
  paint_head(pen)
  eyes.paint(pen, look)
  paint_nose(pen)
  paint_mouth(pen, look)
}

fn on_both_sides(pen: Pen, paint_left: fn(Pen)) {
  paint_left(pen)
  pen.save()
  pen.transform(-1, 0, 0, 1, stage.size, 0)
  paint_left(pen)
  pen.restore()
}

fn paint_backdrop(pen: Pen) {
  pen.fill_style = "#b4d6cf"
  pen.fill_rect(0, 0, stage.size, stage.size)
  disc(pen, "#cde6de", point(stage.middle, 410.0), 362.0)
}

fn paint_shoulders(pen: Pen) {
  outlined(pen, "#66789a", "M130 810 Q150 736 300 706 H500 Q650 736 670 810 Z")
  outlined(pen, "#fffaf0", "M304 690 H496 L462 810 H338 Z")
  outlined(pen, shaded_skin, "M318 660 V700 L400 744 L482 700 V660 Z")
  on_both_sides(pen, paint_collar)
  outlined(pen, "#a8402f", "M386 737 Q400 732 414 737 V767 Q400 772 386 767 Z")
}

fn paint_collar(pen: Pen) {
  outlined(pen, "#55668a", "M304 694 L262 748 L290 760 L278 780 L306 810 H346 Z")
  outlined(pen, "#c6503c", "M400 752 L336 724 Q324 752 336 782 Z")
}

fn paint_ear(pen: Pen) {
  outlined(pen, "#eaa983", "M176 384 C138 346 112 390 128 436 C136 466 156 492 182 476 Z")
  stroke(pen, "#c9825f", 4.0, "M164 404 C146 384 136 410 150 436 Q160 432 162 450")
}

fn paint_head(pen: Pen) {
  fill(pen, "#e5a681", head_path)
  pen.save()
  pen.clip(Path2D(head_path))
  pen.translate(-20, -16)
  fill(pen, skin, head_path)
  pen.translate(20, 16)
  glow(pen, "255 236 214", 0.8, point(335.0, 190.0), 150.0)
  glow(pen, "232 110 92", 0.38, point(250.0, 486.0), 78.0)
  glow(pen, "232 110 92", 0.38, point(550.0, 486.0), 78.0)
  pen.restore()
  stroke(pen, ink, 4.5, head_path)

  // He has three hairs of his own.
  stroke(pen, ink, 3.0, "M384 94 Q378 62 354 56 M400 92 Q400 56 420 42 M416 94 Q426 68 450 68")
}

fn paint_nose(pen: Pen) {
  nose = "M380 404 C378 446 354 462 356 486 C358 510 382 504 386 508 Q400 516 414 508"
    + " C418 504 442 510 444 486 C446 462 422 446 420 404"
  glow(pen, "226 120 96", 0.6, point(402.0, 482.0), 50.0)
  glow(pen, "255 240 224", 0.8, point(390.0, 474.0), 18.0)
  stroke(pen, ink, 4.0, nose)
}

fn paint_mouth(pen: Pen, look: Look) {
  (left, right) = (612.0 - look.left_rise, 612.0 - look.right_rise)
  middle = 612.0 + (look.left_rise + look.right_rise) * 0.4
  (top, bottom) = (middle - 26.0 * look.gape, middle + 40.0 * look.gape)
  half = 48.0 - 24.0 * look.gape
  (from, to) = (stage.middle - half, stage.middle + half)
  upper_lip = "M{from} {left} C378 {top} 422 {top} {to} {right}"
  outlined(pen, "#6e2b28", "{upper_lip} C422 {bottom} 378 {bottom} {from} {left} Z")

  chin = 640.0 + 20.0 * look.gape
  stroke(pen, "#c9825f", 4.0, "M382 {chin} q18 7 36 0")
}
