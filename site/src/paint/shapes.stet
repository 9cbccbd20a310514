// Shorthand for the shapes that the picture is made of.
import browser
import math { tau }
import ../rules/stage { Point }

pub type Pen = CanvasRenderingContext2D

pub const ink = "#4a2a22"
pub const skin = "#f2bd98"
pub const shaded_skin = "#dd9873"

pub fn pen_of(canvas: HTMLCanvasElement) -> Pen {
  canvas.get_context("2d") else panic("a canvas has a 2D context")
}

// Turns whatever is drawn next. A claim can name this, though not the pen's own method.
pub fn turn_clockwise(pen: Pen, radians: F64) { pen.rotate(radians) }

// Squeezes the text if it's wider than `widest`. A claim can name this, too.
pub fn write(pen: Pen, text: Str, at: Point, widest: F64) {
  pen.fill_text(text, at.x, at.y, max_width: widest)
}

// `path` is written as it would be in SVG.
pub fn fill(pen: Pen, color: Str, path: Str) {
  pen.fill_style = color
  pen.fill(Path2D(path))
}

pub fn stroke(pen: Pen, color: Str, width: F64, path: Str) {
  pen.stroke_style = color
  pen.line_width = width
  pen.line_cap = :round
  pen.line_join = :round
  pen.stroke(Path2D(path))
}

pub fn outlined(pen: Pen, color: Str, path: Str) {
  fill(pen, color, path)
  stroke(pen, ink, 4.0, path)
}

pub fn disc(pen: Pen, color: Str, center: Point, radius: F64) {
  pen.fill_style = color
  pen.begin_path()
  pen.arc(center.x, center.y, radius, 0, tau)
  pen.fill()
}

// A patch that fades away from its center. `rgb` is three numbers, such as "255 0 0".
pub fn glow(pen: Pen, rgb: Str, opacity: F64, center: Point, radius: F64) {
  fade = pen.create_radial_gradient(center.x, center.y, 0, center.x, center.y, radius)
  fade.add_color_stop(0, "rgb({rgb} / {opacity})")
  fade.add_color_stop(1, "rgb({rgb} / 0)")
  pen.fill_style = fade
  pen.fill_rect(center.x - radius, center.y - radius, 2.0 * radius, 2.0 * radius)
}

// A canvas that isn't on the page.
pub fn new_canvas(width: Int, height: Int) -> HTMLCanvasElement {
  canvas = document.create_element("canvas")
  canvas.width = width
  canvas.height = height
  canvas
}
