// The few kinds of mark that the picture is made of. Shapes are written as SVG paths.
import browser
import math { tau }
import ./geometry { Point }

pub type Pen = CanvasRenderingContext2D

pub const ink = "#4a382c"
pub const blue_ink = "#27479a"
pub const thread_red = "#b23a2e"
pub const hexagon = "M50 -21.7 V21.7 L0 43.3 L-50 21.7 V-21.7 L0 -43.3 Z"

// Fills a shape, with no outline.
pub fn wash(pen: Pen, shape: Str, color: Str) {
  pen.fill_style = color
  pen.fill(Path2D(shape))
}

// Fills a shape, and outlines it in ink.
pub fn paint(pen: Pen, shape: Str, color: Str) {
  path = Path2D(shape)
  pen.fill_style = color
  pen.fill(path)
  pen.stroke_style = ink
  pen.line_width = 1.3
  pen.stroke(path)
}

pub fn line(pen: Pen, shape: Str, color: Str, width: F64) {
  pen.stroke_style = color
  pen.line_width = width
  pen.stroke(Path2D(shape))
}

pub fn dashes(pen: Pen, shape: Str, color: Str, width: F64, length: F64) {
  pen.set_line_dash([length, length])
  line(pen, shape, color, width)
  pen.set_line_dash(List<F64>())
}

pub fn oval(pen: Pen, x: F64, y: F64, across: F64, down: F64, color: Str) {
  pen.fill_style = color
  pen.begin_path()
  pen.ellipse(x, y, across, down, 0, 0, tau)
  pen.fill()
}

pub fn dot(pen: Pen, x: F64, y: F64, radius: F64, color: Str) {
  oval(pen, x, y, radius, radius, color)
}

pub fn shadow(pen: Pen, x: F64, y: F64, radius: F64) {
  oval(pen, x, y, radius, radius * 0.4, "rgb(50 60 30 / 0.2)")
}

pub fn segment(from: Point, to: Point) -> Text { "M{from.x} {from.y} L{to.x} {to.y}" }

// Draws something with its origin at `place`.
pub fn stamp(pen: Pen, place: Point, draw: fn(), size: F64 = 1.0, is_mirrored: Bool = false) {
  pen.save()
  pen.translate(place.x, place.y)
  pen.scale(if is_mirrored { -size } else { size }, size)
  pen.line_cap = :round
  pen.line_join = :round
  draw()
  pen.restore()
}
