// The few strokes that everything else is painted with. The light comes from the top left.
import browser
import math { tau }
import ./point { Point }

pub type Pen = CanvasRenderingContext2D

pub const shadow = "rgb(50 12 4 / 0.26)"

pub fn disc(pen: Pen, at: Point, radius: F64, color: Str) {
  pen.fill_style = color
  circle(pen, at, radius)
  pen.fill()
}

pub fn ring(pen: Pen, at: Point, radius: F64, thickness: F64, color: Str) {
  pen.stroke_style = color
  pen.line_width = thickness
  circle(pen, at, radius)
  pen.stroke()
}

pub fn circle(pen: Pen, at: Point, radius: F64) {
  pen.begin_path()
  pen.arc(at.x, at.y, radius, 0, tau)
}

pub fn trace(pen: Pen, points: [Point], offset: Point = Point {}) {
  pen.begin_path()
  for point in points { pen.line_to(point.x + offset.x, point.y + offset.y) }
}

pub fn line(pen: Pen, points: [Point], thickness: F64, color: Str, offset: Point = Point {}) {
  pen.stroke_style = color
  pen.line_width = thickness
  pen.line_cap = :round
  pen.line_join = :round
  trace(pen, points, offset: offset)
  pen.stroke()
}

// Sets the fill to one that shades a rounded thing, from its lit side to its edge.
pub fn shade(pen: Pen, at: Point, radius: F64, lit: Str, dark: Str) {
  fill =
    pen.create_radial_gradient(at.x - 0.3 * radius, at.y - 0.35 * radius, 0, at.x, at.y, radius)
  fill.add_color_stop(0, lit)
  fill.add_color_stop(1, dark)
  pen.fill_style = fill
}

pub fn ball(pen: Pen, at: Point, radius: F64, lit: Str, dark: Str) {
  shade(pen, at, radius, lit, dark)
  circle(pen, at, radius)
  pen.fill()
}

pub fn write(pen: Pen, text: Str, at: Point, size: F64, color: Str) {
  pen.font = "700 {size}px 'Avenir Next', 'Trebuchet MS', 'Liberation Sans', sans-serif"
  pen.text_align = :center
  pen.text_baseline = :alphabetic
  pen.fill_style = color
  pen.fill_text(text, at.x, at.y + 0.35 * size)
}

// Paints with the origin moved, turned and scaled, and then puts it back.
pub fn placed(pen: Pen, at: Point, paint: fn(), angle: F64 = 0.0, scale: F64 = 1.0) {
  pen.save()
  pen.translate(at.x, at.y)
  pen.rotate(angle)
  pen.scale(scale, scale)
  paint()
  pen.restore()
}
