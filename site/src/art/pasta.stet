// Noodles, and the numbered tags on their ends.
import browser
import ./brush { Pen }
import ./layout { tag_radius }
import ./point { Point }

pub table Dough | thickness: F64 | edge: Str | body: Str | shine: Str {
  noodle        | 19.0           | "#b9771c" | "#f2bd4e" | "#fde7a4"
}

pub fn paint_strand(pen: Pen, points: [Point], dough: Dough, scale: F64 = 1.0) {
  thickness = dough.thickness * scale
  brush.line(pen, points, thickness, brush.shadow, offset: Point { x: 3.0, y: 6.0 })
  brush.line(pen, points, thickness, dough.edge)
  brush.line(pen, points, thickness * 0.76, dough.body, offset: Point { x: -0.6, y: -0.8 })
  brush.line(pen, points, thickness * 0.2, dough.shine, offset: Point { x: -2.0, y: -2.6 })
}

pub fn paint_tag(pen: Pen, end: Int, at: Point, scale: F64 = 1.0) {
  radius = tag_radius * scale
  brush.disc(pen, at + Point { x: 3.0, y: 6.0 }, radius, brush.shadow)
  brush.ball(pen, at, radius, "#3f74a8", "#234a73")
  brush.ring(pen, at, radius - 1.5, 3.0, "#fffaf0")
  brush.write(pen, "{end + 1}", at, 1.08 * radius, "#fffaf0")
}
