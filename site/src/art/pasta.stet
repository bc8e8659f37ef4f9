// Noodles, and the numbered tags on their ends.
import browser
import ./brush { Pen }
import ./layout { tag_radius }
import ./point { Point }

pub table Dough | thickness: F64 | edge: Str | body: Str | shine: Str {
  noodle        | 19.0           | "#b9771c" | "#f2bd4e" | "#fde7a4"
  join          | 14.0           | "#a8803c" | "#fdeec2" | "#ffffff"
  pinned        | 14.0           | "#24561f" | "#7fc453" | "#d5f3b0"
  sky           | 14.0           | "#1d5a8a" | "#8fd3ff" | "#e6f6ff"
  rose          | 14.0           | "#962d5c" | "#ffb0d2" | "#ffeaf3"
  squid         | 14.0           | "#e9e2f0" | "#26222e" | "#8d869c"
  violet        | 14.0           | "#3d1f7a" | "#a883f5" | "#e4d7ff"
  teal          | 14.0           | "#07474f" | "#12a5b4" | "#a5f0f5"
  cobalt        | 14.0           | "#dbe4ff" | "#2447d6" | "#93a9ff"
  beet          | 14.0           | "#ffdcf7" | "#b8169f" | "#f58fe4"
}

pub fn paint_strand(pen: Pen, points: [Point], dough: Dough, scale: F64 = 1.0) {
  thickness = dough.thickness * scale
  brush.line(pen, points, thickness, brush.shadow, offset: Point { x: 3.0, y: 6.0 })
  brush.line(pen, points, thickness, dough.edge)
  brush.line(pen, points, thickness * 0.76, dough.body, offset: Point { x: -0.6, y: -0.8 })
  brush.line(pen, points, thickness * 0.2, dough.shine, offset: Point { x: -2.0, y: -2.6 })
}

// The little knot where two ends are pinched together.
pub fn paint_pinch(pen: Pen, at: Point, dough: Dough) {
  radius = dough.thickness * 0.95
  brush.disc(pen, at, radius, dough.edge)
  brush.ball(pen, at, radius - 2.0, dough.shine, dough.body)
}

pub table Glaze | lit: Str  | dark: Str | ink: Str {
  plain         | "#3f74a8" | "#234a73" | "#fffaf0"
  held          | "#ffe08a" | "#f0a81e" | "#3a2206"
  pinned        | "#43903f" | "#245f27" | "#fffaf0"
}

// A band round a tag, in the color of its join.
pub fn paint_collar(pen: Pen, at: Point, dough: Dough) {
  brush.ring(pen, at, tag_radius + 6.0, 12.0, dough.edge)
  brush.ring(pen, at, tag_radius + 5.0, 10.0, dough.body)
}

pub fn paint_tag(pen: Pen, end: Int, at: Point, glaze: Glaze = :plain, scale: F64 = 1.0) {
  radius = tag_radius * scale
  brush.disc(pen, at + Point { x: 3.0, y: 6.0 }, radius, brush.shadow)
  brush.ball(pen, at, radius, glaze.lit, glaze.dark)
  brush.ring(pen, at, radius - 1.5, 3.0, glaze.ink)
  brush.write(pen, "{end + 1}", at, 1.08 * radius, glaze.ink)
}
