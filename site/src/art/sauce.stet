// The heap of sauce. It's painted from a fixed seed, and so is the same over every dish.
import browser
import math { pi, tau }
import random { Rng }
import ./brush { Pen }
import ./layout { center, sauce_radius }
import ./point { Point, sample }

pub fn paint(pen: Pen) {
  var rng = random.new(11)
  fill_heap(pen, 1.05, "rgb(236 140 40 / 0.4)")
  fill_heap(pen, 1.0, brush.shadow, offset: Point { x: 4.0, y: 8.0 })
  brush.shade(pen, center, sauce_radius * 1.08, "#e04a26", "#9c1d10")
  brush.trace(pen, outline(1.0))
  pen.fill()

  pen.save()
  pen.clip()
  for _ in 0..150 { paint_lump(pen, edit rng) }
  for _ in 0..46 { paint_gloss(pen, edit rng) }
  pen.restore()

  for _ in 0..110 {
    paint_crumb(pen, scatter(0.92, edit rng), "rgb(44 62 20 / 0.75)", edit rng)
  }

  for _ in 0..120 {
    paint_crumb(pen, scatter(0.55 * rng.float(), edit rng), "#fbeec8", edit rng)
  }

  for angle in [-2.3, -0.5, 1.4] {
    brush.placed(pen, center, () => paint_basil(pen), angle: angle)
  }
}

fn outline(scale: F64) -> List<Point> {
  sample(160, along => {
    angle = tau * along
    ripple = 0.03 * (5.0 * angle + 1.0).sin()
      + 0.022 * (9.0 * angle).sin()
      + 0.012 * (16.0 * angle + 2.0).sin()
    center + Point.polar(sauce_radius * scale * (1.0 + ripple), angle)
  })
}

fn fill_heap(pen: Pen, scale: F64, color: Str, offset: Point = Point {}) {
  pen.fill_style = color
  brush.trace(pen, outline(scale), offset: offset)
  pen.fill()
}

// A spot that's chosen evenly from the middle of the heap, out to a share of its radius.
fn scatter(reach: F64, edit rng: Rng) -> Point {
  distance = sauce_radius * reach * rng.float().sqrt()
  center + Point.polar(distance, tau * rng.float())
}

fn paint_lump(pen: Pen, edit rng: Rng) {
  at = scatter(1.0, edit rng)
  radius = 14.0 + 30.0 * rng.float()
  brush.ball(
    pen,
    at + Point { x: 0.6, y: 0.7 } * radius,
    radius,
    "rgb(100 12 6 / 0.3)",
    "rgb(100 12 6 / 0)",
  )
  brush.ball(pen, at, radius, "rgb(245 100 52 / 0.5)", "rgb(200 50 24 / 0)")
}

fn paint_gloss(pen: Pen, edit rng: Rng) {
  at = scatter(0.95, edit rng)
  radius = 8.0 + 14.0 * rng.float()
  arc = sample(6, along => at + Point.polar(radius, pi * (1.05 + 0.35 * along)))
  brush.line(pen, arc, 3.0, "rgb(255 214 180 / 0.36)")
}

// A fleck of herb or of cheese.
fn paint_crumb(pen: Pen, at: Point, color: Str, edit rng: Rng) {
  length = 2.0 + 6.0 * rng.float()
  brush.line(pen, [at, at + Point.polar(length, tau * rng.float())], 3.0, color)
}

// The leaf's stalk is at the origin, and it points to the right.
fn paint_basil(pen: Pen) {
  pen.begin_path()
  pen.move_to(0, 0)
  pen.bezier_curve_to(14, -36, 62, -34, 92, 2)
  pen.bezier_curve_to(62, 32, 16, 34, 0, 0)
  brush.shade(pen, Point { x: 46.0 }, 52.0, "#58a43c", "#1f6123")
  pen.fill()

  vein = "rgb(190 230 150 / 0.55)"
  brush.line(pen, [Point {}, Point { x: 44.0, y: -2.0 }, Point { x: 82.0, y: 1.0 }], 2.0, vein)
  for x in [18.0, 36.0, 54.0] {
    fork = [Point { x: x + 14.0, y: -15.0 }, Point { x, y: -1.0 }, Point { x: x + 14.0, y: 13.0 }]
    brush.line(pen, fork, 1.2, vein)
  }
}
