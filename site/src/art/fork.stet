// The magic fork, and the flourish with which it gives its count.
import browser
import math { pi, tau }
import ./brush { Pen }
import ./layout { center }
import ./point { Point, blend, ease }

pub const counting_seconds = 2.0
pub const refusing_seconds = 1.5

const fork_scale = 0.85

// `tip` is the tip of the tines, and `height` goes from 0 on the table to 1 in the air.
pub data Pose { tip: Point, angle: F64 = 0.0, height: F64 = 0.0 }

pub const at_rest = Pose { tip: Point { x: 1056.0, y: 262.0 } }

pub fn Pose.toward(self, other: Pose, share: F64) -> Pose {
  Pose {
    tip: @tip.toward(other.tip, share),
    angle: blend(@angle, other.angle, share),
    height: blend(@height, other.height, share),
  }
}

// The fork stands upright, with the tip of its tines at the origin.
const outline =
  "M-37 6Q-33-6-29 6L-26 96Q-21 104-17 96L-15 4Q-11-8-7 4L-4 98Q0 106 4 98L7 4Q11-8 15 4"
    + "L17 96Q21 104 26 96L29 6Q33-6 37 6L41 112C42 160 10 168 9 220C9 330 27 440 27 510"
    + "C27 566-27 566-27 510C-27 440-9 330-9 220C-10 168-42 160-41 112Z"

pub fn paint(pen: Pen, pose: Pose) {
  shape = Path2D(outline)
  drop = Point { x: 4.0, y: 7.0 } * (1.0 + 3.0 * pose.height)
  pen.fill_style = "rgb(0 0 0 / 0.3)"
  brush.placed(pen, pose.tip + drop, () => pen.fill(shape), angle: pose.angle, scale: fork_scale)
  brush.placed(pen, pose.tip, () => paint_silver(pen, shape), angle: pose.angle, scale: fork_scale)
}

fn paint_silver(pen: Pen, shape: Path2D) {
  silver = pen.create_linear_gradient(-42, 0, 42, 0)
  silver.add_color_stop(0, "#aab4bf")
  silver.add_color_stop(0.38, "#ffffff")
  silver.add_color_stop(0.62, "#bcc5cf")
  silver.add_color_stop(1, "#7d8894")
  pen.fill_style = silver
  pen.fill(shape)
  pen.stroke_style = "#5c6672"
  pen.line_width = 1.5
  pen.stroke(shape)

  jewel = Point { y: 508.0 }
  brush.disc(pen, jewel, 17.0, "#c8962c")
  brush.ball(pen, jewel, 13.0, "#e2b8ff", "#6a22b0")
  paint_sparkle(pen, jewel - Point { x: 4.0, y: 5.0 }, 9.0)
}

fn paint_sparkle(pen: Pen, at: Point, radius: F64) {
  star = List.filled_by(
    8,
    i => at + Point.polar(if i % 2 == 0 { radius } else { 0.28 * radius }, tau * F64(i) / 8.0),
  )
  pen.fill_style = "#fff6cf"
  brush.trace(pen, star)
  pen.fill()
}

// The fork says no by wagging like a finger, about the end of its handle.
pub fn wagging(age: F64) -> Pose {
  angle = 0.24 * (age * 14.0).sin()
  tip = center + Point { y: 300.0 } + Point.polar(470.0, angle - pi / 2.0)
  at_rest.toward(
    Pose { tip, angle, height: 1.0 },
    ease(age, 0.0, 0.3) - ease(age, 1.15, refusing_seconds),
  )
}

// The fork circles above the heap without touching it, and a ring appears for each loop.
pub fn paint_counting(pen: Pen, loops: Int, age: F64) {
  presence = ease(age, 0.0, 0.35) - ease(age, 1.55, counting_seconds)
  circling = Point.polar(172.0, -0.6 + tau * ease(age, 0.2, 1.1))
  hovering = Pose { tip: center + circling, angle: -0.93, height: 1.0 }
  if presence > 0.0 {
    brush.placed(pen, center, () => paint_count(pen, loops, age), scale: presence)
  }

  paint(pen, at_rest.toward(hovering, presence))
}

fn paint_count(pen: Pen, loops: Int, age: F64) {
  brush.disc(pen, Point {}, 168.0, "rgb(30 14 44 / 0.86)")
  brush.ring(pen, Point {}, 168.0, 3.0, "#f2bd4e")
  brush.write(pen, "{loops}", Point { y: -14.0 }, 104.0, "#fff6cf")
  brush.write(pen, if loops == 1 { "loop" } else { "loops" }, Point { y: 52.0 }, 32.0, "#f2bd4e")
  for i in 0..loops {
    share = F64(i) / F64(loops)
    size = ease(age, 0.3 + 0.6 * share, 0.5 + 0.6 * share)
    brush.ring(
      pen,
      Point.polar(122.0, tau * share - pi / 2.0),
      23.0 * size,
      0.1 + 9.0 * size,
      "#f2bd4e",
    )
  }

  for i in 0..14 {
    twinkle = (age * 7.0 + F64(i) * 2.3).sin().abs()
    paint_sparkle(
      pen,
      Point.polar(196.0 + 18.0 * F64(i % 3), tau * F64(i) / 14.0 + age * 0.5),
      17.0 * twinkle,
    )
  }
}
