// The finish. The plate draws back, and the fork lifts each noodle clear and hangs it on a rack.
import browser
import math { pi }
import ../rules/pairing { Pair, Pairing }
import ./brush { Pen }
import ./fork { Pose }
import ./layout { center }
import ./pasta
import ./point { Point, along_points, blend, ease, sample }
import ./tangle

const opening_seconds = 1.3
const closing_seconds = 1.8

// For each noodle, the fork spends this long reaching for it, and then this long carrying it.
const reaching_seconds = 0.4
const carrying_seconds = 0.8

const far_center = Point { x: 500.0, y: 684.0 }
const far_scale = 0.62
const rack_y = 62.0

pub fn seconds(noodles: Pairing) -> F64 { reach_time(noodles.size() / 2) + closing_seconds }

fn reach_time(turn: Int) -> F64 {
  opening_seconds + F64(turn) * (reaching_seconds + carrying_seconds)
}

fn lift_time(turn: Int) -> F64 { reach_time(turn) + reaching_seconds }

// This goes from 0 to 1 as the plate draws back.
pub fn opening(age: F64) -> F64 { ease(age, 0.2, opening_seconds) }

// Paints something that's on the plate, wherever the plate has got to.
pub fn on_plate(pen: Pen, age: F64, paint_it: fn()) {
  scale = blend(1.0, far_scale, opening(age))
  brush.placed(
    pen,
    center.toward(far_center, opening(age)) - center * scale,
    paint_it,
    scale: scale,
  )
}

// The noodles that the fork hasn't come to yet. The next one lies on top.
pub fn still_lying(noodles: Pairing, age: F64) -> List<Pair> {
  pairs = noodles.pairs()
  var lying = List<Pair>()
  for turn in reverse 0..pairs.size {
    if age < lift_time(turn) { lying.push(pairs[turn]) }
  }

  lying
}

// One noodle's trip from the plate to its hook on the rack.
data Trip { noodle: Pair, route: List<Point>, hook: Point, length: F64, lifted_at: F64 }

fn trips(noodles: Pairing) -> List<Trip> {
  pairs = noodles.pairs()
  spacing = min(960.0 / F64(pairs.size), 190.0)
  List.filled_by(pairs.size, turn => Trip {
    noodle: pairs[turn],
    route: tangle.route(pairs[turn], noodles.size())
      .map(it => far_center + (it - center) * far_scale),
    hook: Point {
      x: center.x + spacing * (F64(turn) - F64(pairs.size - 1) / 2.0),
      y: rack_y - 16.0,
    },
    length: if turn % 2 == 0 { 232.0 } else { 166.0 },
    lifted_at: lift_time(turn),
  })
}

fn Trip.progress(self, age: F64) -> F64 { ease(age, @lifted_at, @lifted_at + carrying_seconds) }

// The fork holds a noodle by its middle.
fn Trip.grip(self, age: F64) -> Point { along_points(@route, 0.5).toward(@hook, @progress(age)) }

// The middle comes away first, and the ends are dragged after it.
fn Trip.shape(self, age: F64) -> List<Point> {
  since_hung = age - @lifted_at - carrying_seconds
  swing = 26.0 * (since_hung * 7.0).sin() * (1.0 - ease(since_hung, 0.0, 1.6))
  sample(81, along => {
    side = 2.0 * along - 1.0
    hanging = @grip(age) + @draped(side) + Point { x: swing * side * side }
    is_free = ease(@progress(age), 0.5 * side.abs(), 0.35 + 0.65 * side.abs())
    along_points(@route, along).toward(hanging, is_free)
  })
}

// A point on a hanging noodle, measured from its top. `side` runs from -1 at one end to 1 at the
// other.
fn Trip.draped(self, side: F64) -> Point {
  bend = min(side.abs() * 6.0, 1.0) * pi / 2.0
  drop = max(side.abs() * 6.0 - 1.0, 0.0) / 5.0
  ripple = 5.0 * (drop * 8.0 + @hook.x + side.sign()).sin() * (drop * pi).sin()
  Point {
    x: side.sign() * 29.0 * bend.sin() + ripple,
    y: 29.0 * (1.0 - bend.cos()) + @length * drop,
  }
}

// Paints the rack, the fork, and every noodle that has left the plate. The one that's being carried
// hangs over the fork's tines.
pub fn paint(pen: Pen, noodles: Pairing, age: F64) {
  all = trips(noodles)
  paint_rod(pen, blend(-40.0, rack_y, opening(age)))
  for trip in all {
    if trip.progress(age) == 1.0 { trip.paint(pen, age) }
  }

  fork.paint(pen, fork_pose(all, age))
  for trip in all {
    if age >= trip.lifted_at and trip.progress(age) < 1.0 { trip.paint(pen, age) }
  }
}

fn Trip.paint(self, pen: Pen, age: F64) {
  points = @shape(age)
  growth = blend(far_scale, 1.0, @progress(age))
  pasta.paint_strand(pen, points, :noodle, scale: growth)
  pasta.paint_tag(pen, @noodle.low, along_points(points, 0.0), scale: min(growth, 0.8))
  pasta.paint_tag(pen, @noodle.high, along_points(points, 1.0), scale: min(growth, 0.8))
}

fn paint_rod(pen: Pen, y: F64) {
  rod = [Point { x: 22.0, y }, Point { x: 978.0, y }]
  brush.line(pen, rod, 24.0, "rgb(0 0 0 / 0.3)", offset: Point { x: 3.0, y: 8.0 })
  brush.line(pen, rod, 24.0, "#7a4620")
  brush.line(pen, rod, 9.0, "#b47a42", offset: Point { y: -4.0 })
  for knob in rod { brush.ball(pen, knob, 18.0, "#c98f55", "#6b3b18") }
}

// The handle points toward the middle of the table, so that it stays in the picture.
fn Trip.holding(self, age: F64) -> Pose {
  side = if @hook.x <= center.x { -1.0 } else { 1.0 }
  Pose {
    tip: @grip(age) + Point { x: 44.0 * side, y: 10.0 },
    angle: 1.1 * side,
    height: @progress(age),
  }
}

// Each move takes over from the one before, so applying them in order gives the pose at any time.
fn fork_pose(all: [Trip], age: F64) -> Pose {
  var pose = fork.at_rest
  for trip in all {
    pose =
      pose.toward(trip.holding(age), ease(age, trip.lifted_at - reaching_seconds, trip.lifted_at))
  }

  pose.toward(fork.at_rest, ease(age - reach_time(all.size), 0.0, 0.7))
}
