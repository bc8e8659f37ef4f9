// The way that a noodle winds about under the sauce. It's made up from the noodle's two ends when
// it comes to be drawn, and is only for show.
import math { tau }
import random { Rng }
import ../rules/pairing { Pair }
import ./layout { center }
import ./point { Point }

// The whole noodle, from the tag on its low end to the tag on its high one.
pub fn route(noodle: Pair, end_count: Int) -> List<Point> {
  (first, last) = (layout.stub(noodle.low, end_count), layout.stub(noodle.high, end_count))
  (from, to) = (heading_in(first), heading_in(last).reversed())
  var corners = if end_count > 6 {
    winding(from, to, noodle.low * end_count + noodle.high)
  } else {
    from + plain_bends(noodle, from[1], to[0]) + to
  }

  for _ in 0..3 { corners = rounded(corners) }
  first + corners + last.reversed()
}

// A practice noodle is meant to be followed by eye, so it goes straight across. Those between
// opposite ends pass the middle on different sides, so that all three don't meet there.
fn plain_bends(noodle: Pair, from: Point, to: Point) -> List<Point> {
  if noodle.high - noodle.low != 3 { return [from.toward(to, 0.5).toward(center, 0.1)] }
  aside = Point { x: to.y - from.y, y: from.x - to.x } * if noodle.low == 1 { -0.2 } else { 0.2 }
  [from.toward(to, 0.3) + aside, from.toward(to, 0.7) + aside]
}

// Most random routes have a kink somewhere, so this takes the gentlest of many.
fn winding(from: [Point], to: [Point], seed: Int) -> List<Point> {
  var rng = random.new(seed)
  sketches = List.filled_by(40, _ => from + bends(edit rng) + to)
  sketches.min_by(it => -tightest_radius(it)) else panic("there are some sketches")
}

fn bends(edit rng: Rng) -> List<Point> {
  List.filled_by(3, _ => center + Point.polar(90.0 + 170.0 * rng.float(), tau * rng.float()))
}

// Roughly the radius of the sharpest turn, once the corners have been rounded.
fn tightest_radius(corners: [Point]) -> F64 {
  var tightest = F64.infinity()
  for i in 2..corners.size {
    (into, out) = (corners[i - 1] - corners[i - 2], corners[i] - corners[i - 1])
    turn = (into.x * out.y - into.y * out.x).atan2(into.x * out.x + into.y * out.y)
    tightest = min(tightest, min(into.length(), out.length()) / (turn.abs() / 2.0).tan())
  }

  tightest
}

// A stub's inner end, and a point further on in the same direction.
fn heading_in(stub: [Point]) -> List<Point> {
  (before, inner) = (stub[stub.size - 2], stub[stub.size - 1])
  [inner, before.toward(inner, 6.0)]
}

// Cuts off each corner, by Chaikin's method.
fn rounded(corners: [Point]) -> List<Point> {
  var points: List<Point> = [corners[0]]
  for i in 1..corners.size {
    points.push(corners[i - 1].toward(corners[i], 0.25))
    points.push(corners[i - 1].toward(corners[i], 0.75))
  }

  points + [corners[corners.size - 1]]
}
