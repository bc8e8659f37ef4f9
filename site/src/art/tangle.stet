// The way that a noodle winds about under the sauce. It's made up from the noodle's two ends when
// it comes to be drawn, and is only for show.
import random
import ../rules/pairing { Pair }
import ./layout { center }
import ./point { Point }

// The whole noodle, from the tag on its low end to the tag on its high one.
pub fn route(noodle: Pair, end_count: Int) -> List<Point> {
  var rng = random.new(noodle.low * end_count + noodle.high)
  (first, last) = (layout.stub(noodle.low, end_count), layout.stub(noodle.high, end_count))
  var corners = heading_in(first), angle = layout.end_angle(noodle.low, end_count)
  for _ in 0..3 {
    angle -= 1.4 + 0.9 * rng.float()
    corners.push(center + Point.polar(110.0 + 130.0 * rng.float(), angle))
  }

  corners.append(heading_in(last).reversed())
  for _ in 0..3 { corners = rounded(corners) }
  first + corners + last.reversed()
}

// A stub's inner end, and a point further on in the same direction.
fn heading_in(stub: [Point]) -> List<Point> {
  (before, inner) = (stub[stub.size - 2], stub[stub.size - 1])
  [inner, before.toward(inner, 6.0)]
}

// Cuts off each corner, by Chaikin's method.
fn rounded(corners: [Point]) -> List<Point> {
  var points: List<Point> = [corners[0]]
  for i in 1..corners.size {
    points.push(corners[i - 1].toward(corners[i], 0.25))
    points.push(corners[i - 1].toward(corners[i], 0.75))
  }

  points + [corners[corners.size - 1]]
}
