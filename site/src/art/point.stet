// Points and curves in the picture's own units, with y pointing down.

pub data Point { x: F64 = 0.0, y: F64 = 0.0 }
pub Point is vector

pub fn Point.polar(radius: F64, angle: F64) -> Point {
  Point { x: radius * angle.cos(), y: radius * angle.sin() }
}

pub fn Point.length(self) -> F64 { @x.hypot(@y) }
pub fn Point.toward(self, other: Point, share: F64) -> Point { self + (other - self) * share }

// How far this is from the line that runs through these points, which all differ.
pub fn Point.distance_to_line(self, points: [Point]) -> F64 {
  var least = F64.infinity()
  for i in 1..points.size {
    (run, off) = (points[i] - points[i - 1], self - points[i - 1])
    miss = off - run * (dot(off, run) / dot(run, run)).clamp(0.0, 1.0)
    least = min(least, dot(miss, miss))
  }

  least.sqrt()
}

fn dot(a: Point, b: Point) -> F64 { a.x * b.x + a.y * b.y }

// Returns points along a curve, evenly spaced from 0 to 1 with both of those included.
pub fn sample(count: Int, point_at: fn(F64) -> Point) -> List<Point> {
  List.filled_by(count, i => point_at(F64(i) / F64(count - 1)))
}

pub fn bezier(from: Point, leaving: Point, arriving: Point, to: Point, along: F64) -> Point {
  middle = leaving.toward(arriving, along)
  early = from.toward(leaving, along).toward(middle, along)
  late = middle.toward(arriving.toward(to, along), along)
  early.toward(late, along)
}

// Rises smoothly from 0 to 1 as `time` goes from `from` to `to`.
pub fn ease(time: F64, from: F64, to: F64) -> F64 {
  share = ((time - from) / (to - from)).clamp(0.0, 1.0)
  share * share * (3.0 - 2.0 * share)
}

pub fn blend(from: F64, to: F64, share: F64) -> F64 { from + (to - from) * share }

// The point that's this share of the way through a list of two or more.
pub fn along_points(points: [Point], along: F64) -> Point {
  position = along * F64(points.size - 1)
  before = position.floor().to_int_clamped(0, points.size - 2)
  points[before].toward(points[before + 1], position - F64(before))
}
