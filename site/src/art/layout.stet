// Where things lie on the table. Nothing here is ever read by the rules.
import math { pi, tau }
import ./point { Point, bezier, sample }

pub const width = 1120.0
pub const height = 1000.0
pub const center = Point { x: 500.0, y: 496.0 }
pub const plate_radius = 478.0
pub const sauce_radius = 282.0
pub const tag_radius = 35.0

// How far from the middle of a tag a press still counts.
pub const reach = 70.0

const tag_orbit = 398.0

// The ends go clockwise from the top, like the hours on a clock.
pub fn end_angle(end: Int, end_count: Int) -> F64 {
  tau * (F64(end) + 0.5) / F64(end_count) - pi / 2.0
}

pub fn tag_at(end: Int, end_count: Int) -> Point {
  center + Point.polar(tag_orbit, end_angle(end, end_count))
}

// The piece of a noodle that runs from its tag to just under the sauce. It's the same for every
// dish, so it gives nothing away.
pub fn stub(end: Int, end_count: Int) -> List<Point> {
  sample(16, along => {
    swirl = 0.3 * along + 0.05 * (along * 7.0 + F64(end) * 2.4).sin() * (along * pi).sin()
    center + Point.polar(tag_orbit - 175.0 * along, end_angle(end, end_count) - swirl)
  })
}

// The tip of a loose end, which curls out past its tag.
pub fn loose_tip(end: Int, end_count: Int, point_count: Int) -> List<Point> {
  curl = 0.75 + 0.35 * (F64(end) * 1.7).sin()
  sample(point_count, along => {
    tag_at(end, end_count) + Point.polar(74.0 * along, end_angle(end, end_count) + curl * along)
  })
}

// The end that a finger at this point means, if any. No two ends' reaches overlap.
pub fn end_near(point: Point, end_count: Int) -> Int? {
  List
    .filled_by(end_count, end => tag_at(end, end_count))
    .find_where(tag => (tag - point).length() <= reach)
}

// A point on the curve that a join makes over the sauce, from one tag to the other. `sway`
// bows it further in, by that share of its length.
pub fn on_join(from: Int, to: Int, end_count: Int, along: F64, sway: F64 = 0.0) -> Point {
  if from > to { return on_join(to, from, end_count, 1.0 - along, sway: sway) }
  (start, finish) = (tag_at(from, end_count), tag_at(to, end_count))
  length = (finish - start).length()

  // A long join is nearly straight, so that the joins don't crowd in the middle. A short one bows
  // in from the tags, but not as far as a longer one that passes round it.
  outward = Point.polar(1.0, (end_angle(from, end_count) + end_angle(to, end_count)) / 2.0)
  inward = if 2 * (to - from) > end_count { outward } else { outward * -1.0 }
  bow = 0.18 * (start.toward(finish, 0.5) - center).length() + sway * length
  start.toward(finish, along) + inward * (bow * (along * pi).sin())
}

// An end that's been picked up, and stretched to a point.
pub fn stretched_tip(end: Int, end_count: Int, to: Point, point_count: Int) -> List<Point> {
  tag = tag_at(end, end_count)
  sag = tag.toward(to, 0.5).toward(center, 0.15)
  sample(point_count, along => bezier(tag, tag.toward(sag, 0.7), sag, to, along))
}
