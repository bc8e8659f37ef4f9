// Where things lie on the table. Nothing here is ever read by the rules.
import math { pi, tau }
import ./point { Point, sample }

pub const width = 1120.0
pub const height = 1000.0
pub const center = Point { x: 500.0, y: 496.0 }
pub const plate_radius = 478.0
pub const sauce_radius = 282.0
pub const tag_radius = 35.0

const tag_orbit = 398.0

// The ends go clockwise from the top, like the hours on a clock.
pub fn end_angle(end: Int, end_count: Int) -> F64 {
  tau * (F64(end) + 0.5) / F64(end_count) - pi / 2.0
}

pub fn tag_at(end: Int, end_count: Int) -> Point {
  center + Point.polar(tag_orbit, end_angle(end, end_count))
}

// The piece of a noodle that runs from its tag to just under the sauce. It's the same for every
// dish, so it gives nothing away.
pub fn stub(end: Int, end_count: Int) -> List<Point> {
  sample(16, along => {
    swirl = 0.3 * along + 0.05 * (along * 7.0 + F64(end) * 2.4).sin() * (along * pi).sin()
    center + Point.polar(tag_orbit - 175.0 * along, end_angle(end, end_count) - swirl)
  })
}

// The tip of a loose end, which curls out past its tag.
pub fn loose_tip(end: Int, end_count: Int, point_count: Int) -> List<Point> {
  curl = 0.75 + 0.35 * (F64(end) * 1.7).sin()
  sample(point_count, along => {
    tag_at(end, end_count) + Point.polar(74.0 * along, end_angle(end, end_count) + curl * along)
  })
}
