// The part of each noodle that's past its tag. It stretches to wherever it's wanted, on springs.
import ./lanes { Lane }
import ./layout
import ./point { Point, blend, sample }

const point_count = 14
const longest_step = 1.0 / 60.0

pub data Tip { points: List<Point>, speeds: List<Point> }

// An end that's been picked up. It follows the pointer if it's being dragged.
pub data Grip { end: Int, pointer: Point? = none }

// Where each end's tip should come to rest.
pub fn resting_places(joins: [Lane], count: Int, grip: Grip?) -> List<List<Point>> {
  List.filled_by(count, end => {
    if grip is some(held) and held.end == end {
      raised = layout.tag_at(end, count).toward(layout.center, 0.36)
      layout.stretched_tip(end, count, held.pointer else raised, point_count)
    } else if joins.first_where(it => it.join.low == end or it.join.high == end) is some(lane) {
      tag = if lane.join.low == end { 0.0 } else { 1.0 }
      sample(point_count, along => lane.point(blend(tag, lane.pinch, along)))
    } else {
      layout.loose_tip(end, count, point_count)
    }
  })
}

pub fn Tip.at_rest(place: [Point]) -> Tip {
  Tip { points: place, speeds: List.filled(place.size, Point {}) }
}

pub fn Tip.last_point(self) -> Point { @points[@points.size - 1] }

// A tip that has all but arrived stops dead, so that a still picture isn't painted again.
pub fn Tip.follow(edit self, place: [Point], seconds: F64) {
  steps = (seconds / longest_step).ceil().to_int_clamped(1, 60)
  for _ in 0..steps { @step(place, seconds / F64(steps)) }
  is_slow = @speeds.all(speed => speed.length() < 4.0)
  if is_slow and (@last_point() - place[place.size - 1]).length() < 0.4 {
    self = Tip.at_rest(place)
  }
}

// The middle is slacker than the two ends, so it trails behind them and wobbles.
fn Tip.step(edit self, place: [Point], seconds: F64) {
  for i, goal in place {
    along = F64(i) / F64(place.size - 1)
    stiffness = 420.0 - 1000.0 * along * (1.0 - along)
    force = (goal - @points[i]) * stiffness - @speeds[i] * (1.1 * stiffness.sqrt())
    @speeds[i] += force * seconds
    @points[i] += @speeds[i] * seconds
  }
}
