// Where each join lies, given the others. It sways aside from them and from their crossings, and is
// pinched where it has room, so that it can be followed by eye.
import ../rules/board { Board }
import ../rules/pairing { Pair }
import ./layout
import ./point { Point, sample }

// `pinch` is how far along the join its two ends meet.
pub data Lane { join: Pair, end_count: Int, sway: F64 = 0.0, pinch: F64 = 0.5 }

// The first of these is chosen, unless a later one has more room.
const sways = [0.0, -0.03, 0.03, -0.06, 0.06, -0.09, 0.09, -0.12, 0.12, -0.16, 0.16]
const pinches = [0.5, 0.44, 0.56, 0.38, 0.62, 0.32, 0.68, 0.26, 0.74, 0.2, 0.8, 0.15, 0.85]

// Nothing that's further off than this is in a join's way.
const room = 64.0

pub fn Lane.point(self, along: F64) -> Point {
  layout.on_join(@join.low, @join.high, @end_count, along, sway: @sway)
}

fn Lane.spots(self) -> List<Point> { sample(41, along => @point(along)) }
fn Lane.outline(self) -> List<Point> { sample(9, along => @point(along)) }

pub fn plan(board: Board) -> List<Lane> {
  var lanes = board.joins().map(join => Lane { join, end_count: board.size() })

  // The second time round, each join can allow for those that moved after it.
  for _ in 0..2 {
    for i in 0..lanes.size {
      lanes[i].sway = best_sway(lanes[i], lanes[..i] + lanes[i + 1..])
    }
  }

  for i in 0..lanes.size {
    lanes[i].pinch = best_pinch(lanes[i], lanes[..i] + lanes[i + 1..])
  }

  lanes
}

fn best_sway(lane: Lane, others: [Lane]) -> F64 {
  (strands, knots) = (others.flat_map(it => it.spots()), crossings(others))
  best = sways.min_by(sway => {
    outline = Lane { ..lane, sway }.outline()
    crowding(outline, strands) + 4.0 * crowding(outline, knots) + 4.0 * sway.abs()
  })

  best else panic("there are some sways")
}

fn crowding(outline: [Point], spots: [Point]) -> F64 {
  spots.sum(spot => {
    nearness = max(1.0 - spot.distance_to_line(outline) / room, 0.0)
    nearness * nearness
  })
}

fn crossings(lanes: [Lane]) -> List<Point> {
  var found = List<Point>()
  for lane in lanes {
    for other in lanes {
      if not (lane.join.low < other.join.low < lane.join.high < other.join.high) { continue }
      outline = other.outline()
      found.push(lane.spots().min_by(it => it.distance_to_line(outline)) else panic("it has spots"))
    }
  }

  found
}

// A pinch has to be clear of its own tags too, which are painted over it.
fn best_pinch(lane: Lane, others: [Lane]) -> F64 {
  outlines = others.map(it => it.outline())
  best = pinches.min_by(along => {
    at = lane.point(along)
    var gap = room
    for outline in outlines { gap = min(gap, at.distance_to_line(outline)) }
    for tag in [0.0, 1.0] {
      gap = min(gap, (lane.point(tag) - at).length() - layout.tag_radius)
    }

    -gap
  })

  best else panic("there are some pinches")
}
