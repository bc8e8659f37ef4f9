import ../rules/pairing { Pairing }
import ../rules/samples { all_pairings, paired, shuffled }

// The least room on a plate: round a pinch, between joins that needn't cross, and between a
// crossing and any third join. A strand is 14 thick, and a pinch 27 across.
data Gaps { pinch: F64 = 999.0, apart: F64 = 999.0, crossing: F64 = 999.0 }

fn gaps_in(joins: Pairing) -> Gaps {
  var board = Board(joins.size()), gaps = Gaps {}
  board.restore(joins)
  lanes = plan(board)
  lines = lanes.map(lane => sample(13, along => lane.point(along)))
  for i, lane in lanes {
    spots = sample(161, along => lane.point(along))
    for j, other in lanes {
      if i == j { continue }
      gaps.pinch = min(gaps.pinch, lane.point(lane.pinch).distance_to_line(lines[j]))
      if j < i { continue }
      nearest = spots.min_by(it => it.distance_to_line(lines[j])) else panic("it has spots")
      if [other.join.low, other.join.high].count(it => lane.join.low < it < lane.join.high) != 1 {
        gaps.apart = min(gaps.apart, nearest.distance_to_line(lines[j]))
        continue
      }

      for k, third in lines {
        if k != i and k != j {
          gaps.crossing = min(gaps.crossing, nearest.distance_to_line(third))
        }
      }
    }
  }

  gaps
}

test "four joins that pass the middle don't knot there, and 6–9 keeps clear of 7–8" {
  gaps = gaps_in(paired("1-13 2-10 3-12 4-11 5-14 6-9 7-8 15-16"))
  expect gaps.crossing > 50.0 and gaps.apart > 50.0 and gaps.pinch > 50.0
}

test "no three joins of six or ten ends cross at one spot, and every pinch has room" {
  set_time_limit(120s)
  for joins in all_pairings(each(3, 5)) {
    gaps = gaps_in(joins)
    expect gaps.crossing > 28.0 and gaps.apart > 28.0 and gaps.pinch > 28.0
  }
}

// Sixteen ends can make 28 crossings, so now and then three joins do meet.
test "joins of sixteen ends only touch where they have to cross, and never at a pinch" (seed: Int) {
  set_time_limit(120s)
  gaps = gaps_in(shuffled(8, seed))
  expect gaps.apart > 28.0 and gaps.pinch > 21.0
}

test "each pinch has room even when every join crosses every other" {
  expect gaps_in(paired("1-9 2-10 3-11 4-12 5-13 6-14 7-15 8-16")).pinch > 28.0
}
