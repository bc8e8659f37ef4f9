// The page's tests find things by these same functions, so here they're tied to the tags.
import ../rules/board { Board }
import ../rules/pairing { Pair }
import ./lanes
import ./tangle
import ./tips

fn is_at(a: Point, b: Point) -> Bool { (a - b).length() < 0.01 }

test "a noodle runs from the tag on one of its ends to the tag on the other" {
  count = each(6, 10, 16)
  for high in 0..count {
    for low in 0..high {
      route = tangle.route(Pair { low, high }, count)
      expect is_at(route[0], tag_at(low, count))
      expect is_at(route[route.size - 1], tag_at(high, count))
    }
  }
}

test "the two halves of a join leave their own tags, and meet" {
  count = each(6, 10, 16)
  for high in 0..count {
    for low in 0..high {
      var joins = Board(count)
      expect joins.join(low, high)
      places = tips.resting_places(lanes.plan(joins), count, none)
      (from_low, from_high) = (places[low], places[high])
      expect is_at(from_low[0], tag_at(low, count)) and is_at(from_high[0], tag_at(high, count))
      expect is_at(from_low[from_low.size - 1], from_high[from_high.size - 1])
    }
  }
}

test "a press anywhere on a tag means that end, and one on the sauce means none" {
  count = each(6, 10, 16)
  for end in 0..count {
    for step in 0..12 {
      on_rim = tag_at(end, count) + Point.polar(tag_radius, tau * F64(step) / 12.0)
      expect end_near(on_rim, count) == end
    }

    expect end_near(center + Point.polar(sauce_radius, end_angle(end, count)), count) is none
  }
}
