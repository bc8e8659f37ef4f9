import ../rules/samples { all_pairings }
import ./point { along_points, sample }

// A noodle is 19 thick.
fn is_near(spot: Point, noodle: [Point]) -> Bool { spot.distance_to_line(noodle) < 30.0 }

test "practice noodles only meet where they have to cross, briefly, and two at a time" {
  noodles = each(all_pairings(3)).pairs()
  routes = noodles.map(noodle => sample(40, along => along_points(route(noodle, 6), along)))
  for i, noodle in noodles {
    spots = sample(400, along => along_points(routes[i], along))
    expect not spots.any(spot => routes.all(it => is_near(spot, it)))
    for j, other in noodles {
      if i == j { continue }
      near = spots.filter(spot => is_near(spot, routes[j]))
      must_cross = [other.low, other.high].count(end => noodle.low < end < noodle.high) == 1
      expect near.is_empty() != must_cross and near.all(spot => (spot - near[0]).length() < 100.0)
    }
  }
}
