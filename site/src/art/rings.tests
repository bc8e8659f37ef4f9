// Joins that close noodles 1-2, 3-4… into loops of these many noodles each.
fn knot_of(sizes: [Int]) -> Knot {
  var joins = List<Int>()
  for size in sizes {
    first = joins.size
    for at in 0..2 * size {
      joins.push(first + (if at % 2 == 0 { at - 1 } else { at + 1 }).floor_mod(2 * size))
    }
  }

  noodles = List.filled_by(joins.size, end => if end % 2 == 0 { end + 1 } else { end - 1 })
  Knot {
    noodles: Pairing.from_partners(noodles) else panic("not a pairing"),
    joins: Pairing.from_partners(joins) else panic("not a pairing"),
  }
}

// Every way to share out some noodles among loops, with the largest loop first.
fn partitions(total: Int, largest: Int) -> List<List<Int>> {
  if total == 0 { return [[]] }
  var found = List<List<Int>>()
  for first in 1..=min(total, largest) {
    for rest in partitions(total - first, first) { found.push([first] + rest) }
  }

  found
}

test "whatever the loops' sizes, each has its own ring on the slate, clear of the others" {
  noodle_count = each(1..9)
  for sizes in partitions(noodle_count, noodle_count) {
    rings = arrange(knot_of(sizes))
    expect rings.map(ring => ring.ends.size / 2) == sizes
    for i, ring in rings {
      expect (ring.center - center).length() + ring.radius + margin < slate_radius
      for other in rings[..i] {
        expect (ring.center - other.center).length()
          > ring.radius + other.radius + 2.0 * layout.tag_radius
      }
    }
  }
}
