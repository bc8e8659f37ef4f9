// Of the three ways to join four ends, one makes a loop more than the other two.
import ../pairing { Pairing }
import ./splitting { is_rejoined, loop_count, noodle_splits_a_loop }

pub spec data Ways { first: Pairing, second: Pairing, third: Pairing }

// End a is joined to b in the first, to c in the second and to d in the third. No other ends
// differ.
pub spec fn Ways.differ_at(self, a: Int) -> Bool {
  if not (0 <= a < @first.size()
      and @second.size() == @first.size()
      and @third.size() == @first.size()) {
    return false
  }

  (b, c, d) = (@first.partners[a], @second.partners[a], @third.partners[a])
  b != c
    and c != d
    and d != b
    and @first.partners[c] == d
    and @second.partners[b] == d
    and @third.partners[b] == c
    and every end, partner in @first.partners {
      end == a
        or end == b
        or end == c
        or end == d
        or (@second.partners[end] == partner and @third.partners[end] == partner)
    }
}

pub spec fn with_join(joins: Pairing, a: Int, b: Int) -> Pairing {
  opaque

  require 0 <= a < joins.size(), 0 <= b < joins.size(), a != b, joins.partners[a] != b
  claim is_rejoined(result, joins, a, b)

  (c, d) = (joins.partners[a], joins.partners[b])
  partners =
    joins.partners.with_item_at(a, b).with_item_at(b, a).with_item_at(c, d).with_item_at(d, c)
  Pairing.from_partners(partners) else joins
}

spec fn one_is_higher(x: Int, y: Int, z: Int) -> Bool {
  (x == y and z == x + 1) or (y == z and x == y + 1) or (z == x and y == z + 1)
}

// If one of the ways joins the noodle at end a, that splits a loop of each of the others.
pub proof fn noodle_is_in_best_way(noodles: Pairing, ways: Ways, a: Int) {
  require ways.differ_at(a), noodles.size() == ways.first.size()

  (first, second, third, mate) = (ways.first, ways.second, ways.third, noodles.partners[a])
  (x, y, z) = (loop_count(noodles, first), loop_count(noodles, second), loop_count(noodles, third))
  claim if first.partners[a] == mate { x == y + 1 and x == z + 1 }
  claim if second.partners[a] == mate { y == x + 1 and y == z + 1 }
  claim if third.partners[a] == mate { z == x + 1 and z == y + 1 }

  if first.partners[a] == mate {
    noodle_splits_a_loop(noodles, second, first, a, mate)
    noodle_splits_a_loop(noodles, third, first, a, mate)
  } else if second.partners[a] == mate {
    noodle_splits_a_loop(noodles, first, second, a, mate)
    noodle_splits_a_loop(noodles, third, second, a, mate)
  } else if third.partners[a] == mate {
    noodle_splits_a_loop(noodles, first, third, a, mate)
    noodle_splits_a_loop(noodles, second, third, a, mate)
  }
}

// If none does, joining it in all three gives each a loop more, and leaves three ways at another
// end.
pub proof fn one_way_is_best(noodles: Pairing, ways: Ways, a: Int) {
  require ways.differ_at(a), noodles.size() == ways.first.size()
  decreases noodles.size() - loop_count(noodles, ways.first)
  claim one_is_higher(
    loop_count(noodles, ways.first),
    loop_count(noodles, ways.second),
    loop_count(noodles, ways.third),
  )

  (first, second, third, mate) = (ways.first, ways.second, ways.third, noodles.partners[a])
  if mate == first.partners[a] or mate == second.partners[a] or mate == third.partners[a] {
    noodle_is_in_best_way(noodles, ways, a)
  } else {
    next = Ways {
      first: with_join(first, a, mate),
      second: with_join(second, a, mate),
      third: with_join(third, a, mate),
    }

    noodle_splits_a_loop(noodles, first, next.first, a, mate)
    noodle_splits_a_loop(noodles, second, next.second, a, mate)
    noodle_splits_a_loop(noodles, third, next.third, a, mate)
    one_way_is_best(noodles, next, first.partners[mate])
  }
}
