// Two pairings that differ by just two joins, and the third way to join those four ends.
import ./pairing { Pair, Pairing }

// The joins a–b and c–d give way to a–c and b–d. That leaves a–d and b–c as the third way.
pub data Swap { a: Int, b: Int, c: Int, d: Int }

pub fn Swap.undone(self) -> (Pair, Pair) { (Pair.of(@a, @b), Pair.of(@c, @d)) }
pub fn Swap.made(self) -> (Pair, Pair) { (Pair.of(@a, @c), Pair.of(@b, @d)) }
pub fn Swap.third_way(self) -> (Pair, Pair) { (Pair.of(@a, @d), Pair.of(@b, @c)) }

fn Swap.moves(self, end: Int) -> Bool { end == @a or end == @b or end == @c or end == @d }

pub spec fn Swap.leads(self, before: Pairing, after: Pairing) -> Bool {
  before.size() == after.size()
    and @b != @c
    and before.partners.get(@a) == @b
    and before.partners.get(@c) == @d
    and after.partners.get(@a) == @c
    and after.partners.get(@b) == @d
    and every end, partner in before.partners { @moves(end) or after.partners[end] == partner }
}

// This is none unless the two differ by just two joins. The lowest of the four ends is `a`.
pub fn Swap.between(before: Pairing, after: Pairing) -> Swap? {
  claim if result is some(change) { change.leads(before, after) }
  claim if result is none {
    every change: Swap { not change.leads(before, after) }
  }

  if before.size() != after.size() { return none }
  a = try first_difference(before, after)
  (b, c) = (before.partner(a), after.partner(a))
  found = Swap { a, b, c, d: before.partner(c) }
  is_all = every end in 0..before.size() {
    found.moves(end) or before.partner(end) == after.partner(end)
  }

  if is_all { found } else { none }
}

fn first_difference(before: Pairing, after: Pairing) -> Int? {
  for end in 0..before.size() {
    if before.partner(end) != after.partner(end) { return end }
  }

  none
}

// The third way is like both of the others where they agree, and like neither where they don't.
pub fn is_third_way(third: Pairing, first: Pairing, second: Pairing) -> Bool {
  third.size() == first.size()
    and Swap.between(first, second) is not none
    and every end, partner in third.partners {
      if first.partner(end) == second.partner(end) {
        partner == first.partner(end)
      } else {
        partner != first.partner(end) and partner != second.partner(end)
      }
    }
}
