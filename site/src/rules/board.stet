// The joins that the player is working on, which may leave some ends loose.
import json { Json }
import ./pairing { Pair, Pairing, most_ends, pairs_in }

// A loose end is its own partner. A pin is the player's note that a join is right.
pub type Board { pub readonly partners: List<Int>, pub readonly pins: List<Bool> }
  claim @partners.size <= most_ends and @pins.size == @partners.size
  // No end is in two joins.
  claim every end, partner in @partners {
    0 <= partner < @partners.size and @partners[partner] == end
  }
  // A pin holds both ends of a join.
  claim every end, partner in @partners {
    if @pins[end] { partner != end and @pins[partner] }
  }
  // A pinned join only moves when the player goes back to a test, which takes its pin out.
  claim every method except [restore] {
    @partners.size == old @partners.size and every end, partner in old @partners {
      if old @pins[end] { @partners[end] == partner }
    }
  }

pub Board is Json

pub fn Board.new(end_count: Int) -> Board {
  require 0 <= end_count <= most_ends

  Board { partners: List.filled_by(end_count, end => end), pins: List.filled(end_count, false) }
}

pub fn Board.size(self) -> Int { @partners.size }
pub fn Board.is_loose(self, end: Int) -> Bool { @partners[end] == end }
pub fn Board.loose_count(self) -> Int { @size() - 2 * @joins().size }
pub fn Board.joins(self) -> List<Pair> { pairs_in(@partners) }
pub fn Board.pinned_joins(self) -> List<Pair> { @joins().filter(pair => @pins[pair.low]) }

// This is none while any end is loose.
pub fn Board.pairing(self) -> Pairing? {
  claim (result is none) == any end in 0..@size() { @is_loose(end) }
  claim if result is some(joins) { joins.partners == @partners }

  Pairing.from_partners(@partners)
}

// If both ends were already joined, the two that they leave are joined to each other, so one move
// changes two joins and leaves nothing loose. Returns false if a pin is in the way.
pub fn Board.join(edit self, a: Int, b: Int) -> Bool {
  require 0 <= a < @size() and 0 <= b < @size() and a != b
  claim result == (not old @pins[a] and not old @pins[b])
  claim if result { @partners[a] == b } else { identical(self, old self) }
  claim if result and not old @is_loose(a) and not old @is_loose(b) {
    @partners[old @partners[a]] == old @partners[b]
  }

  // No other join moves, and nor does any pin.
  claim @pins == old @pins
  claim every end, partner in old @partners {
    if end != a and end != b and partner != a and partner != b { @partners[end] == partner }
  }

  if @pins[a] or @pins[b] { return false }
  (left_by_a, left_by_b) = (copy @partners[a], copy @partners[b])
  if left_by_a != a and left_by_b != b {
    (@partners[left_by_a], @partners[left_by_b]) = (left_by_b, left_by_a)
  } else {
    (@partners[left_by_a], @partners[left_by_b]) = (left_by_a, left_by_b)
  }

  (@partners[a], @partners[b]) = (b, a)
  true
}

// Joins each loose end to the next one round the plate.
pub fn Board.join_the_rest(edit self) {
  claim @pins == old @pins
  claim every end, partner in old @partners {
    if partner != end { @partners[end] == partner }
  }

  var waiting: Int? = none
  for end in 0..@size() {
    invariant if waiting is some(other) { 0 <= other < end and @is_loose(other) }

    if not @is_loose(end) { continue }
    if waiting.take() is some(other) { _ = @join(other, end) } else { waiting = end }
  }
}

// Pinned joins stay.
pub fn Board.loosen(edit self) {
  claim @pins == old @pins
  claim every end, partner in old @partners {
    @partners[end] == if @pins[end] { partner } else { end }
  }

  @partners = List.filled_by(@size(), end => if @pins[end] { @partners[end] } else { end })
}

pub fn Board.toggle_pin(edit self, end: Int) {
  require 0 <= end < @size()
  claim @partners == old @partners
  claim every other, partner in @partners {
    (@pins[other] != old @pins[other]) == (partner != other and (other == end or partner == end))
  }

  if @is_loose(end) { return }
  is_pinned = not @pins[end]
  (@pins[end], @pins[@partners[end]]) = (is_pinned, is_pinned)
}

// Goes back to the joins of an earlier test. A pin stays if its join is among them.
pub fn Board.restore(edit self, joins: Pairing) {
  require joins.size() == @size()
  claim @partners == joins.partners
  claim every end, partner in old @partners {
    @pins[end] == (old @pins[end] and joins.partner(end) == partner)
  }

  @pins = List.filled_by(@size(), end => @pins[end] and joins.partner(end) == @partners[end])
  @partners = joins.partners
}
