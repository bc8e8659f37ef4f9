// A way to put all of a dish's ends in pairs. The hidden noodles are one, and so are the joins that
// the player shows to the fork. It says which ends go together, and nothing about where they lie.
import json { Json }
import random { Rng }

pub const most_ends = 16

// Ends are counted from 0 here, and from 1 on the screen.
pub data Pair { low: Int, high: Int }
pub Pair is Json

pub fn Pair.of(a: Int, b: Int) -> Pair { Pair { low: min(a, b), high: max(a, b) } }

pub type Pairing { pub readonly partners: List<Int> }
  claim @partners.size <= most_ends
  // Every end is in exactly one pair: it has a partner other than itself, whose partner it is.
  claim pairs_every_end(@partners)

pub Pairing is Json

fn pairs_every_end(partners: [Int]) -> Bool {
  every end, partner in partners {
    0 <= partner < partners.size and partner != end and partners[partner] == end
  }
}

// This is none unless the list pairs every end.
pub fn Pairing.from_partners(partners: [Int]) -> Pairing? {
  claim (result is not none) == (partners.size <= most_ends and pairs_every_end(partners))
  claim if result is some(pairing) { pairing.partners == partners }

  if partners.size > most_ends or not pairs_every_end(partners) { return none }
  Pairing { partners }
}

// Every pairing is as likely as any other.
pub fn Pairing.shuffled(noodle_count: Int, edit rng: Rng) -> Pairing {
  require 0 <= noodle_count <= most_ends / 2
  claim result.size() == 2 * noodle_count
  claim never panics

  var order = List.filled_by(2 * noodle_count, end => end)
  spec in_turn = order
  rng.shuffle(edit order)
  proof permutation_distinct(order, in_turn, end => end)
  var partners = List.filled(2 * noodle_count, 0)
  for at in 0..order.size by 2 {
    invariant partners.size == order.size
    invariant every i in 0..at {
      partners[order[i]] == order[if i % 2 == 0 { i + 1 } else { i - 1 }]
    }

    partners[order[at]] = order[at + 1]
    partners[order[at + 1]] = order[at]
  }

  prove every end in 0..partners.size { order.has(end) } by { prove in_turn[end] == end }
  prove pairs_every_end(partners)
  Pairing.from_partners(partners) else panic("a shuffle has each end once")
}

pub fn Pairing.size(self) -> Int { @partners.size }
pub fn Pairing.partner(self, end: Int) -> Int { @partners[end] }
pub fn Pairing.has(self, pair: Pair) -> Bool { @partners.get(pair.low) == pair.high }

// The pairs, in the order of their lower ends.
pub fn Pairing.pairs(self) -> List<Pair> {
  // These are what the page lists and draws: true pairs, with every end in exactly one.
  claim every pair in result {
    pair.low < pair.high and @partners.get(pair.low) == pair.high
  }

  claim every end in 0..@size() {
    any pair in result { pair.low == end or pair.high == end }
  }

  claim every later in 0..result.size {
    every earlier in 0..later { share_no_end(result[earlier], result[later]) }
  }

  pairs_in(@partners)
}

spec fn share_no_end(a: Pair, b: Pair) -> Bool {
  a.low != b.low and a.low != b.high and a.high != b.low and a.high != b.high
}

// An end that's its own partner is left out.
pub fn pairs_in(partners: [Int]) -> List<Pair> {
  claim every pair in result { pair.low < pair.high and partners.get(pair.low) == pair.high }
  claim every low, high in partners {
    if low < high { result.has(Pair { low, high }) }
  }

  claim every later in 0..result.size {
    every earlier in 0..later { result[earlier].low < result[later].low }
  }

  var pairs = List<Pair>()
  for low, high in partners {
    if low < high { pairs.push(Pair { low, high }) }
  }

  pairs
}
