// A way to put all of a dish's ends in pairs. The hidden noodles are one, and so are the joins that
// the player shows to the fork. It says which ends go together, and nothing about where they lie.
import json { Json }
import random { Rng }

pub const most_ends = 16

// Ends are counted from 0 here, and from 1 on the screen.
pub data Pair { low: Int, high: Int }

pub fn Pair.of(a: Int, b: Int) -> Pair { Pair { low: min(a, b), high: max(a, b) } }

pub type Pairing { pub readonly partners: List<Int> }
  claim @partners.size <= most_ends
  // Every end is in exactly one pair: it has a partner other than itself, whose partner it is.
  claim pairs_every_end(@partners)

pub Pairing is Json

fn pairs_every_end(partners: [Int]) -> Bool {
  every end, partner in partners {
    0 <= partner < partners.size and partner != end and partners[partner] == end
  }
}

// This is none unless the list pairs every end.
pub fn Pairing.from_partners(partners: [Int]) -> Pairing? {
  claim (result is not none) == (partners.size <= most_ends and pairs_every_end(partners))
  claim if result is some(pairing) { pairing.partners == partners }

  if partners.size > most_ends or not pairs_every_end(partners) { return none }
  Pairing { partners }
}

// Every pairing is as likely as any other.
pub fn Pairing.shuffled(noodle_count: Int, edit rng: Rng) -> Pairing {
  require 0 <= noodle_count <= most_ends / 2
  claim result.size() == 2 * noodle_count

  var order = List.filled_by(2 * noodle_count, end => end)
  rng.shuffle(edit order)
  var partners = List.filled(2 * noodle_count, 0)
  for at in 0..order.size by 2 {
    partners[order[at]] = order[at + 1]
    partners[order[at + 1]] = order[at]
  }

  Pairing.from_partners(partners) else panic("a shuffle has each end once")
}

pub fn Pairing.size(self) -> Int { @partners.size }
pub fn Pairing.partner(self, end: Int) -> Int { @partners[end] }
pub fn Pairing.has(self, pair: Pair) -> Bool { @partners.get(pair.low) == pair.high }

// The pairs, in the order of their lower ends.
pub fn Pairing.pairs(self) -> List<Pair> { pairs_in(@partners) }

// An end that's its own partner is left out.
pub fn pairs_in(partners: [Int]) -> List<Pair> {
  var pairs = List<Pair>()
  for low, high in partners {
    if low < high { pairs.push(Pair { low, high }) }
  }

  pairs
}
