// Pairings for the other tests to use.
import random
import ./board { Board }
import ./pairing { Pair, Pairing }

// Reads pairs as they're numbered on the screen, as in "1-2 3-4".
pub fn paired(text: Str) -> Pairing {
  words = text.words().list()
  var partners = List.filled(2 * words.size, 0)
  for word in words {
    ends = word.split('-').list().map(number => (number.to_int() else panic("not a number")) - 1)
    partners[ends[0]] = ends[1]
    partners[ends[1]] = ends[0]
  }

  Pairing.from_partners(partners) else panic("{text} doesn't pair every end")
}

pub fn shuffled(noodle_count: Int, seed: Int) -> Pairing {
  var rng = random.new(seed)
  Pairing.shuffled(noodle_count, edit rng)
}

// Makes one join, and joins the two ends that it leaves.
pub fn rejoined(joins: Pairing, pair: Pair) -> Pairing {
  var board = Board(joins.size())
  board.restore(joins)
  _ = board.join(pair.low, pair.high)
  board.pairing() else panic("a swap leaves nothing loose")
}

pub fn all_pairings(noodle_count: Int) -> List<Pairing> {
  completions(List.filled(2 * noodle_count, -1))
}

// The ways to pair the ends whose partner is still -1.
fn completions(partners: [Int]) -> List<Pairing> {
  low = partners.find(-1) else return [Pairing.from_partners(partners) else panic("unpaired")]
  var found = List<Pairing>()
  for high in low + 1..partners.size {
    if partners[high] != -1 { continue }
    var next: List<Int> = copy partners
    (next[low], next[high]) = (high, low)
    found.append(completions(next))
  }

  found
}
