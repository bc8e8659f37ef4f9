// Pairings for the other tests to use.
import random
import ./board { Board }
import ./game { Game, Test }
import ./pairing { Pair, Pairing }

// Reads pairs as they're numbered on the screen, as in "1-2 3-4".
pub fn paired(text: Str) -> Pairing {
  words = text.words().list()
  var partners = List.filled(2 * words.size, 0)
  for word in words {
    ends = word.split('-').list().map(number => (number.to_int() else panic("not a number")) - 1)
    partners[ends[0]] = ends[1]
    partners[ends[1]] = ends[0]
  }

  Pairing.from_partners(partners) else panic("{text} doesn't pair every end")
}

pub fn shuffled(noodle_count: Int, seed: Int) -> Pairing {
  var rng = random.new(seed)
  Pairing.shuffled(noodle_count, edit rng)
}

// Makes one join, and joins the two ends that it leaves.
pub fn rejoined(joins: Pairing, pair: Pair) -> Pairing {
  var board = Board(joins.size())
  board.restore(joins)
  _ = board.join(pair.low, pair.high)
  board.pairing() else panic("a swap leaves nothing loose")
}

pub fn all_pairs(end_count: Int) -> List<Pair> {
  var pairs = List<Pair>()
  for low in 0..end_count {
    for high in low + 1..end_count { pairs.push(Pair { low, high }) }
  }

  pairs
}

pub fn all_pairings(noodle_count: Int) -> List<Pairing> {
  completions(List.filled(2 * noodle_count, -1))
}

// The ways to pair the ends whose partner is still -1.
fn completions(partners: [Int]) -> List<Pairing> {
  low = partners.find(-1) else return [Pairing.from_partners(partners) else panic("unpaired")]
  var found = List<Pairing>()
  for high in low + 1..partners.size {
    if partners[high] != -1 { continue }
    var next: List<Int> = copy partners
    (next[low], next[high]) = (high, low)
    found.append(completions(next))
  }

  found
}

pub fn tests_of(noodles: Pairing, asked: [Pairing]) -> List<Test> {
  var game = Game(noodles)
  for joins in asked { _ = game.ask(joins) }
  game.tests
}

pub fn ends_that_differ(a: Pairing, b: Pairing) -> Int {
  List.filled_by(a.size(), end => a.partner(end) != b.partner(end)).count(it => it)
}

pub type Step = swap(u8, u8) | try_both_ways(u8, u8) | go_back(u8) | start_over(seed: u8)

// The joins that a player asks about, who takes these steps.
pub fn wander(start: Pairing, steps: [Step]) -> List<Pairing> {
  var asked: List<Pairing> = [start]
  for step in steps {
    now = copy asked[asked.size - 1]
    match step {
      :swap(from, to) | :try_both_ways(from, to) => {
        (a, b) = (Int(from) % now.size(), Int(to) % now.size())
        if a == b or now.partner(a) == b { continue }
        asked.push(rejoined(now, Pair.of(a, b)))
        if step is :try_both_ways(_, _) { asked.push(rejoined(now, Pair.of(a, now.partner(b)))) }
      }
      :go_back(to) => asked.push(copy asked[Int(to) % asked.size])
      :start_over(seed) => asked.push(shuffled(now.size() / 2, seed))
    }
  }

  asked
}
