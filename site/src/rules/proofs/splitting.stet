// Why the napkin's rules are true. It all comes from one fact: joining the two ends of a noodle,
// and the two ends that they leave, makes just one loop more.
import ../loops { Loop, are_apart, is_closed, trace_loops }
import ../pairing { Pairing }

pub spec fn loop_count(noodles: Pairing, joins: Pairing) -> Int {
  opaque

  require noodles.size() == joins.size()
  claim result == trace_loops(noodles, joins).size

  trace_loops(noodles, joins).size
}

// The ends are painted so that no noodle or join has two colors.
spec fn is_coloring(colors: [Int], noodles: Pairing, joins: Pairing) -> Bool {
  colors.size == noodles.size() and colors.size == joins.size() and every end in 0..colors.size {
    colors[noodles.partners[end]] == colors[end] and colors[joins.partners[end]] == colors[end]
  }
}

proof fn loop_has_one_color(colors: [Int], ends: [Int], noodles: Pairing, joins: Pairing, at: Int) {
  require is_coloring(colors, noodles, joins), is_closed(ends, noodles, joins), 0 <= at < ends.size
  decreases at
  claim colors[ends[at]] == colors[ends[0]]

  if at > 0 { loop_has_one_color(colors, ends, noodles, joins, at - 1) }
}

// Each loop has one color, so there can't be more colors than loops.
proof fn colors_need_loops(colors: [Int], used: Int, noodles: Pairing, joins: Pairing) {
  require is_coloring(colors, noodles, joins), used >= 0
  require every color in 0..used { colors.has(color) }
  claim used <= loop_count(noodles, joins)

  found = trace_loops(noodles, joins)
  firsts = found.map(it => colors[it.ends[0]])
  prove every i, it in found {
    every at in 0..it.ends.size { colors[it.ends[at]] == firsts[i] }
  } by {
    loop_has_one_color(colors, it.ends, noodles, joins, at)
  }

  prove every end in 0..colors.size { firsts.has(colors[end]) }
  pigeonhole(range_list(0, used), color => color, firsts)
}

proof fn loop_is_whole(ends: [Int], noodles: Pairing, joins: Pairing, end: Int) {
  require is_closed(ends, noodles, joins), ends.has(end)
  claim ends.has(noodles.partners[end]) and ends.has(joins.partners[end])
}

spec fn loop_with(found: [Loop], end: Int) -> Int {
  opaque

  require are_apart(found)
  claim every i, it in found {
    if it.ends.has(end) { result == i }
  }

  found.find_where(it => it.ends.has(end)) else 0
}

// Paints each loop in a color of its own.
spec fn by_loop(noodles: Pairing, joins: Pairing) -> [Int] {
  opaque

  require noodles.size() == joins.size()
  claim is_coloring(result, noodles, joins)
  claim every color in result { 0 <= color < loop_count(noodles, joins) }
  claim every color in 0..loop_count(noodles, joins) { result.has(color) }

  found = trace_loops(noodles, joins)
  colors = range_list(0, noodles.size()).map(end => loop_with(found, end))
  prove every end in 0..colors.size {
    0 <= colors[end] < found.size and found[colors[end]].ends.has(end)
  }

  prove every end in 0..colors.size {
    colors[noodles.partners[end]] == colors[end] and colors[joins.partners[end]] == colors[end]
  } by {
    loop_is_whole(found[colors[end]].ends, noodles, joins, end)
  }

  prove every color in 0..found.size { colors.has(color) } by {
    prove colors[found[color].ends[0]] == color
  }

  colors
}

// `after` is `before` with a joined to b, and the two ends that they leave joined to each other.
pub spec fn is_rejoined(after: Pairing, before: Pairing, a: Int, b: Int) -> Bool {
  after.size() == before.size()
    and 0 <= a < before.size()
    and after.partners[a] == b
    and after.partners[before.partners[a]] == before.partners[b]
    and every end, partner in before.partners {
      if end != a and end != b and partner != a and partner != b { after.partners[end] == partner }
    }
}

// The noodle takes a new color, and the ends that it leaves keep its old one.
proof fn gains_a_loop(noodles: Pairing, before: Pairing, after: Pairing, a: Int, b: Int) {
  require is_rejoined(after, before, a, b), noodles.size() == before.size()
  require noodles.partners[a] == b, before.partners[a] != b
  claim loop_count(noodles, after) >= loop_count(noodles, before) + 1

  (colors, spare) = (by_loop(noodles, before), loop_count(noodles, before))
  repainted = colors.with_item_at(a, spare).with_item_at(b, spare)

  colors_need_loops(repainted, spare + 1, noodles, after)
}

// The noodle takes the color of the ends that it left, and the last color stands in for its own.
proof fn gains_no_more(noodles: Pairing, before: Pairing, after: Pairing, a: Int, b: Int) {
  require is_rejoined(after, before, a, b), noodles.size() == before.size()
  require noodles.partners[a] == b, before.partners[a] != b
  claim loop_count(noodles, after) <= loop_count(noodles, before) + 1

  (colors, last) = (by_loop(noodles, after), loop_count(noodles, after) - 1)
  beside = colors[before.partners[a]]
  merged = colors.with_item_at(a, beside).with_item_at(b, beside)
  repainted = merged.map(color => if color == last { colors[a] } else { color })
  prove every color in 0..last { repainted.has(color) } by {
    wanted = if color == colors[a] { last } else { color }
    prove colors.has(wanted)
  }

  colors_need_loops(repainted, last, noodles, before)
}

pub proof fn noodle_splits_a_loop(
  noodles: Pairing,
  before: Pairing,
  after: Pairing,
  a: Int,
  b: Int,
) {
  require is_rejoined(after, before, a, b), noodles.size() == before.size()
  require noodles.partners[a] == b, before.partners[a] != b
  claim loop_count(noodles, after) == loop_count(noodles, before) + 1

  gains_a_loop(noodles, before, after, a, b)
  gains_no_more(noodles, before, after, a, b)
}

// A noodle that's joined is a loop by itself, so any other end is on a second one.
pub proof fn noodle_is_a_loop(noodles: Pairing, joins: Pairing, a: Int, b: Int) {
  require noodles.size() == joins.size(), noodles.size() > 2, 0 <= a < noodles.size()
  require noodles.partners[a] == b, joins.partners[a] == b
  claim loop_count(noodles, joins) >= 2

  colors = range_list(0, noodles.size()).map(end => if end == a or end == b { 1 } else { 0 })
  colors_need_loops(colors, 2, noodles, joins)
}
