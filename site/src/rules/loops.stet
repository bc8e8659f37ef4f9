// The fork's count. It's worked out from two pairings alone, so the way that the noodles lie and
// cross under the sauce has no way to affect it.
import ./pairing { Pairing }

part proofs/loops

// The ends that you pass on the way round a closed loop: along a noodle, across a join, along the
// next noodle, and so on, until a join leads back to the start.
pub data Loop { ends: List<Int> }

pub spec fn is_closed(ends: [Int], noodles: Pairing, joins: Pairing) -> Bool {
  ends.size >= 2
    and ends.size % 2 == 0
    and is_path(ends, noodles, joins)
    and joins.partners[ends[ends.size - 1]] == ends[0]
}

pub spec fn is_path(ends: [Int], noodles: Pairing, joins: Pairing) -> Bool {
  (every end in ends { 0 <= end < noodles.size() and end < joins.size() })
    and every at in 1..ends.size {
      ends[at] == (if at % 2 == 1 { noodles } else { joins }).partners[ends[at - 1]]
    }
}

pub spec fn are_apart(loops: [Loop]) -> Bool {
  every later in 0..loops.size {
    every earlier in 0..later {
      every end in loops[later].ends { not loops[earlier].ends.has(end) }
    }
  }
}

pub fn count_loops(noodles: Pairing, joins: Pairing) -> Int {
  require noodles.size() == joins.size()

  trace_loops(noodles, joins).size
}

pub fn trace_loops(noodles: Pairing, joins: Pairing) -> List<Loop> {
  require noodles.size() == joins.size()
  claim terminates
  claim never panics

  // The count is exact: each loop is real, none is missed, and none is counted twice.
  claim every found in result { is_closed(found.ends, noodles, joins) }
  claim every end in 0..noodles.size() {
    any found in result { found.ends.has(end) }
  }

  claim are_apart(result)

  // There are as many loops as noodles if every join is right, and otherwise there are fewer.
  claim 2 * result.size <= noodles.size()
  claim (2 * result.size == noodles.size()) == (noodles.partners == joins.partners)

  var loops = List<Loop>()
  var is_traced = List.filled(noodles.size(), false)
  for start in 0..noodles.size() {
    // Only whole loops have been traced, so a walk from a new start never runs into one of them.
    invariant has_whole_loops(is_traced, noodles, joins) and are_apart(loops)
    invariant marks_just(is_traced, loops)
    invariant every end in 0..start { is_traced[end] }
    invariant every found in loops { is_closed(found.ends, noodles, joins) }
    invariant 2 * loops.size <= marked(is_traced)
    invariant (2 * loops.size == marked(is_traced)) == agree_so_far(is_traced, noodles, joins)

    if not is_traced[start] {
      loops.push(trace_loop(noodles, joins, start, edit is_traced))
    }
  }

  loops
}

fn trace_loop(noodles: Pairing, joins: Pairing, start: Int, edit is_traced: List<Bool>) -> Loop {
  proved require has_whole_loops(is_traced, noodles, joins)
  proved require 0 <= start < is_traced.size and not is_traced[start]
  claim terminates
  claim never panics
  claim is_closed(result.ends, noodles, joins) and result.ends[0] == start
  claim has_whole_loops(is_traced, noodles, joins)
  claim adds_just(old is_traced, result.ends, is_traced)
  claim (result.ends.size == 2) == (noodles.partners[start] == joins.partners[start])

  var ends = List<Int>(), near = start
  loop {
    invariant adds_just(old is_traced, ends, is_traced)
    invariant 0 <= near < is_traced.size and not is_traced[near]
    invariant ends.size % 2 == 0 and is_path(ends, noodles, joins)
    invariant near == if ends.is_empty() { start } else { joins.partners[ends[ends.size - 1]] }
    invariant ends.is_empty() or ends[0] == start
    invariant is_open_only_at(start, near, is_traced, noodles, joins)
    decreases is_traced.size - marked(is_traced)

    far = noodles.partner(near)
    is_traced[near] = true
    is_traced[far] = true
    ends.push(near)
    ends.push(far)
    near = joins.partner(far)
    if near == start { return Loop { ends } }
  }
}
