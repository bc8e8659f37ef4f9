// What's true of the marks while the loops are being traced.
part of loops

spec fn marked(is_traced: [Bool]) -> Int { is_traced.count(it => it) }

// No noodle or join leads from an end that's been traced to one that hasn't.
spec fn has_whole_loops(is_traced: [Bool], noodles: Pairing, joins: Pairing) -> Bool {
  is_traced.size == noodles.size()
    and is_traced.size == joins.size()
    and every end in 0..is_traced.size {
      if is_traced[end] {
        is_traced[noodles.partners[end]] and is_traced[joins.partners[end]]
      }
    }
}

// Partway round a loop, only the join behind its start and the join ahead do that.
spec fn is_open_only_at(
  start: Int,
  ahead: Int,
  is_traced: [Bool],
  noodles: Pairing,
  joins: Pairing,
) -> Bool {
  every end in 0..is_traced.size {
    if is_traced[end] {
      is_traced[noodles.partners[end]]
        and (is_traced[joins.partners[end]] or end == start or joins.partners[end] == ahead)
    }
  }
}

spec fn marks_just(is_traced: [Bool], loops: [Loop]) -> Bool {
  (every found in loops {
    every end in found.ends { is_traced[end] }
  })
    and every end in 0..is_traced.size {
      if is_traced[end] {
        any found in loops { found.ends.has(end) }
      }
    }
}

// These ends have been marked, each for the first time, and nothing else has changed.
spec fn adds_just(before: [Bool], ends: [Int], after: [Bool]) -> Bool {
  after.size == before.size
    and marked(after) == marked(before) + ends.size
    and (every end in ends { not before[end] })
    and every end in 0..after.size { after[end] == (before[end] or ends.has(end)) }
}

// Every end that's been traced is joined to the other end of its own noodle.
spec fn agree_so_far(is_traced: [Bool], noodles: Pairing, joins: Pairing) -> Bool {
  every end in 0..is_traced.size {
    if is_traced[end] { noodles.partners[end] == joins.partners[end] }
  }
}
