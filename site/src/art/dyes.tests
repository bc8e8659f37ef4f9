import ../rules/samples { Step, shuffled, wander }

test "no two joins share a color, and a join that stays keeps its own" (steps: List<Step>) {
  var dyes = Dyes(), before = Map<Pair, Dough>()
  for joins in wander(shuffled(8, 0), steps) {
    dyes.follow(joins.pairs())
    now = Map.of(joins.pairs(), join => (join, dyes.dough(join)))
    expect Set.of(now.values()).size == 8
    expect now.all((join, dough) => (before.get(join) else dough) == dough)
    before = now
  }
}
