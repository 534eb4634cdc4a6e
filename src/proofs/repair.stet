// Why the table of actions gives a repair, and why none is better.
part of repair

spec fn Cost.score(self) -> Score {
  Score { edits: @edits, unfinishable: @unfinishable, removals: @removals, work: @work }
}

spec fn plus(a: Score, b: Score) -> Score {
  Score {
    edits: a.edits + b.edits,
    unfinishable: a.unfinishable + b.unfinishable,
    removals: a.removals + b.removals,
    work: a.work + b.work,
  }
}

spec fn removal() -> Score { Score { edits: 1, unfinishable: 0, removals: 1, work: 0 } }

// The score of one insertion.
spec fn price(work: Work?) -> Score {
  Score { edits: 1, unfinishable: if work is none { 1 } else { 0 }, removals: 0, work: work else 0 }
}

proof fn first_step(steps: [Step]) {
  require steps.size > 0
  claim original(steps) == original(steps[..1]) + original(steps[1..])
  claim repaired(steps) == repaired(steps[..1]) + repaired(steps[1..])

  if steps.size > 1 {
    earlier = steps[..steps.size - 1]
    first_step(earlier)
  }
}

proof fn fewest_unfinishable(steps: [Step], other: [Step], work: WorkByElement) {
  claim if score(steps, work) <= score(other, work) and inserts_only_finishable(other, work) {
    edit_count(steps) < edit_count(other) or inserts_only_finishable(steps, work)
  }
}

proof fn first_score(steps: [Step], work: WorkByElement) {
  require steps.size > 0
  claim score(steps, work) == match steps[0] {
    :keep(_) => score(steps[1..], work)
    :remove(_) => plus(score(steps[1..], work), removal())
    :insert(name) => plus(score(steps[1..], work), price(work.get(name)))
  }
}
