// What a repair of an element's children is, and how two of them are compared.
import ./finishing { WorkByElement }

// A repair has a `keep` or a `remove` for each child, in order, and any insertions between them.
pub type Step = keep(Text) | remove(Text) | insert(Text)

// The children before the steps are taken.
pub spec fn original(steps: [Step]) -> [Text] {
  step = steps.last() else return []
  earlier = original(steps[..steps.size - 1])
  match step {
    :keep(name) | :remove(name) => earlier + [name]
    :insert(_) => earlier
  }
}

// The children after the steps are taken.
pub spec fn repaired(steps: [Step]) -> [Text] {
  step = steps.last() else return []
  earlier = repaired(steps[..steps.size - 1])
  match step {
    :keep(name) | :insert(name) => earlier + [name]
    :remove(_) => earlier
  }
}

pub spec fn edit_count(steps: [Step]) -> Int { steps.count(step => step is not :keep(_)) }

pub spec fn inserts_only_finishable(steps: [Step], work: WorkByElement) -> Bool {
  every step in steps {
    if step is :insert(name) { work.has(name) }
  }
}

// What repairs are compared by, in order. The lowest is best.
pub spec data Score { edits: Int, unfinishable: Int, removals: Int, work: Int }

Score is Ordered

pub spec fn score(steps: [Step], work: WorkByElement) -> Score {
  Score {
    edits: edit_count(steps),
    unfinishable: steps.count(step => step is :insert(name) and not work.has(name)),
    removals: steps.count(step => step is :remove(_)),
    work: steps.sum(step => if step is :insert(name) { work.get(name) else 0 } else { 0 }),
  }
}
