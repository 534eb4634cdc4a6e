// Finds the fewest insertions and removals that make a sequence of children fit a pattern.
//
// It fills in a table, from the last child to the first. `costs[at][state]` is the fewest edits
// that make the children from `at` on fit that state. Then it follows the cheapest way through.
import ./automaton { Automaton, State, unfold_state }
import ./patterns { Children, fits, shortest_fit }

part proofs/repair

// A repair has a `keep` or a `remove` for each child, in order, and any insertions between them.
pub type Step = keep(Text) | remove(Text) | insert(Text)

// The children before the steps are taken.
pub spec fn original(steps: [Step]) -> [Text] {
  step = steps.last() else return []
  earlier = original(steps[..steps.size - 1])
  match step {
    :keep(name) | :remove(name) => earlier + [name]
    :insert(_) => earlier
  }
}

// The children after the steps are taken.
pub spec fn repaired(steps: [Step]) -> [Text] {
  step = steps.last() else return []
  earlier = repaired(steps[..steps.size - 1])
  match step {
    :keep(name) | :insert(name) => earlier + [name]
    :remove(_) => earlier
  }
}

pub spec fn edit_count(steps: [Step]) -> Int { steps.count(step => step is not :keep(_)) }

// Of equally short repairs, this prefers to keep a child, and then to insert one before it.
pub fn shortest(automaton: Automaton, children: [Text]) -> List<Step> {
  claim original(result) == children
  claim fits(automaton.pattern(), repaired(result))

  // No other repair takes fewer edits.
  claim every other: List<Step> {
    if original(other) == children and fits(automaton.pattern(), repaired(other)) {
      edit_count(result) <= edit_count(other)
    }
  }

  claim terminates

  costs = cost_table(automaton, children)
  var steps = List<Step>(), at: Size = 0, state: Size = 0
  while at < children.size or not automaton.states[state].is_final {
    invariant at <= children.size and state < automaton.states.size
    invariant original(steps) == children[..at]

    // Whatever fits this state completes the repair so far.
    invariant can_reach(automaton, repaired(steps), state)
    invariant edit_count(steps) + costs[at][state] <= costs[0][0]
    decreases (children.size - at, costs[at][state])

    spec from = state
    spec earlier = steps
    here = automaton.states[state]
    cost = costs[at][state]
    if at < children.size and move_to_keep(here, children[at], costs[at + 1], cost) is some(move) {
      proof reach_further(automaton, repaired(steps), state, move, children[at])
      steps.push(:keep(children[at]))
      state = here.targets[move]
      at += 1
    } else if move_to_insert(here, costs[at], cost) is some(move) {
      name = here.moves[move].names[0]
      proof reach_further(automaton, repaired(steps), state, move, name)
      steps.push(:insert(name))
      state = here.targets[move]
    } else {
      prove at < children.size and costs[at + 1][state] < cost
      steps.push(:remove(children[at]))
      at += 1
    }
  }

  prove every other: List<Step> {
    if original(other) == children and fits(automaton.pattern(), repaired(other)) {
      costs[0][0] <= edit_count(other)
    }
  } by {
    no_cheaper(automaton, children, costs, other, 0, 0)
  }

  steps
}

// Finds a move that takes the child, and leaves no more than `cost` to pay.
fn move_to_keep(state: State, child: Text, next: [Size], cost: Size) -> Size? {
  for at, move in state.moves {
    if next[state.targets[at]] <= cost and move.names.has(child) { return at }
  }

  none
}

// Finds a move that leaves less than `cost` to pay, and so makes up for inserting its element.
fn move_to_insert(state: State, row: [Size], cost: Size) -> Size? {
  state.targets.find_where(target => row[target] < cost)
}

fn cost_table(automaton: Automaton, children: [Text]) -> List<List<Size>> {
  claim is_table(automaton, children, result)

  var costs = List.filled(children.size + 1, List<Size>())
  costs[children.size] = last_row(automaton)
  for at in reverse 0..children.size {
    // Each finished row is right for the one after it.
    invariant every i in at..children.size {
      is_row(automaton, children[i], costs[i + 1], costs[i])
    }

    costs[at] = row_before(automaton, children[at], costs[at + 1])
  }

  costs
}

// With no children left, all that can be done is to insert some.
fn last_row(automaton: Automaton) -> List<Size> {
  claim is_last_row(automaton, result)

  row = automaton.states.map(state => state.pattern.fewest_children())
  proof fewest_is_last_row(automaton, row)
  row
}

fn row_before(automaton: Automaton, child: Text, next: [Size]) -> List<Size> {
  proved require next.size == automaton.states.size
  claim is_row(automaton, child, next, result)

  var row = List<Size>()
  for at, state in automaton.states {
    invariant every i in 0..at {
      is_cheapest_use(automaton.states[i], child, next, next[i] + 1, row[i])
    }

    row.push(keep_or_remove(state, child, next, next[at] + 1))
  }

  allow_insertions(automaton, edit row)
  row
}

// The cost from this state if nothing is inserted before the child.
fn keep_or_remove(state: State, child: Text, next: [Size], removal_cost: Size) -> Size {
  proved require has_targets(state, next.size)
  claim is_cheapest_use(state, child, next, removal_cost, result)

  var cost = removal_cost
  for at, move in state.moves {
    after = next[state.targets[at]]
    if after < cost and move.names.has(child) { cost = after }
  }

  cost
}

// Lowers each cost that an insertion would beat, until there's none. Most moves lead to a later
// state, so going backward takes few passes.
fn allow_insertions(automaton: Automaton, edit row: List<Size>) {
  proved require row.size == automaton.states.size
  claim is_settled(automaton, row) and is_lowered(automaton, old row, row)

  loop {
    // A cost only falls to one that an insertion can meet.
    invariant is_lowered(automaton, old row, row)
    decreases row.sum()

    spec before = row
    var changed = false
    for from, state in reverse automaton.states {
      invariant if changed { row.sum() < before.sum() } else { row == before }
      invariant changed
        or every i in from..row.size { not can_insert(automaton.states[i], row, row[i] - 1) }

      if state.targets.min_by(target => row[target]) is some(best) and row[best] + 1 < row[from] {
        row[from] = row[best] + 1
        changed = true
      }
    }

    if not changed { return }
  }
}
