// Why the table of actions gives a repair, and why none is better.
part of repair

spec fn Cost.score(self) -> Score {
  Score { edits: @edits, unfinishable: @unfinishable, removals: @removals, work: @work }
}

spec fn plus(a: Score, b: Score) -> Score {
  Score {
    edits: a.edits + b.edits,
    unfinishable: a.unfinishable + b.unfinishable,
    removals: a.removals + b.removals,
    work: a.work + b.work,
  }
}

// Trying a pending state's moves lowers some cost, or else leaves fewer states pending.
spec fn left_to_do(costs: [Cost], is_pending: [Bool]) -> (Int, Int, Int, Int, Int) {
  claim result.0 >= 0 and result.1 >= 0 and result.2 >= 0 and result.3 >= 0 and result.4 >= 0

  (
    costs.sum(cost => cost.edits),
    costs.sum(cost => cost.unfinishable),
    costs.sum(cost => cost.removals),
    costs.sum(cost => cost.work),
    is_pending.count_of(true),
  )
}

spec fn removal() -> Score { Score { edits: 1, unfinishable: 0, removals: 1, work: 0 } }

// The score of one insertion.
spec fn price(work: Work?) -> Score {
  Score { edits: 1, unfinishable: if work is none { 1 } else { 0 }, removals: 0, work: work else 0 }
}

// Each is a real move to the state that it's listed under, with the work of one of its names.
spec fn are_insertions(
  insertions: [List<Insertion>],
  automaton: Automaton,
  work: WorkByElement,
) -> Bool {
  insertions.size == automaton.states.size and every target, listed in insertions {
    every insertion in listed {
      automaton.states.get(insertion.from) is some(state)
        and state.targets.get(insertion.move) == target
        and state.moves.get(insertion.move) is some(move)
        and move.names.get(insertion.name) is some(name)
        and insertion.work == work.get(name)
    }
  }
}

// Some insertion leads where this move does, and is as easy as any of its names.
spec fn covers(
  insertions: [List<Insertion>],
  automaton: Automaton,
  work: WorkByElement,
  from: Int,
  at: Int,
) -> Bool {
  automaton.states.get(from) is some(state)
    and state.moves.get(at) is some(move)
    and state.targets.get(at) is some(target)
    and insertions.get(target) is some(listed)
    and any insertion in listed {
      insertion.from == from
        and every name in move.names { price(insertion.work) <= price(work.get(name)) }
    }
}

spec fn Repairer.takes(self, from: Int, move: Int, name: Text, target: Int) -> Bool {
  @automaton.states.get(from) is some(state)
    and 0 <= move < state.moves.size
    and state.moves[move].names.has(name)
    and state.targets[move] == target
}

spec fn Repairer.are_keeps(self, keeps: [Keep], child: Text) -> Bool {
  (every keep in keeps { @takes(keep.from, keep.move, child, keep.target) })
    and every from, state in @automaton.states {
      every at, move in state.moves {
        if move.names.has(child) {
          any keep in keeps { keep.from == from and keep.target == state.targets[at] }
        }
      }
    }
}

// None of these insertions would lower a cost.
spec fn are_tried(insertions: [Insertion], target: Int, costs: [Cost]) -> Bool {
  0 <= target < costs.size and every insertion in insertions {
    insertion.from < costs.size
      and costs[insertion.from].score() <= plus(costs[target].score(), price(insertion.work))
  }
}

spec fn Repairer.is_settled(self, costs: [Cost]) -> Bool {
  costs.size == @automaton.states.size
    and every target, insertions in @insertions { are_tried(insertions, target, costs) }
}

// The action is an insertion, and the state's cost covers it and what's left after it.
spec fn Repairer.pays_for_insertion(self, from: Int, costs: [Cost], action: Action) -> Bool {
  action is :insert(move, name)
    and @automaton.states.get(from) is some(state)
    and costs.size == @automaton.states.size
    and move < state.moves.size
    and name < state.moves[move].names.size
    and plus(costs[state.targets[move]].score(), price(@work.get(state.moves[move].names[name])))
      <= costs[from].score()
}

// The same for an action that keeps or removes the child.
spec fn Repairer.pays_for_child(
  self,
  from: Int,
  child: Text,
  next: [Cost],
  cost: Cost,
  action: Action,
) -> Bool {
  @automaton.states.get(from) is some(state)
    and next.size == @automaton.states.size
    and match action {
      :keep(move) => move < state.moves.size
        and state.moves[move].names.has(child)
        and next[state.targets[move]] <= cost
      :remove => plus(next[from].score(), removal()) <= cost.score()
      :insert(_, _) | :stop => false
    }
}

// Each state is as it was, or else costs no more and begins with an insertion.
spec fn Repairer.is_lowered(self, before: Row, row: Row) -> Bool {
  row.costs.size == before.costs.size
    and row.actions.size == row.costs.size
    and before.actions.size == row.costs.size
    and every from, cost in row.costs {
      cost <= before.costs[from]
        and ((cost == before.costs[from] and row.actions[from] == before.actions[from])
          or @pays_for_insertion(from, row.costs, row.actions[from]))
    }
}

// From each state, no step beats the cost, and the action meets it.
spec fn Repairer.is_row(self, child: Text, next: [Cost], costs: [Cost], actions: [Action]) -> Bool {
  @is_settled(costs)
    and next.size == costs.size
    and actions.size == costs.size
    and every from, state in @automaton.states {
      costs[from].score() <= plus(next[from].score(), removal())
        and (every at, move in state.moves {
          if move.names.has(child) { costs[from] <= next[state.targets[at]] }
        })
        and (@pays_for_child(from, child, next, costs[from], actions[from])
          or @pays_for_insertion(from, costs, actions[from]))
    }
}

spec fn Repairer.is_last_row(self, costs: [Cost], actions: [Action]) -> Bool {
  @is_settled(costs) and actions.size == costs.size and every from, state in @automaton.states {
    if state.is_final {
      costs[from] == Cost {} and actions[from] is :stop
    } else {
      @pays_for_insertion(from, costs, actions[from])
    }
  }
}

spec fn Repairer.is_plan(
  self,
  children: [Text],
  costs: [List<Cost>],
  actions: [List<Action>],
) -> Bool {
  costs.size == children.size + 1
    and actions.size == costs.size
    and @is_last_row(costs[children.size], actions[children.size])
    and every at, child in children { @is_row(child, costs[at + 1], costs[at], actions[at]) }
}

// What holds for the easiest name of a move holds for all of them.
proof fn settled_for(repairer: Repairer, costs: [Cost], from: Int, at: Int, name: Text) {
  require repairer.is_settled(costs), 0 <= from < costs.size
  require 0 <= at < repairer.automaton.states[from].moves.size
  require repairer.automaton.states[from].moves[at].names.has(name)
  claim costs[from].score() <= plus(
    costs[repairer.automaton.states[from].targets[at]].score(),
    price(repairer.work.get(name)),
  )
}

proof fn no_more_than_inserting(repairer: Repairer, costs: [Cost], from: Int, names: [Text]) {
  require repairer.is_settled(costs), 0 <= from < costs.size
  require every at, state in repairer.automaton.states {
    if state.is_final { costs[at].edits == 0 }
  }

  require fits(repairer.automaton.states[from].pattern, names)
  claim costs[from].edits <= names.size
  decreases names.size

  if names.size == 0 { return }
  state = repairer.automaton.states[from]
  prove every at, move in state.moves {
    if move.names.has(names[0])
        and fits(repairer.automaton.states[state.targets[at]].pattern, names[1..]) {
      costs[from].edits <= names.size
    }
  } by {
    no_more_than_inserting(repairer, costs, state.targets[at], names[1..])
  }
}

// Whatever fits the state completes these children.
spec fn can_reach(automaton: Automaton, names: [Text], state: Int) -> Bool {
  0 <= state < automaton.states.size and every rest: Children {
    if fits(automaton.states[state].pattern, rest.names) {
      fits(automaton.pattern(), names + rest.names)
    }
  }
}

proof fn reach_further(automaton: Automaton, names: [Text], from: Int, move: Int, name: Text) {
  require can_reach(automaton, names, from), 0 <= move < automaton.states[from].moves.size
  require automaton.states[from].moves[move].names.has(name)
  claim can_reach(automaton, names + [name], automaton.states[from].targets[move])

  target = automaton.states[from].targets[move]
  prove every rest: Children {
    if fits(automaton.states[target].pattern, rest.names) {
      fits(automaton.pattern(), names + [name] + rest.names)
    }
  } by {
    longer = Children { names: [name] + rest.names }
    prove names + [name] + rest.names == names + longer.names
    prove longer.names[1..] == rest.names
    unfold_state(automaton, from, longer.names)
    prove fits(automaton.states[from].pattern, longer.names)
  }
}

proof fn first_step(steps: [Step]) {
  require steps.size > 0
  claim original(steps) == original(steps[..1]) + original(steps[1..])
  claim repaired(steps) == repaired(steps[..1]) + repaired(steps[1..])

  if steps.size > 1 {
    earlier = steps[..steps.size - 1]
    first_step(earlier)
  }
}

proof fn fewest_unfinishable(steps: [Step], other: [Step], work: WorkByElement) {
  claim if score(steps, work) <= score(other, work) and inserts_only_finishable(other, work) {
    edit_count(steps) < edit_count(other) or inserts_only_finishable(steps, work)
  }
}

proof fn first_score(steps: [Step], work: WorkByElement) {
  require steps.size > 0
  claim score(steps, work) == match steps[0] {
    :keep(_) => score(steps[1..], work)
    :remove(_) => plus(score(steps[1..], work), removal())
    :insert(name) => plus(score(steps[1..], work), price(work.get(name)))
  }
}

// Any repair of the children from `at` on costs at least as much as the table says.
proof fn no_cheaper(
  repairer: Repairer,
  children: [Text],
  costs: [List<Cost>],
  actions: [List<Action>],
  steps: [Step],
  at: Int,
  from: Int,
) {
  require repairer.is_plan(children, costs, actions),
    0 <= at <= children.size,
    0 <= from < repairer.automaton.states.size
  require original(steps) == children[at..],
    fits(repairer.automaton.states[from].pattern, repaired(steps))
  claim costs[at][from].score() <= score(steps, repairer.work)
  decreases steps.size

  if steps.size == 0 { return }
  states = repairer.automaton.states
  later = steps[1..]
  first_step(steps)
  first_score(steps, repairer.work)
  match steps[0] {
    :remove(_) => no_cheaper(repairer, children, costs, actions, later, at + 1, from)
    :keep(name) => {
      unfold_state(repairer.automaton, from, repaired(steps))
      prove every move, target in states[from].targets {
        if states[from].moves[move].names.has(name)
            and fits(states[target].pattern, repaired(later)) {
          costs[at][from].score() <= score(steps, repairer.work)
        }
      } by {
        no_cheaper(repairer, children, costs, actions, later, at + 1, target)
      }
    }
    :insert(name) => {
      unfold_state(repairer.automaton, from, repaired(steps))
      prove every move, target in states[from].targets {
        if states[from].moves[move].names.has(name)
            and fits(states[target].pattern, repaired(later)) {
          costs[at][from].score() <= score(steps, repairer.work)
        }
      } by {
        settled_for(repairer, costs[at], from, move, name)
        no_cheaper(repairer, children, costs, actions, later, at, target)
      }
    }
  }
}
