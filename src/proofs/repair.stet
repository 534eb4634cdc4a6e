// Why the table of costs gives a repair, and why none is shorter.
part of repair

spec fn has_targets(state: State, count: Int) -> Bool {
  state.targets.size == state.moves.size and every target in state.targets { target < count }
}

spec fn can_keep(state: State, child: Text, next: [Size], cost: Int) -> Bool {
  any at, target in state.targets {
    at < state.moves.size
      and target < next.size
      and state.moves[at].names.has(child)
      and next[target] <= cost
  }
}

spec fn can_insert(state: State, row: [Size], cost: Int) -> Bool {
  any target in state.targets { target < row.size and row[target] < cost }
}

spec fn is_cheapest_use(
  state: State,
  child: Text,
  next: [Size],
  removal_cost: Int,
  cost: Int,
) -> Bool {
  cost <= removal_cost
    and not can_keep(state, child, next, cost - 1)
    and (cost == removal_cost or can_keep(state, child, next, cost))
}

// No insertion would lower any cost.
spec fn is_settled(automaton: Automaton, row: [Size]) -> Bool {
  row.size == automaton.states.size
    and every at, state in automaton.states { not can_insert(state, row, row[at] - 1) }
}

// Each cost is what it was, or else is lower and can be met by an insertion.
spec fn is_lowered(automaton: Automaton, before: [Size], row: [Size]) -> Bool {
  row.size == automaton.states.size
    and before.size == row.size
    and every at, state in automaton.states {
      row[at] <= before[at] and (row[at] == before[at] or can_insert(state, row, row[at]))
    }
}

// From each state, no step beats the cost, and some step meets it.
spec fn is_row(automaton: Automaton, child: Text, next: [Size], row: [Size]) -> Bool {
  is_settled(automaton, row) and next.size == row.size and every at, state in automaton.states {
    row[at] <= next[at] + 1
      and not can_keep(state, child, next, row[at] - 1)
      and (row[at] == next[at] + 1
        or can_keep(state, child, next, row[at])
        or can_insert(state, row, row[at]))
  }
}

spec fn is_last_row(automaton: Automaton, row: [Size]) -> Bool {
  is_settled(automaton, row) and every at, state in automaton.states {
    if state.is_final { row[at] == 0 } else { can_insert(state, row, row[at]) }
  }
}

spec fn is_table(automaton: Automaton, children: [Text], costs: [List<Size>]) -> Bool {
  costs.size == children.size + 1
    and is_last_row(automaton, costs[children.size])
    and every at, child in children { is_row(automaton, child, costs[at + 1], costs[at]) }
}

proof fn fewest_is_last_row(automaton: Automaton, row: [Size]) {
  require row.size == automaton.states.size
  require every at, state in automaton.states { row[at] == shortest_fit(state.pattern).size }
  claim is_last_row(automaton, row)

  prove every from, state in automaton.states {
    if state.is_final { row[from] == 0 } else { can_insert(state, row, row[from]) }
  } by {
    names = shortest_fit(state.pattern)
    patterns.none_is_shorter(state.pattern, [])
    patterns.shortest_fits(state.pattern)
    if names.size > 0 { unfold_state(automaton, from, names) }
  }

  prove every from, state in automaton.states {
    every at, target in state.targets { row[from] <= row[target] + 1 }
  } by {
    rest = shortest_fit(automaton.states[target].pattern)
    names = [state.moves[at].names[0]] + rest
    unfold_state(automaton, from, names)
  }
}

// Whatever fits the state completes these children.
spec fn can_reach(automaton: Automaton, names: [Text], state: Int) -> Bool {
  0 <= state < automaton.states.size and every rest: Children {
    if fits(automaton.states[state].pattern, rest.names) {
      fits(automaton.pattern(), names + rest.names)
    }
  }
}

proof fn reach_further(automaton: Automaton, names: [Text], from: Int, move: Int, name: Text) {
  require can_reach(automaton, names, from), 0 <= move < automaton.states[from].moves.size
  require automaton.states[from].moves[move].names.has(name)
  claim can_reach(automaton, names + [name], automaton.states[from].targets[move])

  target = automaton.states[from].targets[move]
  prove every rest: Children {
    if fits(automaton.states[target].pattern, rest.names) {
      fits(automaton.pattern(), names + [name] + rest.names)
    }
  } by {
    longer = Children { names: [name] + rest.names }
    prove names + [name] + rest.names == names + longer.names
    prove longer.names[1..] == rest.names
    unfold_state(automaton, from, longer.names)
    prove fits(automaton.states[from].pattern, longer.names)
  }
}

proof fn first_step(steps: [Step]) {
  require steps.size > 0
  claim original(steps) == original(steps[..1]) + original(steps[1..])
  claim repaired(steps) == repaired(steps[..1]) + repaired(steps[1..])

  if steps.size > 1 {
    earlier = steps[..steps.size - 1]
    first_step(earlier)
  }
}

// Any repair of the children from `at` on takes at least as many edits as the table says.
proof fn no_cheaper(
  automaton: Automaton,
  children: [Text],
  costs: [List<Size>],
  steps: [Step],
  at: Int,
  from: Int,
) {
  require is_table(automaton, children, costs),
    0 <= at <= children.size,
    0 <= from < automaton.states.size
  require original(steps) == children[at..], fits(automaton.states[from].pattern, repaired(steps))
  claim costs[at][from] <= edit_count(steps)
  decreases steps.size

  if steps.size == 0 { return }
  state = automaton.states[from]
  later = steps[1..]
  first_step(steps)
  match steps[0] {
    :remove(_) => no_cheaper(automaton, children, costs, later, at + 1, from)
    :keep(name) => {
      prove every target in state.targets {
        if fits(automaton.states[target].pattern, repaired(later)) {
          costs[at + 1][target] <= edit_count(later)
        }
      } by {
        no_cheaper(automaton, children, costs, later, at + 1, target)
      }

      prove can_keep(state, name, costs[at + 1], edit_count(later))
    }
    :insert(name) => {
      unfold_state(automaton, from, repaired(steps))
      prove every target in state.targets {
        if fits(automaton.states[target].pattern, repaired(later)) {
          costs[at][target] <= edit_count(later)
        }
      } by {
        no_cheaper(automaton, children, costs, later, at, target)
      }
    }
  }
}
