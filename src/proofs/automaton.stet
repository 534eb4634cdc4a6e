// Why the automaton's states stand for what they should.
part of automaton

// What a state's moves mean for one sequence of children.
pub proof fn unfold_state(automaton: Automaton, from: Int, names: [Text]) {
  require 0 <= from < automaton.states.size, names.size > 0
  claim fits(automaton.states[from].pattern, names)
    == any at, move in automaton.states[from].moves {
      move.names.has(names[0])
        and fits(automaton.states[automaton.states[from].targets[at]].pattern, names[1..])
    }
}

proof fn advanced(
  automaton: Automaton,
  active: [Size],
  names: [Text],
  name: Text,
  reached: [Size],
) {
  require automaton.is_after(active, names), automaton.has_states(reached)
  require every target: Size {
    reached.has(target) == any from in active { automaton.states[from].leads_to(name, target) }
  }

  claim automaton.is_after(reached, names + [name])

  prove every rest: Children {
    fits(automaton.pattern(), names + [name] + rest.names)
      == automaton.any_fits(reached, rest.names)
  } by {
    longer = Children { names: [name] + rest.names }
    prove longer.names[1..] == rest.names
    prove fits(automaton.pattern(), names + longer.names)
      == automaton.any_fits(active, longer.names)
    prove every from in active {
      if fits(automaton.states[from].pattern, longer.names) {
        automaton.any_fits(reached, rest.names)
      }
    } by {
      unfold_state(automaton, from, longer.names)
    }
  }
}

// A name that a move takes can always be followed up, since something fits every state.
proof fn comes_next(automaton: Automaton, active: [Size], names: [Text], next: Next) {
  require automaton.is_after(active, names), next.can_end == automaton.any_fits(active, [])
  require every name: Text { next.allows(name) == automaton.can_take(active, name) }
  claim is_next_after(automaton.pattern(), names, next)

  prove every name: Text {
    automaton.can_take(active, name) == can_begin(automaton.pattern(), names + [name])
  } by {
    taken_begins(automaton, active, names, name)
    beginning_is_taken(automaton, active, names, name)
  }
}

proof fn taken_begins(automaton: Automaton, active: [Size], names: [Text], name: Text) {
  require automaton.is_after(active, names)
  claim if automaton.can_take(active, name) { can_begin(automaton.pattern(), names + [name]) }

  prove every from in active {
    every at, move in automaton.states[from].moves {
      if move.names.has(name) { can_begin(automaton.pattern(), names + [name]) }
    }
  } by {
    after = automaton.states[automaton.states[from].targets[at]].pattern
    rest = Children { names: patterns.shortest_fit(after) }
    longer = Children { names: [name] + rest.names }
    patterns.shortest_fits(after)
    prove longer.names[1..] == rest.names
    unfold_state(automaton, from, longer.names)
    prove automaton.any_fits(active, longer.names)
    prove names + [name] + rest.names == names + longer.names
    prove fits(automaton.pattern(), names + [name] + rest.names)
  }
}

proof fn beginning_is_taken(automaton: Automaton, active: [Size], names: [Text], name: Text) {
  require automaton.is_after(active, names)
  claim if can_begin(automaton.pattern(), names + [name]) { automaton.can_take(active, name) }

  prove every rest: Children {
    if fits(automaton.pattern(), names + [name] + rest.names) { automaton.can_take(active, name) }
  } by {
    longer = Children { names: [name] + rest.names }
    prove automaton.any_fits(active, longer.names)
  }
}
