// Why the active states stand for all that may follow the children so far.
part of automaton

proof fn unfold_active(automaton: Automaton, active: [Size], name: Text, rest: [Text]) {
  require automaton.has_states(active)
  claim automaton.any_fits(active, [name] + rest) == any target in 0..automaton.graph.states.size {
    automaton.leads_to(active, name, target) and fits(automaton.graph.states[target].pattern, rest)
  }

  prove every from in active {
    fits(automaton.graph.states[from].pattern, [name] + rest)
      == any target in 0..automaton.graph.states.size {
        automaton.graph.leads_to(from, name, target)
          and fits(automaton.graph.states[target].pattern, rest)
      }
  } by {
    graph.unfold_state(automaton.graph, from, name, rest)
  }
}

proof fn advanced(
  automaton: Automaton,
  active: [Size],
  names: [Text],
  name: Text,
  reached: [Size],
) {
  require automaton.is_after(active, names), automaton.has_states(reached)
  require every target: Size {
    reached.has(target) == automaton.leads_to(active, name, target)
  }

  claim automaton.is_after(reached, names + [name])

  prove every rest: Children {
    fits(automaton.pattern, names + [name] + rest.names) == automaton.any_fits(reached, rest.names)
  } by {
    unfold_active(automaton, active, name, rest.names)
  }
}

// A name that a move takes can always be followed up, since something fits every state.
proof fn comes_next(automaton: Automaton, active: [Size], names: [Text], next: Next) {
  require automaton.is_after(active, names), next.can_end == automaton.any_fits(active, [])
  require every name: Text { next.allows(name) == automaton.can_take(active, name) }
  claim is_next_after(automaton.pattern, names, next)

  prove every name: Text {
    automaton.can_take(active, name) == can_begin(automaton.pattern, names + [name])
  } by {
    taken_begins(automaton, active, names, name)
    beginning_is_taken(automaton, active, names, name)
  }
}

proof fn taken_begins(automaton: Automaton, active: [Size], names: [Text], name: Text) {
  require automaton.is_after(active, names)
  claim if automaton.can_take(active, name) { can_begin(automaton.pattern, names + [name]) }

  prove every target in 0..automaton.graph.states.size {
    if automaton.leads_to(active, name, target) { can_begin(automaton.pattern, names + [name]) }
  } by {
    after: Pattern = automaton.graph.states[target].pattern
    rest = Children { names: patterns.some_fit(after) }
    patterns.something_fits(after)
    unfold_active(automaton, active, name, rest.names)
  }
}

proof fn beginning_is_taken(automaton: Automaton, active: [Size], names: [Text], name: Text) {
  require automaton.is_after(active, names)
  claim if can_begin(automaton.pattern, names + [name]) { automaton.can_take(active, name) }

  prove every rest: Children {
    if fits(automaton.pattern, names + [name] + rest.names) { automaton.can_take(active, name) }
  } by {
    unfold_active(automaton, active, name, rest.names)
  }
}
