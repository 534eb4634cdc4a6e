// Why the automaton's states stand for what they should.
part of automaton

// What a state's moves mean for one sequence of children.
pub proof fn unfold_state(automaton: Automaton, from: Int, names: [Text]) {
  require 0 <= from < automaton.states.size, names.size > 0
  claim fits(automaton.states[from].pattern, names)
    == any at, move in automaton.states[from].moves {
      move.names.has(names[0])
        and fits(automaton.states[automaton.states[from].targets[at]].pattern, names[1..])
    }
}
