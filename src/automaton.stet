// A pattern compiled to states, each of which stands for what the remaining children have to fit.
import ./graph { Graph, Search, all_names, name_bit }
import ./patterns { Children, Move, Names, Pattern, are_moves_of, fits }

part proofs/automaton

// `moves[i]` leads to the state `targets[i]`.
pub data State { pattern: Pattern, is_final: Bool, moves: List<Move>, targets: List<Size> }

// `known` has the pattern of each state, including those that aren't built yet.
pub spec fn is_sound(state: State, known: [Pattern]) -> Bool {
  state.is_final == fits(state.pattern, [])
    and are_moves_of(state.pattern, state.moves)
    and state.targets.size == state.moves.size
    and every at, target in state.targets {
      target < known.size and known[target] == state.moves[at].rest
    }
}

// It begins in state 0. Several moves may take the same name, so it can be in several states.
pub type Automaton { pub readonly states: List<State>, pub readonly graph: Graph }
  claim @states.size > 0
  claim every state in @states { is_sound(state, @states.map(each => each.pattern)) }

pub spec fn Automaton.pattern(self) -> Pattern { @states[0].pattern }

// Gives each distinct pattern the next free number.
type Numbering { known: List<Pattern> = [], by_hash: Map<u64, List<Size>> = Map() }

fn Numbering.number(edit self, pattern: Pattern) -> Size {
  claim result < @known.size and @known[result] == pattern
  claim (old @known).is_prefix_of(@known)

  edit candidates = @by_hash.get_or_insert(pattern.hash(), [])
  if candidates.first_where(each => @known[each] == pattern) is some(number) { return number }
  number = @known.size
  @known.push(pattern)
  candidates.push(number)
  number
}

fn Numbering.state_for(edit self, take pattern: Pattern) -> State {
  claim result.pattern == old pattern and is_sound(result, @known)
  claim (old @known).is_prefix_of(@known)

  var moves = pattern.moves(), targets = List<Size>()
  for at in 0..moves.size {
    target = @number(moves[at].rest)
    targets.push(target)

    // These are equal, but now all the moves to a state share one copy of its pattern.
    moves[at].rest = @known[target]
  }

  State { is_final: pattern.allows_no_children(), pattern, moves, targets }
}

pub fn Automaton.new(pattern: Pattern) -> Automaton {
  claim result.pattern() == pattern

  var numbering = Numbering {}, states = List<State>()
  _ = numbering.number(pattern)
  while states.size < numbering.known.size {
    // States are built in the order of their numbers, and building one may number more.
    invariant every at, state in states {
      at < numbering.known.size
        and state.pattern == numbering.known[at]
        and is_sound(state, numbering.known)
    }

    states.push(numbering.state_for(numbering.known[states.size]))
  }

  Automaton { states, graph: Graph(pattern) }
}

fn Automaton.advance(self, edit active: List<Size>, name: Text, edit search: Search) {
  @graph.find_moves(active, name_bit(name), edit search)
  active.clear()
  for move in search.moves {
    if @graph.states[move].way is :move(names, target) and names.has(name) { active.push(target) }
  }
}

fn Automaton.can_end(self, active: [Size]) -> Bool {
  active.any(state => @graph.states[state].is_final)
}

pub fn Automaton.accepts(self, children: [Text], edit search: Search) -> Bool {
  claim result == fits(@pattern(), children)

  var active: List<Size> = [@graph.start]
  for name in children { @advance(edit active, name, edit search) }
  @can_end(active)
}

// What may come after some children. `choices` are shared with the pattern, and may overlap.
pub data Next { choices: List<Frozen<Names>>, can_end: Bool }

pub spec fn Next.allows(self, name: Text) -> Bool {
  any names in @choices { names.has(name) }
}

// Whether some children that fit the pattern begin with these.
pub spec fn can_begin(pattern: Pattern, names: [Text]) -> Bool {
  any rest: Children { fits(pattern, names + rest.names) }
}

pub spec fn is_next_after(pattern: Pattern, names: [Text], next: Next) -> Bool {
  next.can_end == fits(pattern, names)
    and every name: Text { next.allows(name) == can_begin(pattern, names + [name]) }
}

fn Automaton.next(self, active: [Size], edit search: Search) -> Next {
  @graph.find_moves(active, all_names, edit search)
  choices = search.moves.filter_map(move => if @graph.states[move].way is :move(names, _) {
    some(names)
  } else {
    none
  })

  Next { choices, can_end: @can_end(active) }
}

// What may come at each position, from before the first child to after the last.
pub fn Automaton.next_at_each(self, children: [Text]) -> List<Next> {
  claim result.size == children.size + 1
  claim every at, next in result { is_next_after(@pattern(), children[..at], next) }

  var active: List<Size> = [@graph.start], found = List<Next>(), search = Search()
  loop {
    at = found.size
    found.push(@next(active, edit search))
    if at == children.size { return found }
    @advance(edit active, children[at], edit search)
  }
}
