// Follows children through a pattern's graph. Several moves may take the same name, so it can be in
// several states at once.
import ./branch_order { PlainNames }
import ./graph { Graph, Search, all_names, name_bit }
import ./patterns { Children, Pattern, are_equivalent, fits }

part proofs/automaton

pub type Automaton { pub readonly pattern: Pattern, pub readonly graph: Graph }
  claim are_equivalent(@graph.states[@graph.start].pattern, @pattern)

pub fn Automaton.new(take pattern: Pattern) -> Automaton {
  claim result.pattern == old pattern

  Automaton { graph: Graph(pattern), pattern }
}

spec fn Automaton.has_states(self, active: [Size]) -> Bool {
  every state in active { state < @graph.states.size }
}

spec fn Automaton.any_fits(self, active: [Size], names: [Text]) -> Bool {
  any state in active {
    state < @graph.states.size and fits(@graph.states[state].pattern, names)
  }
}

// `active` are the states that the automaton is in after these children.
spec fn Automaton.is_after(self, active: [Size], names: [Text]) -> Bool {
  @has_states(active) and every rest: Children {
    fits(@pattern, names + rest.names) == @any_fits(active, rest.names)
  }
}

spec fn Automaton.leads_to(self, active: [Size], name: Text, target: Int) -> Bool {
  any from in active { @graph.leads_to(from, name, target) }
}

fn Automaton.advance(self, edit active: List<Size>, name: Text, edit search: Search) {
  proved require @has_states(active)
  claim @has_states(active)
  claim every target: Size { active.has(target) == @leads_to(old active, name, target) }

  proof graph.is_wanted(@graph, name)
  @graph.find_moves(active, name_bit(name), edit search)
  active.clear()
  for done, move in search.moves {
    invariant every target: Size {
      active.has(target) == any i in 0..done { @graph.takes(search.moves[i], name, target) }
    }

    if @graph.states[move].way is :move(plain, target) and plain.names.has(name) {
      active.push(target)
    }
  }
}

fn Automaton.can_end(self, active: [Size]) -> Bool {
  proved require @has_states(active)
  claim result == @any_fits(active, [])

  active.any(state => @graph.states[state].is_final)
}

pub fn Automaton.accepts(self, children: [Text], edit search: Search) -> Bool {
  claim result == fits(@pattern, children)

  var active: List<Size> = [@graph.start]
  for at, name in children {
    // The active states stand for all that may follow the children so far.
    invariant @is_after(active, children[..at])

    spec before = active
    @advance(edit active, name, edit search)
    proof advanced(self, before, children[..at], name, active)
  }

  @can_end(active)
}

// What may come after some children. `choices` are shared with the pattern, and may overlap.
pub data Next { choices: List<Frozen<PlainNames>>, can_end: Bool }

pub spec fn Next.allows(self, name: Text) -> Bool {
  any plain in @choices { plain.names.has(name) }
}

// Whether some children that fit the pattern begin with these.
pub spec fn can_begin(pattern: Pattern, names: [Text]) -> Bool {
  any rest: Children { fits(pattern, names + rest.names) }
}

pub spec fn is_next_after(pattern: Pattern, names: [Text], next: Next) -> Bool {
  next.can_end == fits(pattern, names)
    and every name: Text { next.allows(name) == can_begin(pattern, names + [name]) }
}

spec fn Automaton.can_take(self, active: [Size], name: Text) -> Bool {
  any target in 0..@graph.states.size { @leads_to(active, name, target) }
}

fn Automaton.next(self, active: [Size], edit search: Search) -> Next {
  proved require @has_states(active)
  claim result.can_end == @any_fits(active, [])
  claim every name: Text { result.allows(name) == @can_take(active, name) } by {
    graph.is_wanted(@graph, name)
  }

  @graph.find_moves(active, all_names, edit search)
  choices = search.moves.filter_map(move => if @graph.states[move].way is :move(plain, _) {
    some(plain)
  } else {
    none
  })

  prove every move in search.moves {
    every name: Text {
      if @graph.states[move].way is :move(plain, target) and plain.names.has(name) {
        @graph.takes(move, name, target)
          and @leads_to(active, name, target)
          and @can_take(active, name)
      }
    }
  }

  Next { choices, can_end: @can_end(active) }
}

// What may come at each position, from before the first child to after the last.
pub fn Automaton.next_at_each(self, children: [Text]) -> List<Next> {
  claim result.size == children.size + 1
  claim every at, next in result { is_next_after(@pattern, children[..at], next) }

  var active: List<Size> = [@graph.start], found = List<Next>(), search = Search()
  loop {
    at = found.size
    next = @next(active, edit search)
    proof comes_next(self, active, children[..at], next)
    found.push(next)
    if at == children.size { return found }
    spec before = active
    @advance(edit active, children[at], edit search)
    proof advanced(self, before, children[..at], children[at], active)
  }
}
