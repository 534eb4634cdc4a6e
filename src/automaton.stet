// Follows children through a pattern's graph. Several moves may take the same name, so it can be in
// several states at once.
import ./graph { Graph, Search, all_names, name_bit }
import ./patterns { Children, Names, Pattern, fits }

pub type Automaton { pub readonly pattern: Pattern, pub readonly graph: Graph }

pub fn Automaton.new(take pattern: Pattern) -> Automaton {
  claim result.pattern == old pattern

  Automaton { graph: Graph(pattern), pattern }
}

fn Automaton.advance(self, edit active: List<Size>, name: Text, edit search: Search) {
  @graph.find_moves(active, name_bit(name), edit search)
  active.clear()
  for move in search.moves {
    if @graph.states[move].way is :move(names, target, _) and names.has(name) {
      active.push(target)
    }
  }
}

fn Automaton.can_end(self, active: [Size]) -> Bool {
  active.any(state => @graph.states[state].is_final)
}

pub fn Automaton.accepts(self, children: [Text], edit search: Search) -> Bool {
  claim result == fits(@pattern, children)

  var active: List<Size> = [@graph.start]
  for name in children { @advance(edit active, name, edit search) }
  @can_end(active)
}

// What may come after some children. `choices` are shared with the pattern, and may overlap.
pub data Next { choices: List<Frozen<Names>>, can_end: Bool }

pub spec fn Next.allows(self, name: Text) -> Bool {
  any names in @choices { names.has(name) }
}

// Whether some children that fit the pattern begin with these.
pub spec fn can_begin(pattern: Pattern, names: [Text]) -> Bool {
  any rest: Children { fits(pattern, names + rest.names) }
}

pub spec fn is_next_after(pattern: Pattern, names: [Text], next: Next) -> Bool {
  next.can_end == fits(pattern, names)
    and every name: Text { next.allows(name) == can_begin(pattern, names + [name]) }
}

fn Automaton.next(self, active: [Size], edit search: Search) -> Next {
  @graph.find_moves(active, all_names, edit search)
  choices = search.moves.filter_map(move => if @graph.states[move].way is :move(names, _, _) {
    some(names)
  } else {
    none
  })

  Next { choices, can_end: @can_end(active) }
}

// What may come at each position, from before the first child to after the last.
pub fn Automaton.next_at_each(self, children: [Text]) -> List<Next> {
  claim result.size == children.size + 1
  claim every at, next in result { is_next_after(@pattern, children[..at], next) }

  var active: List<Size> = [@graph.start], found = List<Next>(), search = Search()
  loop {
    at = found.size
    found.push(@next(active, edit search))
    if at == children.size { return found }
    @advance(edit active, children[at], edit search)
  }
}
