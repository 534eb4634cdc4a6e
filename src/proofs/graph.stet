// Why the graph's states stand for what they should.
part of graph

// The pattern is for one of these names, and then what fits `rest`.
pub spec fn is_move(pattern: Pattern, options: [Text], rest: Pattern) -> Bool {
  opaque

  every children: Children {
    fits(pattern, children.names)
      == (children.names.size > 0
        and options.has(children.names[0])
        and fits(rest, children.names[1..]))
  }
}

spec fn one_then(plain: Frozen<PlainNames>, rest: Pattern) -> Pattern {
  claim is_move(result, plain.names, rest) and not fits(result, [])

  :sequence(Frozen.of(Pattern.one_of(plain)), Frozen.of(rest))
}

// Here and below, none stands for a pattern that nothing fits.
pub spec fn fits_some(pattern: Pattern?, names: [Text]) -> Bool {
  pattern is some(given) and fits(given, names)
}

pub spec fn is_either(pattern: Pattern?, first: Pattern?, second: Pattern?) -> Bool {
  opaque

  every children: Children {
    fits_some(pattern, children.names)
      == (fits_some(first, children.names) or fits_some(second, children.names))
  }
}

spec fn one_or_other(first: Pattern, second: Pattern) -> Pattern {
  claim is_either(result, first, second)
  claim fits(result, []) == (fits(first, []) or fits(second, []))

  :choice(Frozen.of(first), Frozen.of(second))
}

// What may follow one round of a repetition.
spec fn again_or(repeated: Pattern, next: Pattern) -> Pattern {
  claim fits(result, []) == fits(next, [])

  :choice(Frozen.of(Pattern.sequence(Frozen.of(repeated), Frozen.of(next))), Frozen.of(next))
}

pub spec fn has_bit_of_each(bits: u64, names: [Text]) -> Bool {
  opaque

  every name in names { (bits & name_bit(name)) != 0 }
}

pub spec fn is_branch(states: [State], fork: Int, branch: Int) -> Bool {
  0 <= fork < states.size
    and 0 <= branch < states.size
    and (states[fork].name_bits & states[branch].name_bits) == states[branch].name_bits
    and if states[branch].may_loop {
      branch < fork and states[fork].may_loop
    } else {
      branch < fork or states[fork].may_loop
    }
}

// This holds even of a fork whose way back is yet to be filled in.
spec fn is_labeled(states: [State], at: Int) -> Bool {
  0 <= at < states.size and states[at].is_final == fits(states[at].pattern, [])
}

spec fn is_moves(states: [State], moves: Size?) -> Bool {
  if moves is some(at) { is_labeled(states, at) and not states[at].may_loop } else { true }
}

spec fn is_extension(states: [State], before: [State]) -> Bool {
  before.is_prefix_of(states) and every at in before.size..states.size { is_sound(states, at) }
}

spec fn pattern_of(states: [State], moves: Size?) -> Pattern? {
  if moves is some(at) and at < states.size { some(states[at].pattern) } else { none }
}

spec fn splits_at(first: Pattern, second: Pattern, names: [Text], cut: Int) -> Bool {
  0 <= cut <= names.size and fits(first, names[..cut]) and fits(second, names[cut..])
}

// The children fit `first` and then `second`, and `first` takes at least one of them.
spec fn starts_in(first: Pattern, second: Pattern, names: [Text]) -> Bool {
  any cut in 1..=names.size { splits_at(first, second, names, cut) }
}

spec fn are_moves_of(moves: Pattern?, pattern: Pattern, next: Pattern) -> Bool {
  opaque

  every children: Children {
    fits_some(moves, children.names) == starts_in(pattern, next, children.names)
  }
}

// `whole` is the pattern and then `next`.
spec fn is_joined(whole: Pattern, pattern: Pattern, next: Pattern) -> Bool {
  opaque

  every children: Children {
    fits(whole, children.names)
      == (starts_in(pattern, next, children.names)
        or (fits(pattern, []) and fits(next, children.names)))
  }
}

proof fn use_joined(whole: Pattern, pattern: Pattern, next: Pattern, names: [Text]) {
  require is_joined(whole, pattern, next)
  claim fits(whole, names) == any cut in 0..=names.size { splits_at(pattern, next, names, cut) }
}

proof fn joined_to_nothing(whole: Pattern, pattern: Pattern) {
  require is_joined(whole, pattern, :empty)
  claim are_equivalent(whole, pattern)
}

proof fn start_of(start: Pattern, pattern: Pattern, next: Pattern, moves: Pattern?) {
  require are_moves_of(moves, pattern, next)
  require if moves is none {
    start == next
  } else if fits(pattern, []) {
    is_either(start, moves, next)
  } else {
    moves == start
  }

  claim is_joined(start, pattern, next)

  // Something fits every pattern, so one that has no moves can be left out.
  own = patterns.some_fit(pattern)
  later = patterns.some_fit(next)
  patterns.something_fits(pattern)
  prove splits_at(pattern, next, own + later, own.size)
}

proof fn moves_of_names(move: Pattern, pattern: Pattern, next: Pattern) {
  require pattern is :one_of(plain) and is_move(move, plain.names, next)
  claim are_moves_of(move, pattern, next)
}

proof fn moves_of_choice(
  moves: Pattern?,
  pattern: Pattern,
  next: Pattern,
  in_left: Pattern?,
  in_right: Pattern?,
) {
  require pattern is :choice(left, right)
    and are_moves_of(in_left, left, next)
    and are_moves_of(in_right, right, next)
  require is_either(moves, in_left, in_right)
  claim are_moves_of(moves, pattern, next)
}

proof fn sequence_starts(
  pattern: Pattern,
  first: Pattern,
  second: Pattern,
  middle: Pattern,
  next: Pattern,
  names: [Text],
) {
  require pattern is :sequence(a, b) and a.value == first and b.value == second
  require is_joined(middle, second, next)
  claim starts_in(pattern, next, names)
    == (starts_in(first, middle, names) or (fits(first, []) and starts_in(second, next, names)))

  prove every i in 1..=names.size {
    if splits_at(first, middle, names, i) { starts_in(pattern, next, names) }
  } by {
    use_joined(middle, second, next, names[i..])
  }
}

proof fn moves_of_sequence(
  moves: Pattern?,
  pattern: Pattern,
  next: Pattern,
  in_first: Pattern?,
  middle: Pattern,
  in_second: Pattern?,
) {
  require pattern is :sequence(first, second)
    and are_moves_of(in_first, first, middle)
    and is_joined(middle, second, next)
    and are_moves_of(in_second, second, next)
    and if fits(first, []) { is_either(moves, in_first, in_second) } else { moves == in_first }
  claim are_moves_of(moves, pattern, next)

  if pattern is :sequence(first, second) {
    prove every children: Children {
      fits_some(moves, children.names) == starts_in(pattern, next, children.names)
    } by {
      sequence_starts(pattern, first, second, middle, next, children.names)
    }
  }
}

// A repetition begins as its item does, and then may go round again.
proof fn repeat_starts(pattern: Pattern, item: Pattern, next: Pattern, names: [Text]) {
  require pattern is :one_or_more(a) and a.value == item
  claim starts_in(pattern, next, names) == starts_in(item, again_or(pattern, next), names)

  again = again_or(pattern, next)

  prove every i in 1..=names.size {
    if splits_at(item, again, names, i) { starts_in(pattern, next, names) }
  } by {
    use_again(pattern, next, names[i..])
  }
}

proof fn use_again(pattern: Pattern, next: Pattern, names: [Text]) {
  claim fits(again_or(pattern, next), names)
    == (starts_in(pattern, next, names) or fits(next, names))
}

proof fn moves_of_repeat(moves: Pattern?, pattern: Pattern, next: Pattern) {
  require pattern is :one_or_more(item) and are_moves_of(moves, item, again_or(pattern, next))
  claim are_moves_of(moves, pattern, next)
  claim is_either(again_or(pattern, next), moves else next, next)

  if pattern is :one_or_more(item) {
    prove every children: Children {
      fits_some(moves, children.names) == starts_in(pattern, next, children.names)
        and fits(again_or(pattern, next), children.names)
          == (fits_some(moves, children.names) or fits(next, children.names))
    } by {
      repeat_starts(pattern, item, next, children.names)
    }
  }
}

// A state without the wanted bits offers no move that has them.
proof fn none_wanted(graph: Graph, from: Int, wanted: u64) {
  require 0 <= from < graph.states.size
  claim if (graph.states[from].name_bits & wanted) == 0 { graph.has_moves_of(from, wanted, []) }
  decreases graph.rank(from)

  if graph.states[from].way is :fork(first, second) {
    none_wanted(graph, first, wanted)
    none_wanted(graph, second, wanted)
  }
}

// What a state's own way means for one sequence of children.
pub proof fn unfold_way(graph: Graph, from: Int, names: [Text]) {
  require 0 <= from < graph.states.size
  claim fits(graph.states[from].pattern, names) == match graph.states[from].way {
    :end => names.size == 0
    :move(plain, target) => names.size > 0
      and plain.names.has(names[0])
      and fits(graph.states[target].pattern, names[1..])
    :fork(first, second) =>
      fits(graph.states[first].pattern, names) or fits(graph.states[second].pattern, names)
  }
}

// Children fit a state just when they fit something that it offers.
pub proof fn unfold_forks(graph: Graph, from: Int, names: [Text]) {
  require 0 <= from < graph.states.size
  claim fits(graph.states[from].pattern, names) == any to in 0..graph.states.size {
    graph.offers(from, to) and fits(graph.states[to].pattern, names)
  }

  decreases graph.rank(from)

  if graph.states[from].way is :fork(first, second) {
    unfold_forks(graph, first, names)
    unfold_forks(graph, second, names)
  }
}

// Children fit a state just when one of its moves takes the first, and the rest fit what follows.
pub proof fn unfold_state(graph: Graph, from: Int, name: Text, rest: [Text]) {
  require 0 <= from < graph.states.size
  claim fits(graph.states[from].pattern, [name] + rest) == any target in 0..graph.states.size {
    graph.leads_to(from, name, target) and fits(graph.states[target].pattern, rest)
  }

  names = [name] + rest
  unfold_forks(graph, from, names)
}

// A search for a name's bit, or for every name, finds each move that takes it.
pub proof fn is_wanted(graph: Graph, name: Text) {
  claim every state in graph.states {
    if state.way is :move(plain, _) and plain.names.has(name) {
      (state.name_bits & name_bit(name)) != 0 and (state.name_bits & all_names) != 0
    }
  }
}
