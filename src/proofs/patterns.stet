// Why `Pattern.moves` and `shortest_fit` are right, and what repeated patterns fit.
part of patterns

pub proof fn use_moves(pattern: Pattern, moves: [Move], names: [Text]) {
  require are_moves_of(pattern, moves), names.size > 0
  claim fits(pattern, names) == any_begins(moves, names)
}

// `both` is what `sequence(first, second)` returns.
spec fn is_sequence(both: Pattern, first: Pattern, second: Pattern) -> Bool {
  if first is :empty {
    both == second
  } else {
    both is :sequence(a, b, _) and a.value == first and b.value == second
  }
}

spec fn are_followed_by(inner: [Move], next: Pattern, moves: [Move]) -> Bool {
  moves.size == inner.size and every at in 0..inner.size {
    moves[at].names == inner[at].names and is_sequence(moves[at].rest, inner[at].rest, next)
  }
}

spec fn splits_at(first: Pattern, second: Pattern, names: [Text], cut: Int) -> Bool {
  0 <= cut <= names.size and fits(first, names[..cut]) and fits(second, names[cut..])
}

// The children fit `first` and then `second`, and `first` takes at least one of them.
spec fn starts_in(first: Pattern, second: Pattern, names: [Text]) -> Bool {
  any cut in 1..=names.size { splits_at(first, second, names, cut) }
}

proof fn sequence_splits(both: Pattern, first: Pattern, second: Pattern, names: [Text]) {
  require is_sequence(both, first, second)
  claim fits(both, names) == any cut in 0..=names.size { splits_at(first, second, names, cut) }
}

proof fn shift_cut(move: Move, next: Pattern, names: [Text], cut: Int) {
  require 1 <= cut <= names.size
  claim (move.names.has(names[0]) and splits_at(move.rest, next, names[1..], cut - 1))
    == (begins(move, names[..cut]) and fits(next, names[cut..]))
}

proof fn followed_moves(
  first: Pattern,
  next: Pattern,
  inner: [Move],
  moves: [Move],
  names: [Text],
) {
  require are_moves_of(first, inner), are_followed_by(inner, next, moves), names.size > 0
  claim any_begins(moves, names) == starts_in(first, next, names)

  prove every at in 0..moves.size {
    if begins(moves[at], names) { starts_in(first, next, names) }
  } by {
    sequence_splits(moves[at].rest, inner[at].rest, next, names[1..])
    prove every cut in 0..names.size {
      if splits_at(inner[at].rest, next, names[1..], cut) { starts_in(first, next, names) }
    } by {
      shift_cut(inner[at], next, names, cut + 1)
      use_moves(first, inner, names[..cut + 1])
      prove splits_at(first, next, names, cut + 1)
    }
  }

  prove every cut in 1..=names.size {
    if splits_at(first, next, names, cut) { any_begins(moves, names) }
  } by {
    use_moves(first, inner, names[..cut])
    prove every at in 0..inner.size {
      if begins(inner[at], names[..cut]) { any_begins(moves, names) }
    } by {
      shift_cut(inner[at], next, names, cut)
      sequence_splits(moves[at].rest, inner[at].rest, next, names[1..])
      prove begins(moves[at], names)
    }
  }
}

proof fn moves_of_sequence(
  pattern: Pattern,
  first: Pattern,
  second: Pattern,
  inner: [Move],
  in_first: [Move],
  in_second: [Move],
) {
  require pattern is :sequence(a, b, _) and a.value == first and b.value == second
  require are_moves_of(first, inner), are_followed_by(inner, second, in_first)
  require if fits(first, []) { are_moves_of(second, in_second) } else { in_second.size == 0 }
  claim are_moves_of(pattern, in_first + in_second)

  prove every children: Children {
    if children.names.size > 0 {
      fits(pattern, children.names) == any_begins(in_first + in_second, children.names)
    }
  } by {
    followed_moves(first, second, inner, in_first, children.names)
  }
}

proof fn moves_of_repeat(
  pattern: Pattern,
  item: Pattern,
  again: Pattern,
  inner: [Move],
  moves: [Move],
) {
  require pattern is :one_or_more(a) and a.value == item
  require again is :choice(a, b, _) and a.value == pattern and b.value is :empty
  require are_moves_of(item, inner), are_followed_by(inner, again, moves)
  claim are_moves_of(pattern, moves)

  prove every children: Children {
    if children.names.size > 0 {
      fits(pattern, children.names) == any_begins(moves, children.names)
    }
  } by {
    names = children.names
    followed_moves(item, again, inner, moves, names)
    prove splits_at(item, again, names, names.size) == fits(item, names)
  }
}

pub proof fn shortest_fits(pattern: Pattern) {
  claim fits(pattern, shortest_fit(pattern))

  match pattern {
    :empty | :one_of(_) => {}
    :sequence(first, second, _) => {
      shortest_fits(first)
      shortest_fits(second)
      cut = shortest_fit(first).size
      prove shortest_fit(pattern)[cut..] == shortest_fit(second)
    }
    :choice(left, right, _) => {
      shortest_fits(left)
      shortest_fits(right)
    }
    :one_or_more(item) => shortest_fits(item)
  }
}

pub proof fn none_is_shorter(pattern: Pattern, names: [Text]) {
  claim if fits(pattern, names) { shortest_fit(pattern).size <= names.size }

  match pattern {
    :empty | :one_of(_) => {}
    :sequence(first, second, _) => {
      prove every cut in 0..=names.size {
        if splits_at(first, second, names, cut) { shortest_fit(pattern).size <= names.size }
      } by {
        none_is_shorter(first, names[..cut])
        none_is_shorter(second, names[cut..])
      }
    }
    :choice(left, right, _) => {
      none_is_shorter(left, names)
      none_is_shorter(right, names)
    }
    :one_or_more(item) => {
      prove every cut in 0..=names.size {
        if fits(item, names[..cut]) { shortest_fit(item).size <= names.size }
      } by {
        none_is_shorter(item, names[..cut])
      }

      none_is_shorter(item, names)
    }
  }
}

proof fn repeated_names(pattern: Pattern, options: [Text], names: [Text]) {
  require pattern is :one_or_more(item)
    and item.value is :one_of(listed)
    and listed.value == options
  claim fits(pattern, names) == (names.size > 0 and every name in names { options.has(name) })
  decreases names.size

  if names.size > 1 { repeated_names(pattern, options, names[1..]) }
}

pub proof fn same_repeats(a: Pattern, b: Pattern, names: [Text]) {
  require a is :one_or_more(x) and b is :one_or_more(y) and are_equivalent(x, y)
  claim fits(a, names) == fits(b, names)
  decreases names.size

  if a is :one_or_more(x) and b is :one_or_more(y) {
    prove every cut in 1..names.size {
      fits(x, names[..cut]) == fits(y, names[..cut])
        and fits(a, names[cut..]) == fits(b, names[cut..])
    } by {
      same_repeats(a, b, names[cut..])
    }
  }
}
