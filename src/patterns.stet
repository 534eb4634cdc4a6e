// The patterns that a DTD declares for an element's children, and what it means to fit one.
import fnv
import splitmix

part proofs/patterns

pub type Names = List<Text> where it.size > 0

// `p?` and `p*` are written in terms of these, by `optional` and `zero_or_more`.
pub type Pattern =
  | empty
  | one_of(Frozen<Names>)
  | sequence(Frozen<Pattern>, Frozen<Pattern>, hash: u64)
  | choice(Frozen<Pattern>, Frozen<Pattern>, hash: u64)
  | one_or_more(Frozen<Pattern>)

// Whether children with these names fit the pattern. Every claim about repairs rests on this.
pub spec fn fits(pattern: Pattern, names: [Text]) -> Bool {
  decreases (weight(pattern), names.size)

  match pattern {
    :empty => names.size == 0
    :one_of(options) => names.size == 1 and options.has(names[0])
    :sequence(first, second, _) => any cut in 0..=names.size {
      fits(first, names[..cut]) and fits(second, names[cut..])
    }
    :choice(left, right, _) => fits(left, names) or fits(right, names)
    :one_or_more(item) => fits(item, names)
      or any cut in 1..names.size { fits(item, names[..cut]) and fits(pattern, names[cut..]) }
  }
}

// The number of nodes, which shows that `fits` ends.
pub spec fn weight(pattern: Pattern) -> Int {
  claim result >= 1

  match pattern {
    :empty | :one_of(_) => 1
    :sequence(a, b, _) | :choice(a, b, _) => 1 + weight(a) + weight(b)
    :one_or_more(item) => 1 + weight(item)
  }
}

// Each pair keeps its own, so that a pattern can be looked up without walking all of it.
pub fn Pattern.hash(self) -> u64 {
  match self {
    :empty => 0
    :one_of(names) => fnv.hash_64(names.join("|"))
    :sequence(_, _, hash) | :choice(_, _, hash) => hash
    :one_or_more(item) => splitmix.mix(item.hash())
  }
}

pub fn one_of(take names: Names) -> Pattern { :one_of(Frozen.of(names)) }

pub fn sequence(take first: Pattern, take second: Pattern) -> Pattern {
  claim every children: Children {
    fits(result, children.names) == any cut in 0..=children.names.size {
      fits(old first, children.names[..cut]) and fits(old second, children.names[cut..])
    }
  }

  if first is :empty { return second }
  hash = splitmix.mix(3 *% first.hash() +% second.hash())
  :sequence(Frozen.of(first), Frozen.of(second), hash)
}

pub fn choice(take left: Pattern, take right: Pattern) -> Pattern {
  hash = splitmix.mix(5 *% left.hash() +% right.hash())
  :choice(Frozen.of(left), Frozen.of(right), hash)
}

pub fn one_or_more(take item: Pattern) -> Pattern { :one_or_more(Frozen.of(item)) }

pub fn optional(take item: Pattern) -> Pattern {
  claim every children: Children {
    fits(result, children.names) == (children.names.size == 0 or fits(old item, children.names))
  }

  choice(item, :empty)
}

pub fn zero_or_more(take item: Pattern) -> Pattern { optional(one_or_more(item)) }

// The children of mixed content, and of ANY.
pub fn any_number_of(take names: Names) -> Pattern {
  claim every children: Children {
    fits(result, children.names) == every name in children.names { (old names).has(name) }
  }

  repeated = one_or_more(one_of(names))
  prove every children: Children {
    fits(repeated, children.names)
      == (children.names.size > 0 and every name in children.names { (old names).has(name) })
  } by {
    repeated_names(repeated, old names, children.names)
  }

  optional(repeated)
}

pub fn Pattern.allows_no_children(self) -> Bool {
  claim result == fits(self, [])

  match self {
    :empty => true
    :one_of(_) => false
    :sequence(first, second, _) => first.allows_no_children() and second.allows_no_children()
    :choice(left, right, _) => left.allows_no_children() or right.allows_no_children()
    :one_or_more(item) => item.allows_no_children()
  }
}

// One of the shortest sequences that fit, as `shortest_fits` and `none_is_shorter` show.
pub spec fn shortest_fit(pattern: Pattern) -> [Text] {
  match pattern {
    :empty => []
    :one_of(options) => [options[0]]
    :sequence(first, second, _) => shortest_fit(first) + shortest_fit(second)
    :choice(left, right, _) => if shortest_fit(left).size <= shortest_fit(right).size {
      shortest_fit(left)
    } else {
      shortest_fit(right)
    }
    :one_or_more(item) => shortest_fit(item)
  }
}

pub fn Pattern.fewest_children(self) -> Size {
  claim result == shortest_fit(self).size

  match self {
    :empty => 0
    :one_of(_) => 1
    :sequence(first, second, _) => first.fewest_children() + second.fewest_children()
    :choice(left, right, _) => min(left.fewest_children(), right.fewest_children())
    :one_or_more(item) => item.fewest_children()
  }
}

// One way for children to begin: with one of `names`, followed by children that fit `rest`.
pub data Move { names: Frozen<Names>, rest: Pattern }

pub spec fn begins(move: Move, names: [Text]) -> Bool {
  names.size > 0 and move.names.has(names[0]) and fits(move.rest, names[1..])
}

pub spec fn any_begins(moves: [Move], names: [Text]) -> Bool {
  any move in moves { begins(move, names) }
}

// A sequence of any length, for claims about all of them.
pub spec data Children { names: List<Text> }

// The two patterns may differ, but the same children fit them.
pub spec fn are_equivalent(a: Pattern, b: Pattern) -> Bool {
  every children: Children { fits(a, children.names) == fits(b, children.names) }
}

// One or more children fit the pattern exactly when they begin with one of these moves.
pub spec fn are_moves_of(pattern: Pattern, moves: [Move]) -> Bool {
  opaque

  every children: Children {
    if children.names.size > 0 {
      fits(pattern, children.names) == any_begins(moves, children.names)
    }
  }
}

// These are Antimirov's partial derivatives. However often they're taken, they lead to no more
// patterns than this one has `one_of`s, even if it's ambiguous.
pub fn Pattern.moves(self) -> List<Move> {
  claim are_moves_of(self, result)

  match self {
    :empty => []
    :one_of(names) => [Move { names, rest: :empty }]
    :sequence(first, second, _) => {
      inner = first.moves()
      in_first = followed_by(inner, second)
      in_second = if first.allows_no_children() { second.moves() } else { [] }
      proof moves_of_sequence(self, first, second, inner, in_first, in_second)
      in_first + in_second
    }
    :choice(left, right, _) => {
      in_left = left.moves()
      in_right = right.moves()
      in_left + in_right
    }
    :one_or_more(item) => {
      inner = item.moves()
      again = optional(self)
      moves = followed_by(inner, again)

      // A repetition begins as its item does, and then may go round again.
      proof moves_of_repeat(self, item, again, inner, moves)
      moves
    }
  }
}

fn followed_by(moves: [Move], next: Pattern) -> List<Move> {
  claim are_followed_by(moves, next, result)

  moves.map(move => Move { names: move.names, rest: sequence(move.rest, next) })
}
