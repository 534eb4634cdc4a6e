// The patterns that a DTD declares for an element's children, and what it means to fit one.
import ./branch_order { PlainNames }

part proofs/patterns

pub type Names = List<Text> where it.size > 0

// `p?` and `p*` are written in terms of these, by `optional` and `zero_or_more`.
pub type Pattern =
  | empty
  | one_of(Frozen<PlainNames>)
  | sequence(Frozen<Pattern>, Frozen<Pattern>)
  | choice(Frozen<Pattern>, Frozen<Pattern>)
  | one_or_more(Frozen<Pattern>)

// Whether children with these names fit the pattern. Every claim about repairs rests on this.
pub spec fn fits(pattern: Pattern, names: [Text]) -> Bool {
  decreases (weight(pattern), names.size)

  match pattern {
    :empty => names.size == 0
    :one_of(plain) => names.size == 1 and plain.names.has(names[0])
    :sequence(first, second) => any cut in 0..=names.size {
      fits(first, names[..cut]) and fits(second, names[cut..])
    }
    :choice(left, right) => fits(left, names) or fits(right, names)
    :one_or_more(item) => fits(item, names)
      or any cut in 1..names.size { fits(item, names[..cut]) and fits(pattern, names[cut..]) }
  }
}

// The number of nodes, which shows that `fits` ends.
pub spec fn weight(pattern: Pattern) -> Int {
  claim result >= 1

  match pattern {
    :empty | :one_of(_) => 1
    :sequence(a, b) | :choice(a, b) => 1 + weight(a) + weight(b)
    :one_or_more(item) => 1 + weight(item)
  }
}

pub fn one_of(take names: Names) -> Pattern { :one_of(Frozen.of(PlainNames(names))) }

pub fn sequence(take first: Pattern, take second: Pattern) -> Pattern {
  claim every children: Children {
    fits(result, children.names) == any cut in 0..=children.names.size {
      fits(old first, children.names[..cut]) and fits(old second, children.names[cut..])
    }
  }

  if first is :empty { return second }
  :sequence(Frozen.of(first), Frozen.of(second))
}

pub fn choice(take left: Pattern, take right: Pattern) -> Pattern {
  :choice(Frozen.of(left), Frozen.of(right))
}

pub fn one_or_more(take item: Pattern) -> Pattern { :one_or_more(Frozen.of(item)) }

pub fn optional(take item: Pattern) -> Pattern {
  claim every children: Children {
    fits(result, children.names) == (children.names.size == 0 or fits(old item, children.names))
  }

  choice(item, :empty)
}

pub fn zero_or_more(take item: Pattern) -> Pattern { optional(one_or_more(item)) }

// The children of mixed content, and of ANY.
pub fn any_number_of(take names: Names) -> Pattern {
  claim every children: Children {
    fits(result, children.names) == every name in children.names { (old names).has(name) }
  }

  repeated = one_or_more(one_of(names))
  prove every children: Children {
    fits(repeated, children.names)
      == (children.names.size > 0 and every name in children.names { (old names).has(name) })
  } by {
    repeated_names(repeated, old names, children.names)
  }

  optional(repeated)
}

pub fn Pattern.allows_no_children(self) -> Bool {
  claim result == fits(self, [])

  match self {
    :empty => true
    :one_of(_) => false
    :sequence(first, second) => first.allows_no_children() and second.allows_no_children()
    :choice(left, right) => left.allows_no_children() or right.allows_no_children()
    :one_or_more(item) => item.allows_no_children()
  }
}

// A sequence of any length, for claims about all of them.
pub spec data Children { names: List<Text> }

// The two patterns may differ, but the same children fit them.
pub spec fn are_equivalent(a: Pattern, b: Pattern) -> Bool {
  every children: Children { fits(a, children.names) == fits(b, children.names) }
}
