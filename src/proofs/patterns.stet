// Why something fits every pattern, and what repeated patterns fit.
part of patterns

pub proof fn shortest_fits(pattern: Pattern) {
  claim fits(pattern, shortest_fit(pattern))

  match pattern {
    :empty | :one_of(_) => {}
    :sequence(first, second) => {
      shortest_fits(first)
      shortest_fits(second)
      cut = shortest_fit(first).size
      prove shortest_fit(pattern)[cut..] == shortest_fit(second)
    }
    :choice(left, right) => {
      shortest_fits(left)
      shortest_fits(right)
    }
    :one_or_more(item) => shortest_fits(item)
  }
}

proof fn repeated_names(pattern: Pattern, options: [Text], names: [Text]) {
  require pattern is :one_or_more(item) and item.value is :one_of(plain) and plain.names == options
  claim fits(pattern, names) == (names.size > 0 and every name in names { options.has(name) })
  decreases names.size

  if names.size > 1 { repeated_names(pattern, options, names[1..]) }
}

pub proof fn same_repeats(a: Pattern, b: Pattern, names: [Text]) {
  require a is :one_or_more(x) and b is :one_or_more(y) and are_equivalent(x, y)
  claim fits(a, names) == fits(b, names)
  decreases names.size

  if a is :one_or_more(x) and b is :one_or_more(y) {
    prove every cut in 1..names.size {
      fits(x, names[..cut]) == fits(y, names[..cut])
        and fits(a, names[cut..]) == fits(b, names[cut..])
    } by {
      same_repeats(a, b, names[cut..])
    }
  }
}
