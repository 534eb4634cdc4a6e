// Why something fits every pattern, and what repeated patterns fit.
part of patterns

pub spec fn some_fit(pattern: Pattern) -> [Text] {
  match pattern {
    :empty => []
    :one_of(plain) => [plain.names[0]]
    :sequence(first, second) => some_fit(first) + some_fit(second)
    :choice(item, _) | :one_or_more(item) => some_fit(item)
  }
}

pub proof fn something_fits(pattern: Pattern) {
  claim fits(pattern, some_fit(pattern))

  match pattern {
    :empty | :one_of(_) => {}
    :sequence(first, second) => {
      something_fits(first)
      something_fits(second)
      cut = some_fit(first).size
      prove some_fit(pattern)[cut..] == some_fit(second)
    }
    :choice(item, _) | :one_or_more(item) => something_fits(item)
  }
}

proof fn repeated_names(pattern: Pattern, options: [Text], names: [Text]) {
  require pattern is :one_or_more(item) and item.value is :one_of(plain) and plain.names == options
  claim fits(pattern, names) == (names.size > 0 and every name in names { options.has(name) })
  decreases names.size

  if names.size > 1 { repeated_names(pattern, options, names[1..]) }
}

pub proof fn same_repeats(a: Pattern, b: Pattern, names: [Text]) {
  require a is :one_or_more(x) and b is :one_or_more(y) and are_equivalent(x, y)
  claim fits(a, names) == fits(b, names)
  decreases names.size

  if a is :one_or_more(x) and b is :one_or_more(y) {
    prove every cut in 1..names.size {
      fits(x, names[..cut]) == fits(y, names[..cut])
        and fits(a, names[cut..]) == fits(b, names[cut..])
    } by {
      same_repeats(a, b, names[cut..])
    }
  }
}
