import ./model { Shape, Word }

fn accepts(automaton: Automaton, children: [Text]) -> Bool {
  var search = Search()
  automaton.accepts(children, edit search)
}

test "it accepts what the model does" (shape: Shape, word: Word) {
  names = model.names(word)
  expect accepts(Automaton(shape.pattern()), names) == shape.accepts(names)
}

test "an ambiguous pattern doesn't multiply the states" {
  // A deterministic automaton for "the 31st child from the end is an a" needs 2^31 states.
  any_letter = patterns.one_of(["a", "b"])
  var pattern = patterns.sequence(patterns.zero_or_more(any_letter), patterns.one_of(["a"]))
  for _ in 0..30 { pattern = patterns.sequence(pattern, any_letter) }

  automaton = Automaton(pattern)
  expect automaton.graph.states.size <= 35
  expect accepts(automaton, List.filled(31, "a")) and not accepts(automaton, List.filled(30, "a"))
}

test "what may come next looks through optional and ambiguous parts" {
  // (a?, b) | (a, c)
  shape = Shape.either(:then(:maybe(:letter(:a)), :letter(:b)), :then(:letter(:a), :letter(:c)))
  found = Automaton(shape.pattern()).next_at_each(["a", "c", "c"])
  expect found.map(next => next.choices.map(plain => plain.names.join("")).join(""))
    == ["aba", "bc", "", ""]
  expect found.map(next => next.can_end) == [false, false, true, false]
}
