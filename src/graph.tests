import ./model { Shape, Word }

fn fits_by_moves(graph: Graph, from: Size, names: [Text]) -> Bool {
  [first, ..] = names else return graph.states[from].is_final
  var search = Search()
  graph.find_moves([from], name_bit(first), edit search)
  search.moves.any(
    move => graph.states[move].way is :move(plain, target)
      and plain.names.has(first)
      and fits_by_moves(graph, target, names[1..])
  )
}

test "following the moves accepts what the model does" (shape: Shape, word: Word) {
  names = model.names(word)
  graph = Graph(shape.pattern())
  expect fits_by_moves(graph, graph.start, names) == shape.accepts(names)
}

fn parts(pattern: Pattern) -> Int {
  match pattern {
    :empty | :one_of(_) => 1
    :sequence(a, b) | :choice(a, b) => 1 + parts(a) + parts(b)
    :one_or_more(item) => 1 + parts(item)
  }
}

test "there are no more than two states for each part of a pattern" (shape: Shape) {
  expect Graph(shape.pattern()).states.size <= 2 * parts(shape.pattern())
}

// The names of each move that the state offers, and the state that it leads to.
fn offered(graph: Graph, from: Size) -> List<(Text, Size)> {
  var search = Search()
  graph.find_moves([from], all_names, edit search)
  search.moves.filter_map(move => if graph.states[move].way is :move(plain, target) {
    some((plain.names.join(" "), target))
  } else {
    none
  })
}

test "an optional first child gives a second way to begin" {
  paragraphs = patterns.one_or_more(patterns.one_of(["para", "list"]))
  graph = Graph(patterns.sequence(patterns.optional(patterns.one_of(["title"])), paragraphs))
  moves = offered(graph, graph.start)
  expect moves.map(move => move.0) == ["title", "para list"]
  expect moves.map(move => graph.states[move.1].is_final) == [false, true]
  expect moves.all(move => offered(graph, move.1) == [moves[1]])
}

test "a choice's own moves come before those after it, even if its first branch can be left out" {
  // (a? | b), c
  graph = Graph(Shape.then(:either(:maybe(:letter(:a)), :letter(:b)), :letter(:c)).pattern())
  expect offered(graph, graph.start).map(move => move.0) == ["a", "b", "c"]
}
