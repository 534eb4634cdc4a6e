import ./model { Shape, Word }

fn fits_by_moves(pattern: Pattern, names: [Text]) -> Bool {
  [first, ..] = names else return pattern.allows_no_children()
  pattern.moves().any(move => move.names.has(first) and fits_by_moves(move.rest, names[1..]))
}

test "following the moves accepts what the model does" (shape: Shape, word: Word) {
  names = model.names(word)
  expect fits_by_moves(shape.pattern(), names) == shape.accepts(names)
}

test "an optional first child gives a second way to begin" {
  paragraphs = one_or_more(one_of(["para", "list"]))
  moves = sequence(optional(one_of(["title"])), paragraphs).moves()
  expect moves.map(move => move.names.join(" ")) == ["title", "para list"]
  expect moves.map(move => move.rest) == [paragraphs, optional(paragraphs)]
}
