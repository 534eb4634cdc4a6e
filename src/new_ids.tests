test "each name counts from 1, and passes over what's taken" {
  var ids = NewIds(Set.of(["a-1", "a-3", "a-02", "b"].map(id => Frozen.of("{id}"))))
  var found = List<Text>()
  for name in ["a", "b", "a", "a-1", "a", "b"] { found.push(ids.next(name).value) }
  expect found == ["a-2", "b-1", "a-4", "a-1-1", "a-5", "b-2"]
}

type Piece = letter | colon | underscore | number

table piece_text(piece: Piece) -> Str {
  :letter     => "x"
  :colon      => ":"
  :underscore => "_"
  :number     => "-1"
}

type Name = List<Piece> where 1 <= it.size <= 3

test "each ID is the lowest that's new, even where names differ only in colons" (
  names: List<Name>,
) {
  var ids = NewIds(Set()), given = List<Text>()
  for name in names {
    stem = name.map(piece => piece_text(if piece is :colon { :underscore } else { piece })).join("")
    var number = 1
    while given.has("{stem}-{number}") { number += 1 }
    given.push("{stem}-{number}")
    expect ids.next(name.map(piece => piece_text(piece)).join("")).value == "{stem}-{number}"
  }
}
