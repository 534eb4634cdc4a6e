// Makes up IDs for inserted elements.

pub type NewIds {
  pub readonly taken: Set<Frozen<Text>>,
  last_numbers: Map<Text, Size> = Map(),  // by stem; all up to that number are taken
}

pub fn NewIds.new(take taken: Set<Frozen<Text>>) -> NewIds {
  claim identical(result.taken, old taken)

  NewIds { taken }
}

// The element's name with an underscore for each colon, a hyphen, and the lowest number from 1 that
// isn't taken.
pub fn NewIds.next(edit self, element: Text) -> Frozen<Text> {
  claim not (old @taken).has(result)
  claim every id: Frozen<Text> { @taken.has(id) == ((old @taken).has(id) or id == result) }

  // XML's rules for namespaces allow none in an ID.
  claim not result.value.has(':')

  stem = element.replace(":", "_")
  edit number = @last_numbers.get_or_insert(stem, 0)
  loop {
    number += 1
    id = Frozen.of("{stem}-{number}")
    if @taken.add(id) { return id }
  }
}
