test "each name counts from 1, and passes over what's taken" {
  var ids = NewIds(Set.of(["a-1", "a-3", "a-02", "b"].map(id => Frozen.of("{id}"))))
  var found = List<Text>()
  for name in ["a", "b", "a", "a-1", "a", "b"] { found.push(ids.next(name).value) }
  expect found == ["a-2", "b-1", "a-4", "a-1-1", "a-5", "b-2"]
}
