import ./samples

fn selected(place: Str) -> Text {
  document = samples.parsed("<!ENTITY two '<c/><c/>'>", "<r> <a> <b/> </a> <a> &two; </a> </r> ")
  found = find(document, place) catch e { return e.message }
  element = document.elements[found.element]
  "{element.name} at {element.at.column}, {found.first} to {found.last}"
}

test "a path selects all the positions in an element" {
  expect selected("/r") == "r at 1, 0 to 2"
  expect selected("/r/a") == "a at 5, 0 to 1"
  expect selected("/r[1]/a[2]/c[2]") == "c at 23, 0 to 0"
  expect selected("/r/a[3]/b") == "there's no /r/a[3]"
  expect selected("/a") == "there's no /a"
}

test "a place that makes no sense is refused" {
  place = each("", "r", "/", "/r/", "/r[0]", "/r[1", "/r[99999999999999999999]")
  expect selected(place).starts_with("\"{place}\" isn't ")
}
