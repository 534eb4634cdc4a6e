import ./samples

fn selected(place: Str) -> Text {
  document = samples.parsed("<!ENTITY two '<c/><c/>'>", "<r> <a> <b/> </a> <a> &two; </a> </r> ")
  found = find(document, place) catch e { return e.message }
  element = document.elements[found.element]
  "{element.name} at {element.at.column}, {found.first} to {found.last}"
}

test "a path selects all the positions in an element" {
  expect selected("/r") == "r at 1, 0 to 2"
  expect selected("/r/a") == "a at 5, 0 to 1"
  expect selected("/r[1]/a[2]/c[2]") == "c at 23, 0 to 0"
  expect selected("/r/a[3]/b") == "there's no /r/a[3]"
  expect selected("/a") == "there's no /a"
}

test "a place that makes no sense is refused" {
  place = each("", "r", "/", "/r/", "/r[0]", "/r[1", "/r[99999999999999999999]")
  expect selected(place).starts_with("\"{place}\" isn't ")
}

test "a cursor selects one position, which is after any tag that it's in" {
  expect selected("2:5") == "r at 1, 0 to 0"
  expect selected("2:6") == "a at 5, 0 to 0"
  expect selected("2:14") == "a at 5, 1 to 1"
  expect selected("f:2:18") == "r at 1, 1 to 1"
  expect selected("2:23") == "a at 19, 0 to 0"
  expect selected("2:28") == "a at 19, 2 to 2"
  outside = each("f:1:5", "f:2:1", "f:2:38", "f:9:1", "g:2:5")
  expect selected(outside) == "{outside} isn't inside any element"
}

type Piece = start | end | empty | text | entity
type Pieces = List<Piece> where it.size <= 12

// An open element, and how many children it has so far.
data Parent { element: Size, children: Size = 0 }

test "a cursor selects the open element and its children so far, as a reader would count them" (
  pieces: Pieces,
) {
  var lines = List<Text>(), expected = List<Parent>(), count: Size = 1
  var open: List<Parent> = [Parent { element: 0 }]
  while open.last() is some(parent) {
    expected.push(parent)
    piece = pieces.get(lines.size) else :end
    (line, added) = match piece {
      :start => ("<r>", 1)
      :end => ("</r>", 0)
      :empty => ("<r/>", 1)
      :text => ("é<!-- <r/> -->", 0)
      :entity => ("&two;", 2)
    }

    lines.push(line)
    open[open.size - 1].children += added
    if piece is :start { open.push(Parent { element: count }) }
    if piece is :end { open.pop() }
    count += added
  }

  document = samples.parsed("<!ENTITY two '<r/><r></r>'>", "<r>\n{lines.join("\n")}")
  for index, parent in expected {
    // That's at the start of a line, and also inside the piece on the line before.
    for cursor in ["{index + 3}:1", "{index + 2}:2"] {
      expect find(document, cursor)
        == Selection { element: parent.element, first: parent.children, last: parent.children }
    }
  }
}
