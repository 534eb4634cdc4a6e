import ./contents
import ./model { Alphabet, Letter, Shape, Word }
import ./samples { followed, letters, tags }

fn listing(pattern: Str, children: Str) -> List<Text> {
  document = samples.parsed("<!ELEMENT r {pattern}>{letters}", "<r>{children}</r>")
  var lines = List<Text>()
  report(document, selection.find(document, "/r"), line => lines.push(line))
  lines
}

test "each position lists the elements, the text and the end tag that may come there" {
  expect listing("(a, (b | c)*)", "<a/>") == [
    "f:2:1: <r> is (a, (b | c)*)",
    "  f:2:4: before child 1, <a>: <a>",
    "  f:2:8: at the end: <b>, <c>, </r>",
  ]
  expect listing("(#PCDATA | a)*", "")[1] == "  f:2:4: at the end: text, <a>, </r>"
  expect listing("ANY", "")[1] == "  f:2:4: at the end: text, <r>, <a>, <b>, <c>, </r>"
  expect listing("EMPTY", "")[1] == "  f:2:4: at the end: </r>"
}

test "a choice's plain names are listed first, and so is what may follow them" {
  expect listing("(((a, c) | b | a), r?)", "<a/>")[1..]
    == ["  f:2:4: before child 1, <a>: <b>, <a>", "  f:2:8: at the end: <r>, <c>, </r>"]
}

test "after a child that nothing could follow, the list supposes the repair" {
  // The repair inserts <b> before <x>, and removes <x>.
  expect listing("(a, b, c)", "<a/><x/><c/>")[1..] == [
    "  f:2:4: before child 1, <a>: <a>",
    "  f:2:8: before child 2, <x>: <b>",
    "  f:2:12: before child 3, <c>, once what's before is repaired: <c>",
    "  f:2:16: at the end, once what's before is repaired: </r>",
  ]
}

// Matches every beginning of what the shape matches.
fn beginnings(shape: Shape) -> Shape {
  match shape {
    :letter(_) => :maybe(shape)
    :then(first, second) => :either(beginnings(first), :then(first, beginnings(second)))
    :either(left, right) => :either(beginnings(left), beginnings(right))
    :maybe(item) => beginnings(item)
    :star(item) | :plus(item) => :then(:star(item), beginnings(item))
  }
}

test "the printed lists agree with the model" (shape: Shape, word: Word) {
  children = model.names(word)
  starts = beginnings(shape)
  lines = listing(shape.group(), tags(children))
  for at in 0..=children.size {
    line = lines[at + 1]
    listed = line.cut_last(':').1 else panic("no list")
    expect not listed.is_blank()
    expect line.contains("repaired") == not starts.accepts(children[..at])
    if line.contains("repaired") { continue }
    expect listed.contains("</r>") == shape.accepts(children[..at])
    for name in model.names(Letter.all) {
      expect listed.contains("<{name}>") == starts.accepts(children[..at] + [name])
    }
  }
}

test "after a break, the lists go by the edits that check suggests" (
  alphabet: Alphabet,
  shape: Shape,
  word: Word,
) {
  // Each child has a line of its own, from line 3 on.
  children = model.names(word)
  body = "<r>\n{tags(children, after: "\n")}</r>"
  document = samples.parsed("<!ELEMENT r {shape.group()}>{alphabet.written()}", body)
  edits = contents.check(document)
    .filter(problem => problem.at.line == 2)
    .flat_map(problem => problem.suggestions)
  var lines = List<Text>()
  report(document, selection.find(document, "/r"), line => lines.push(line))

  starts = beginnings(shape)
  for at in 0..=children.size {
    if starts.accepts(children[..at]) { continue }
    earlier = edits.filter(each => each.at.line < at + 3).map(each => each.message)
    mended = followed(children[..at], earlier)
    listed = lines[at + 1].cut_text("once what's before is repaired:").1 else panic("no repair")
    expect listed.contains("</r>") == shape.accepts(mended)
    for name in model.names(Letter.all) {
      expect listed.contains("<{name}>") == starts.accepts(mended + [name])
    }
  }
}
