import ./messages { Change }
import ./model { Alphabet, Beginning, Letter, Score, Shape, Word }
import ./samples { followed, letters, tags }

fn report_for(pattern: Str, body: Str) -> List<Text> {
  samples.report("<!ELEMENT r {pattern}>{letters}<!ENTITY two '<a/><a/>'>", body)
}

test "each suggestion has its place" {
  expect report_for("(a, b+, c)", "<r>\n<b/>\n<a/>\n</r>") == [
    "f:2:1: the children of <r> don't fit (a, b+, c); the shortest repair is 3 edits:",
    "  f:3:1: insert <a> before child 1, <b>",
    "  f:4:1: insert <c> before child 2, <a>",
    "  f:4:1: remove child 2, <a>",
  ]
  expect report_for("(a, b)", "<r><a/></r>")[1] == "  f:2:8: insert <b> at the end"
  expect report_for("(a)", "<r>&two;</r>")[1] == "  f:2:4 (in &two;): remove child 2, <a>"
  expect report_for("(x)", "<r/>")[1]
    == "  f:2:1: insert <x> at the end (the DTD has to declare <x> too)"
}

test "of a choice of names, a declared one is suggested" {
  expect report_for("(x | b | a)+", "<r/>")[1] == "  f:2:1: insert <b> at the end"
}

test "repairs that are tied on everything else are chosen in the pattern's order" {
  expect report_for("(c+ | b+ | a+)", "<r/>")[1] == "  f:2:1: insert <c> at the end"
  expect report_for("((a, c, b) | (a, b, a))", "<r><a/><b/></r>")[1]
    == "  f:2:8: insert <c> before child 2, <b>"

  // Of elements that can't be finished, a declared one comes first.
  expect report_for("(x | r)", "<r/>")[1] == "  f:2:1: insert <r> at the end"
  expect report_for("(y | x)", "<r/>")[1].starts_with("  f:2:1: insert <y> at the end")
}

test "between different elements, a choice's plain names come before its other branches" {
  expect report_for("(b+ | a)", "<r/>")[1] == "  f:2:1: insert <a> at the end"
  expect report_for("((a, c?) | b | a)", "<r/>")[1] == "  f:2:1: insert <b> at the end"
  expect report_for("((a, c?) | a | b)", "<r/>")[1] == "  f:2:1: insert <a> at the end"
}

// The fourth rule for ties, a step at a time. Where several elements could be inserted, it goes by
// the one that was `suggested`. Without a shape, no child is allowed.
fn tie_winner(shape: Shape?, children: [Text], at: Size, suggested: [Change]) -> List<Change> {
  best = best_score(shape, children[at..])
  ways: List<Beginning> = if shape is some(rest) { rest.beginnings() } else { [] }
  for way in ways {
    if children.get(at) == "{way.letter}" and best_score(way.rest, children[at + 1..]) == best {
      return tie_winner(way.rest, children, at + 1, suggested)
    }
  }

  insertions =
    ways.filter(way => model.sum((1, 0, 0, 1), best_score(way.rest, children[at..])) == best)
  way = insertions.first_where(each => suggested.first() == :insert("{each.letter}", at))
    else insertions.first()
  later = suggested[min(1, suggested.size)..]
  if way is some(taken) {
    [Change.insert("{taken.letter}", at)] + tie_winner(taken.rest, children, at, later)
  } else if at < children.size {
    [Change.remove(at)] + tie_winner(shape, children, at + 1, later)
  } else {
    []
  }
}

// Each letter is 1 of work.
fn best_score(shape: Shape?, children: [Text]) -> Score {
  rest = shape else return (children.size, 0, children.size, 0)
  rest.best_score(children, Map.of(model.names(Letter.all), name => (name, 1)))
}

// A branch of a choice. These often begin alike, and are often plain names.
type Branch = plain(Letter) | pair(Letter, Letter) | any_shape(Shape)

fn Branch.shape(self) -> Shape {
  match self {
    :plain(letter) => :letter(letter)
    :pair(first, second) => :then(:letter(first), :letter(second))
    :any_shape(shape) => shape
  }
}

fn words_of(size: Size) -> List<List<Letter>> {
  if size == 0 { return [[]] }
  words_of(size - 1).flat_map(word => Letter.all.map(letter => word + [letter]))
}

test "a child or an element that suits two branches goes to the first as written" (
  branches: [Branch; 3],
  after: Branch,
) {
  set_time_limit(120s)
  choice = Shape.either(branches[0].shape(), :either(branches[1].shape(), branches[2].shape()))
  shape = Shape.then(each(choice, Shape.plus(choice)), :maybe(after.shape()))
  for word in words_of(2) + words_of(3) {
    children = model.names(word)
    body = "<r>{tags(children)}</r>"
    found = check(samples.parsed("<!ELEMENT r {shape.group()}>{letters}", body))
    suggested = found.flat_map(problem => problem.suggestions.map(each => each.change))
    expect suggested == tie_winner(shape, children, 0, suggested)
  }
}

test "text is only allowed in mixed content and ANY" {
  expect report_for("(#PCDATA | a)*", "<r>x<a/>y</r>").is_empty()
  expect report_for("ANY", "<r>x<a/><r/></r>").is_empty()
  expect report_for("(a)", "<r> <a/> </r>").is_empty()
  expect report_for("(a)", "<r><a/> x</r>") == ["f:2:9: text isn't allowed directly in <r>"]
  expect report_for("(#PCDATA)", "<r>x<a/></r>")[1] == "  f:2:5: remove child 1, <a>"
  expect report_for("EMPTY", "<r></r>").is_empty()
  expect report_for("EMPTY", "<r> </r>")
    == ["f:2:1: <r> is declared EMPTY, so nothing may be in it, not even a space or a comment"]
}

test "an element has to be declared, and the root has to be the DOCTYPE's" {
  expect report_for("ANY", "<r><x/></r>")[1..]
    == ["  f:2:4: remove child 1, <x>", "f:2:4: <x> isn't declared"]
  expect report_for("ANY", "<a/>") == ["f:2:1: the root is <a>, but the DOCTYPE says <r>"]
}

test "following the printed suggestions mends the children, and none is to spare" (
  shape: Shape,
  word: Word,
) {
  children = model.names(word)
  lines = report_for(shape.group(), "<r>{tags(children)}</r>")
  expect lines.is_empty() == shape.accepts(children)
  if lines.is_empty() { return }

  suggestions = lines[1..].map(line => "{line.cut_text(": ").1 else panic("it has a place")}")
  expect shape.accepts(followed(children, suggestions))
  for skipped in 0..suggestions.size {
    expect not shape.accepts(
      followed(children, suggestions[..skipped] + suggestions[skipped + 1..])
    )
  }
}

test "no repair is better than the suggested one, whatever is declared" (
  alphabet: Alphabet,
  shape: Shape,
  word: Word,
) {
  children = model.names(word)
  body = "<r>{tags(children)}</r>"
  found = check(samples.parsed("<!ELEMENT r {shape.group()}>{alphabet.written()}", body))
  suggested = found
    .filter(problem => problem.at.column == 1)
    .flat_map(problem => problem.suggestions.map(each => each.message))
  expect shape.accepts(followed(children, suggested))

  work = alphabet.work()
  var score: Score = (0, 0, 0, 0)
  for message in suggested {
    score = model.sum(score, match message.words().list() {
      ["insert", tag, ..] => model.insertion(tag[1..2], work)
      else => model.removal
    })
  }

  expect score == shape.best_score(children, work)
}

// One line of a document, whose elements may all hold each other.
type Line = start(Letter) | end | empty(Letter) | from_entity(Letter)

type Lines = List<Line> where it.size <= 12

data Node { letter: Letter, line_number: Int, children: List<Text> = [] }

// The body of <r>, from line 3 on, and the elements in it.
fn written(lines: Lines) -> (Text, List<Node>) {
  var body = "", nodes = List<Node>(), open = List<Size>()
  for index, line in lines {
    body.add("\n")
    if line is :start(letter) | :empty(letter) | :from_entity(letter) {
      if open.last() is some(parent) { nodes[parent].children.push("{letter}") }
      nodes.push(Node { letter, line_number: index + 3 })
    }

    match line {
      :start(letter) => {
        open.push(nodes.size - 1)
        body.add("<{letter}>")
      }
      :end => if open.pop() is some(closed) { body.add("</{nodes[closed].letter}>") }
      :empty(letter) => body.add("<{letter}/>")
      :from_entity(letter) => body.add("&{letter};")
    }
  }

  for _, closed in reverse open { body.add("</{nodes[closed].letter}>") }
  (body, nodes)
}

test "in a nested document, just the elements that break their own patterns get repairs" (
  shapes: [Shape; 3],
  lines: Lines,
) {
  declarations = Letter.all.map(
    name => "<!ELEMENT {name} {shapes[Int(name)].group()}><!ENTITY {name} '<{name}/>'>"
  )
  (body, nodes) = written(lines)
  found = check(samples.parsed("<!ELEMENT r ANY>{declarations.join("")}", "<r>{body}</r>"))
  broken = nodes.filter(node => not shapes[Int(node.letter)].accepts(node.children))
  expect found.map(problem => Int(problem.at.line)) == broken.map(node => node.line_number)
  for index, node in broken {
    suggested = found[index].suggestions.map(suggestion => suggestion.message)
    expect shapes[Int(node.letter)].accepts(followed(node.children, suggested))
  }
}
