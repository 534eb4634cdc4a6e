import ./model { Letter, Word }
import ./samples

const declarations = """
  <!ATTLIST r id ID #IMPLIED to IDREF #IMPLIED all IDREFS #IMPLIED other NMTOKEN #IMPLIED>
  <!ATTLIST s id ID #IMPLIED to IDREF 'a' all IDREFS #IMPLIED>
  <!ATTLIST t id ID 'b' to IDREF #IMPLIED all IDREFS #FIXED 'b c'>
  <!ENTITY link "<r to='a'/>">
  """

// Each element's needed ID, or a hyphen.
fn needed_in(body: Str) -> Text {
  needed = find(samples.parsed(declarations, body)).needed_ids
  needed.map(id => if id is some(name) { name.value } else { "-" }).join("")
}

test needed_in {
  "<r><r><r id='a'/></r><r to='a'/></r>"                  => "-aa-"
  "<r><r to='a'><r id='a'/></r></r>"                      => "--a"
  "<r><r id='a' to='a'/><r id='b'/><r other='b'/></r>"    => "----"
  "<r all='c b'><r id='a'><r id='b'/><r id='c'/></r></r>" => "-bbc"
  "<r><r id=' a '/>&link;</r>"                            => "-a-"
  "<r><s to='b'/><r id='a'><s/></r><s/></r>"              => "--a--"
  "<r><r id='a'><s/></r><s to='b'/></r>"                  => "----"
}

type Kind = r | s | t

// A start tag, and then how many open elements end, apart from the root.
data Tag { kind: Kind, id: Letter?, to: Letter?, all: Word, ends: Ends }

type Ends = Int where 0 <= it <= 3
type Tags = List<Tag> where it.size <= 8

fn Tag.identifier(self) -> Letter? {
  if @kind is :t { @id else :b } else { @id }
}

fn Tag.refers_to(self, name: Letter) -> Bool {
  @to == name
    or @all.has(name)
    or (@kind is :s and @to is none and name is :a)
    or (@kind is :t and @all.is_empty() and name is :b | :c)
}

fn Tag.written(self) -> Text {
  var text = "<{@kind}"
  if @id is some(name) { text.add(" id='{name}'") }
  if @to is some(name) { text.add(" to='{name}'") }
  if @all.size > 0 { text.add(" all='{model.names(@all).join(" ")}'") }
  text + ">"
}

test "the needed IDs and the names in use are those that a plain search finds" (tags: Tags) {
  var body = "", open = List<Size>(), ancestors = List<List<Size>>()
  for index, tag in tags {
    body.add(tag.written())
    open.push(index)
    ancestors.push(open)
    for _ in 0..if index == tags.size - 1 { open.size } else { tag.ends } {
      if open.pop() is some(ended) { body.add("</{tags[ended].kind}>") }
    }
  }

  found = find(samples.parsed(declarations, "<r>{body}</r>"))
  all = List<Size>.filled_by(tags.size, index => index)
  for index in all {
    outside = all.filter(other => not ancestors[other].has(index))
    expected = all
      .filter(other => ancestors[other].has(index))
      .filter_map(inner => tags[inner].identifier())
      .filter(id => outside.any(other => tags[other].refers_to(id)))
    expect found.needed_ids[index + 1] == expected.first().map(id => Frozen.of("{id}"))
  }

  in_use =
    Letter.all.filter(name => tags.any(tag => tag.identifier() == name or tag.refers_to(name)))
  expect found.names_in_use == Set.of(in_use.map(name => Frozen.of("{name}")))
}
