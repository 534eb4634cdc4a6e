import ./document { Source }
import ./encoding
import ./messages { Change }
import ./model { Alphabet, Letter, Shape }
import ./samples

fn Rewritten.notes(self) -> List<Note> {
  @decisions.flat_map(decision => match decision {
    :made(edits) => edits
    :held_back(note) => [note]
  })
}

// The body is on line 2. Returns what it becomes, and then the notes.
fn rewritten(declarations: Str, body: Str, keep_removed: Bool = false) -> List<Text> {
  text = "<!DOCTYPE r [{declarations}{samples.letters}]>\n{body}"
  source = Source.decode("f", text)
  parsed = document.read(source, none, 1_000)
  found =
    rewrite(parsed, Original { bytes: text, encoding: :utf8, text: source.text }, keep_removed)
  output = found.bytes.utf8_lossy()
  ["{output[text.size - body.size..]}"] + found.notes().map(note => "{note.at}: {note.message}")
}

test "edits are noted parent first, and IDs are numbered in the order of the output" {
  declarations = "<!ELEMENT r (s, a, a)><!ELEMENT s (a)><!ATTLIST a id ID #REQUIRED>"
  expect rewritten(declarations, "<r><s /><b id='a-1'/></r>") == [
    `<r><s ><a id="a-1"/></s><a id="a-2"/><a id="a-3"/></r>`,
    "f:2:9: insert <a> before child 2, <b>",
    "f:2:9: insert <a> before child 2, <b>",
    "f:2:9: remove child 2, <b>",
    "f:2:4: insert <a> at the end",
  ]
}

test "an ID isn't used again, even if its element is removed" {
  declarations = "<!ELEMENT r (a)><!ATTLIST a id ID #REQUIRED><!ATTLIST b id ID #IMPLIED>"
  expect rewritten(declarations, "<r><b id='a-1'/></r>")[0] == `<r><a id="a-2"/></r>`
}

test "repairs inside a removed child are dropped, even those that would be held back" {
  declarations = "<!ELEMENT r (a?)><!ELEMENT s (x)><!ELEMENT t (s, s)>"
  expect rewritten(declarations, "<r> <t><s/></t > </r>")
    == ["<r>  </r>", "f:2:5: remove child 1, <t>"]
}

fn with_entities(body: Str) -> Text {
  declarations = """
    <!ELEMENT r (a, b, c)><!ENTITY a '<a/>'><!ENTITY b '<!-- b --><b/>'><!ENTITY c '<c/>'>
    <!ENTITY bc '&b;&c;'><!ENTITY ac '&a;&c;'><!ENTITY none ''>
    """
  rewritten(declarations.replace("\n", ""), body).join(" ")
}

test with_entities {
  "<r>&none;&bc;</r>"        => "<r>&none;<a/>&bc;</r> f:2:10 (in &b;): insert <a> before child 1, <b>"
  "<r>&a;&c;</r>"            => "<r>&a;<b/>&c;</r> f:2:7 (in &c;): insert <b> before child 2, <c>"
  "<r>&ac;</r>"              => "<r>&ac;</r> f:2:1: <r> is left as it is: an edit is inside an entity"
  "<r>&bc;&a;</r>"           => "<r>&bc;&a;</r> f:2:1: <r> is left as it is: an edit is inside an entity"
  "<r>&a;&bc;<r>&b;</r></r>" => "<r>&a;&bc;</r> f:2:11: remove child 4, <r>"
}

test "a repair is held back for the first reason that applies, whichever edit has it" {
  declarations = "<!ATTLIST r to IDREFS 'p q'><!ATTLIST b id ID #IMPLIED><!ENTITY c '<c/>'>"
  joined = "]]<b/>>"
  referred = "{joined}<b id='q'/><b id='p'/>"
  (pattern, children, reason) = each(
    ("(a, x, y)", "{referred}<a/>&c;&u;", "the entity &u; isn't declared"),
    ("(a, x, y)", "{referred}<a/>&c;", "an edit is inside an entity"),
    ("(a, x, y)", "{referred}<a/>", "<x> can't be finished"),
    ("(a, c)", "{referred}<a/>", `the ID "q" is referred to`),
    ("(a, c)", "{joined}<a/>", "it can't be written"),
  )
  expect rewritten("<!ELEMENT r {pattern}>{declarations}", "<r>{children}</r>")
    == ["<r>{children}</r>", "f:2:1: <r> is left as it is: {reason}"]
}

// Each <b/> is to be removed, and an <a/> is to come before each <c/>.
fn can_join(content: Str) -> Bool {
  body = "<r>{content}</r>"
  rewritten("<!ELEMENT r (a, c)*><!ENTITY e ']]'>", body)[0] != body
}

test can_join {
  "]]<b/>>"            => false
  "x]]]<b/>]>x"        => false
  "]<b/>]<b/><b></b>>" => false
  "]<b/>>"             => true
  "]]<b/> >"           => true
  "]<b/>x]<b/>>"       => true
  "]]<b/>&gt;"         => true
  "&e;<b/>>"           => true
  "<![CDATA[]]><b/>>"  => true
  "]]<b/><c/>>"        => true
  "]]<b/><![CDATA[]]>" => true
}

test "a comment keeps the text on either side of it apart" {
  expect rewritten("<!ELEMENT r (#PCDATA)>", "<r>]]<b/>></r>", keep_removed: true)
    == ["<r>]]<!--<b/>-->></r>", "f:2:6: remove child 1, <b> (kept as a comment)"]
}

test "a child that no comment can hold has its parent's whole repair held back" {
  declarations = "<!ELEMENT r (a)><!ENTITY e--e ''>"
  child = each(
    "<x>a--b</x>",
    "<x><!-- c --></x>",
    "<x y='--'/>",
    "<x--/>",
    "<x><y><![CDATA[--]]></y></x>",
    "<x><?p --?></x>",
    "<x>&e--e;</x>",
    "<x><![CDATA[--><a/><!--]]></x>",  // In a comment, this would still be well-formed.
  )
  body = "<r><b/>{child}</r>"
  expect rewritten(declarations, body, keep_removed: true)
    == [body, "f:2:1: <r> is left as it is: it can't be written"]
  expect rewritten(declarations, body)[0] == "<r><a/></r>"
}

test "only two hyphens together in the child's own text keep it out of a comment" {
  child = each("<x-/>", "<x>- -\r\n-</x>", "<x>&e;</x>", "<x>-&#45;</x>")
  found =
    rewritten("<!ELEMENT r (#PCDATA)><!ENTITY e '--'>", "<r>--{child}--</r>", keep_removed: true)
  expect found[0] == "<r>--<!--{child}-->--</r>"
}

test "repairs go ahead inside a child that no comment can hold" {
  declarations = "<!ELEMENT r (a?)><!ELEMENT s (#PCDATA)>"
  expect rewritten(declarations, "<r><s>--<b/></s></r>", keep_removed: true) == [
    "<r><s>--<!--<b/>--></s></r>",
    "f:2:1: <r> is left as it is: it can't be written",
    "f:2:9: remove child 1, <b> (kept as a comment)",
  ]
}

// A <big> is 999,000 of work, nearly all of it in attributes that aren't written. A <w> is 998, and
// an <s> needs one of each.
fn with_much_work(root: Str, body: Str) -> List<Text> {
  required = List.filled_by(997, n => "n{n} CDATA #REQUIRED").join(" ")
  big = "<!ELEMENT big (a{", w".repeat(1001)})><!ELEMENT w EMPTY><!ATTLIST w {required}>"
  rewritten("<!ELEMENT r {root}><!ELEMENT s (big, w)>{big}", body)
}

test "the work of the insertions that are made has to be under a million" {
  expect with_much_work("(s, a)", "<r><s/></r>").size == 4
  expect with_much_work("(s, a, a)", "<r><s/></r>") fails TooMuchToInsert {}
  expect with_much_work("(s, big, x)", "<r><s/></r>").size == 4
  expect with_much_work("(s)", "<r><s/><s/></r>").size == 4
}

// A child is written out, or else was meant to come from an entity whose name is misspelled.
type Given = written_out | by_misspelling | through_another_entity

type GivenChildren = List<(Letter, Given)> where it.size <= 4

test "children that would fit but for misspelled entities are never edited" (
  shape: Shape,
  children: GivenChildren,
) {
  meant = model.names(children.map(child => child.0))
  content = children.map(((letter, given)) => match given {
    :written_out => "<{letter}/>"
    :by_misspelling => "&{letter};"
    :through_another_entity => "&outer;"
  })

  // The second branch makes sure that what was meant fits the element's pattern.
  (pattern, fits) = each(
    (shape.group(), shape.accepts(meant)),
    ("({shape.group()} | ({(meant + ["r?"]).join(", ")}))", true),
    ("(#PCDATA | a | b)*", not meant.has("c")),
    ("ANY", true),
  )
  body = "<r>{content.join("")}</r>"
  declarations = "<!ELEMENT r {pattern}><!ENTITY outer '&inner;'>"
  if fits {
    expect rewritten(declarations, body, keep_removed: each(false, true))[0] == body
  }
}

// A plain model of the whole job, from the rules in README.md. It takes `check`'s edits as given.

type Filler = none_at_all | bracket | brackets | angle | hyphen | hyphens | unknown | misspelled

table filler_text(filler: Filler) -> Str {
  :none_at_all => ""
  :bracket     => "]"
  :brackets    => "\r\n]]"
  :angle       => ">"
  :hyphen      => "-"
  :hyphens     => "--"
  :unknown     => "&u;"
  :misspelled  => "&m;"
}

type Form = empty_tag | two_tags | entity
type Id = Int where 1 <= it <= 2
type Nodes = List<Node> where it.size <= 3

// An element and the text after it. As an entity, it has no children or attributes, and comes
// twice.
data Node { letter: Letter, form: Form, id: Id?, to: Id?, children: Nodes, after: Filler }

data Drawn {
  name: Text,
  id: Text?,
  to: Text?,
  node: Node,
  children: List<Size>,
  inside: List<Size>,
}

// Lists the elements in the order of their start tags, and returns the positions of the outermost.
fn flatten(node: Node, edit all: List<Drawn>) -> List<Size> {
  index = all.size
  plain = Drawn { name: "{node.letter}", id: none, to: none, node, children: [], inside: [] }
  if node.form is :entity {
    all.extend([plain, plain])
    return [index, index + 1]
  }

  all.push(Drawn { ..plain, id: node.id.map(n => "a-{n}"), to: node.to.map(n => "a-{n}") })
  for child in node.children {
    positions = flatten(child, edit all)
    all[index].children.extend(positions)
  }

  all[index].inside = List.filled_by(all.size - index, at => index + at)
  [index]
}

type Model {
  alphabet: Alphabet,
  all: List<Drawn>,
  changes: Map<Size, List<Change>>,
  keep_removed: Bool,
  held: List<Text> = [],
  made: Size = 0,
  kept: Size = 0,
  ids: List<Text> = [],
}

fn Model.is_from_entity(self, index: Size) -> Bool { @all[index].node.form is :entity }

// Whether it's the second element that its reference gives.
fn Model.is_second(self, children: [Size], position: Size) -> Bool {
  position < children.size
    and @is_from_entity(children[position])
    and children[..position].count(child => @is_from_entity(child)) % 2 == 1
}

fn Model.original(self, index: Size) -> Text {
  var unchanged = Model { ..self, changes: Map() }
  unchanged.written(index)
}

// What's left in a removed child's place.
fn Model.removed(edit self, child: Size) -> Text {
  if not @keep_removed { return "" }
  @kept += 1
  "<!--{@original(child)}-->"
}

fn Model.reason(self, index: Size, changes: [Change]) -> Text? {
  children = @all[index].children
  fillers = children.map(child => @all[child].node.after)
  if @alphabet.declarations[Int(@all[index].node.letter)] is :elements(_)
      and fillers.first_where(filler => filler is :unknown | :misspelled) is some(first) {
    return "the entity {filler_text(first)} isn't declared"
  }

  removed = changes.filter_map(change => if change is :remove(at) { children[at] } else { none })
  inserted = changes.filter_map(change => if change is :insert(name, _) { "{name}" } else { none })
  if @is_from_entity(index)
      or removed.any(child => @is_from_entity(child))
      or changes.any(change => change is :insert(_, at) and @is_second(children, at)) {
    return "an edit is inside an entity"
  }

  if inserted.first_where(name => not @alphabet.work().has(name)) is some(name) {
    return "<{name}> can't be finished"
  }

  for child in removed {
    for id in @all[child].inside.filter_map(inner => @all[inner].id) {
      for other, element in @all {
        if element.to == id and not @all[child].inside.has(other) {
          return "the ID \"{id}\" is referred to"
        }
      }
    }
  }

  if @keep_removed and removed.any(child => @original(child).contains("--")) {
    return "it can't be written"
  }

  var text = ""
  for position, child in children {
    if changes.any(change => change is :insert(_, at) and at == position) { text.add("<>") }
    if @keep_removed or not removed.has(child) { text.add("<>") }
    text.add(filler_text(@all[child].node.after))
  }

  if text.contains("]]>") { "it can't be written" } else { none }
}

fn Model.inserted(edit self, name: Str) -> Text {
  var tag = "<{name}"
  if @alphabet.required[Int(Letter.from_name(name) else panic("it's a letter"))] > 0 {
    var number = 1
    while @ids.has("{name}-{number}")
        or @all.any(each => each.id == "{name}-{number}" or each.to == "{name}-{number}") {
      number += 1
    }

    @ids.push("{name}-{number}")
    tag.add(" n0=\"{name}-{number}\"")
  }

  var content = ""
  for child in @alphabet.filling(name) { content.add(@inserted(child)) }
  if content == "" { "{tag}/>" } else { "{tag}>{content}</{name}>" }
}

fn Model.written(edit self, index: Size) -> Text {
  element = @all[index]
  var changes: List<Change> = copy @changes.get(index) else []
  if changes.size > 0 and @reason(index, changes) is some(reason) {
    @held.push("<{element.name}> is left as it is: {reason}")
    changes.clear()
  }

  @made += changes.size
  if element.node.form is :entity { return "&{element.name};" }
  var content = ""
  for position in 0..=element.children.size {
    for change in changes {
      if change is :insert(name, at) and at == position { content.add(@inserted(name)) }
    }

    child = element.children.get(position) else break
    text = if changes.has(:remove(position)) { @removed(child) } else { @written(child) }
    if not @is_second(element.children, position) { content.add(text) }
    if not @is_from_entity(child) or @is_second(element.children, position) {
      content.add(filler_text(@all[child].node.after))
    }
  }

  var tag = "<{element.name} "
  if element.id is some(id) { tag.add("n0='{id}' ") }
  if element.to is some(id) { tag.add("to='{id}'") }
  if element.node.form is :empty_tag and element.children.is_empty() and content == "" {
    "{tag}/>"
  } else {
    "{tag}>{content}</{element.name}>"
  }
}

test "the output and the report are the model's" (
  alphabet: Alphabet,
  letter: Letter,
  children: Nodes,
) {
  var all = List<Drawn>()
  _ = flatten(
    Node { letter, form: :empty_tag, id: none, to: none, children, after: :angle },
    edit all,
  )
  var start = "<!DOCTYPE r [{alphabet.written().replace("n0 CDATA", "n0 ID")}"
  for name in Letter.all {
    start.add(
      "<!ATTLIST {name} n0 ID #IMPLIED to IDREF #IMPLIED><!ENTITY {name} '<{name}/><{name}/>'>"
    )
  }

  keep_removed = each(false, true)
  var expected = Model { alphabet, all, changes: Map(), keep_removed }
  text = "{start}]>{expected.written(0)}"
  parsed = document.read(Source.decode("f", text), none, 100_000)
  for problem in contents.check(parsed) {
    index = parsed.elements.find_where(element => element.at == problem.at) else continue
    expected.changes.get_or_insert(index, []).extend(problem.suggestions.map(each => each.change))
  }

  original = Original { bytes: text, encoding: :utf8, text: encoding.decode("f", text) }
  found = rewrite(parsed, original, keep_removed)
  expect found.bytes.utf8_lossy() == "{start}]>{expected.written(0)}"
  expect found.notes().map(note => note.message).filter(line => line.starts_with("<"))
    == expected.held
  expect found.held_back_count() == expected.held.size and found.edit_count() == expected.made
  expect found.notes().count(note => note.message.ends_with(" (kept as a comment)"))
    == expected.kept

  // It's well-formed, and only what was held back still doesn't fit.
  again = document.read(Source.decode("f", found.bytes), none, 100_000)
  expect contents.check(again).count(problem => problem.suggestions.size > 0)
    == found.held_back_count()
}
