import ./model { Letter, Word }
import ./samples

const declarations = "<!ELEMENT r (a*)><!ELEMENT a EMPTY><!ATTLIST a id ID #IMPLIED to IDREF #IMPLIED all IDREFS #IMPLIED>"

fn report_for(body: Str) -> List<Text> { samples.report(declarations, "<r>{body}</r>") }

test "a reference may come before its identifier, and spaces around either are ignored" {
  expect report_for("<a to='x ' all=' y  x'/><a id=' x'/><a id='y'/>").is_empty()
}

test "each duplicate is reported with the place of the first" {
  expect report_for("\n<a id='x'/>\n<a id='X'/>\n<a id=' x '/>\n<a id='&#120;'/>") == [
    `f:5:4: the attribute id of <a> is "x", which is already the ID of <a> at f:3:4`,
    `f:6:4: the attribute id of <a> is "x", which is already the ID of <a> at f:3:4`,
  ]
}

test "each missing name in a list is reported once" {
  expect report_for("<a id='x' all='y x z y'/>") == [
    `f:2:14: the attribute all of <a> is "y", which no element has as its ID`,
    `f:2:14: the attribute all of <a> is "z", which no element has as its ID`,
  ]
}

test "a name is quoted whole up to 160 characters, and longer ones are each reported too" {
  long = "é".repeat(160)
  start = "f:2:7: the attribute all of <a> is \"{long}"
  end = "\", which no element has as its ID"
  expect report_for("<a all='{long} {long}x {long}y'/>")
    == [start + end, "{start}...{end}", "{start}...{end}"]
}

test "a default is a reference too, at each element that takes it" {
  expect samples.report(
    "<!ATTLIST a to IDREF 'home'>{declarations}",
    "<r><a/><a id='x' to='x'/><a/></r>",
  )
    == [
      `f:2:4: the attribute to of <a> is "home", which no element has as its ID`,
      `f:2:26: the attribute to of <a> is "home", which no element has as its ID`,
    ]
}

test "an ID can't have a default, but each element that takes one still has that ID" {
  report = samples.report(
    "<!ATTLIST a id ID 'x'>{declarations}",
    "<r><a id='x'/><a/><a id='y' to='x'/><a/></r>",
  )
  expect report == [
    "f:1:26: the ID attribute id has to be #IMPLIED or #REQUIRED",
    `f:2:15: the attribute id of <a> is "x", which is already the ID of <a> at f:2:7`,
    `f:2:37: the attribute id of <a> is "x", which is already the ID of <a> at f:2:7`,
  ]
}

test "identifiers are checked in misplaced elements, and when they aren't names" {
  report = report_for("<stray><a id='1'><a id='1' to='2'/></a></stray>")
  expect report.has(
    `f:2:24: the attribute id of <a> is "1", which is already the ID of <a> at f:2:14`
  )
  expect report.has(`f:2:31: the attribute to of <a> is "2", which no element has as its ID`)
}

test "a run of spaces inside an identifier counts as one" {
  report = report_for("\n<a id='x  y'/>\n<a id='x y' to='x   y'/>")
  expect report.filter(line => line.contains(" ID"))
    == [`f:4:4: the attribute id of <a> is "x y", which is already the ID of <a> at f:3:4`]
}

type Tag = identifier(Letter) | reference(Letter) | stray

test "just the lines with a duplicate or a missing identifier are reported" (tags: List<Tag>) {
  var body = "", expected = List<Text>()
  for index, tag in tags {
    (text, is_wrong) = match tag {
      :identifier(name) => ("<a id='{name}'/>", tags[..index].has(tag))
      :reference(name) => ("<a to='{name}'/>", not tags.has(:identifier(name)))
      :stray => ("<stray id='a'/>&unknown;", false)
    }

    body.add("\n{text}")
    if is_wrong { expected.push("f:{index + 3}:4:") }
  }

  reported = report_for(body).filter(line => line.contains(" ID"))
  expect reported.map(line => "{line.cut(' ').0}") == expected
}

// An element on a line of its own. Without `to`, it has that attribute's default, which is "a".
data Link { id: Letter?, to: Letter?, all: Word, is_misplaced: Bool }

// Uses an entity for one name, and a character reference for another.
table spelled(name: Letter) -> Str {
  :a => "a"
  :b => "&b;"
  :c => "&#99;"
}

fn Link.tag(self) -> Text {
  var tag = "<a"
  if @id is some(name) { tag.add(" id=' {spelled(name)}'") }
  if @to is some(name) { tag.add(" to='{spelled(name)} '") }
  if @all.size > 0 {
    tag.add(" all='{@all.map(name => "{spelled(name)}").join("\t ")}'")
  }

  if @is_misplaced { "<stray>{tag}/></stray>" } else { "{tag}/>" }
}

type Links = List<Link> where it.size <= 6

test "each wrong name is reported once, and no other, in lists and defaults too" (links: Links) {
  var expected = List<Text>()
  for index, link in links {
    if link.id is some(name) and links[..index].any(other => other.id == name) {
      expected.push("{index + 3} id \"{name}\", already")
    }

    for name in Letter.all.filter(name => not links.any(other => other.id == name)) {
      if (link.to else :a) == name { expected.push("{index + 3} to \"{name}\", element") }
      if link.all.has(name) { expected.push("{index + 3} all \"{name}\", element") }
    }
  }

  body = links.map(link => "\n{link.tag()}").join("")
  lines = samples.report("<!ENTITY b 'b'><!ATTLIST a to IDREF 'a'>{declarations}", "<r>{body}</r>")
  reported = lines.filter(line => line.contains(" ID")).map(line => {
    words = line.words().list()
    "{words[0].split(':').list()[1]} {words[3]} {words[7]} {words[10]}"
  })

  expect reported.sorted() == expected.sorted()
}

type Space = plain | run | tab | line_end | reference

table written(space: Space) -> Str {
  :plain     => " "
  :run       => "   "
  :tab       => "\t"
  :line_end  => " \r\n"
  :reference => "&#32;"
}

test "however a value is spaced, it's the same identifier" (word: Word, spaces: [Space; 4]) {
  values = spaces.map(space => model.names(word).join(written(space)) + written(space))
  lines = samples.report(
    "<!ATTLIST a to IDREF '{values[0]}'>{declarations}",
    "<r><a id='{values[1]}'/><a id='{values[2]}' to='{values[3]}'/></r>",
  )
  expect lines.count(line => line.contains("already the ID")) == 1
  expect not lines.any(line => line.contains("no element has"))
}
