import ./model { Letter }
import ./samples

const declarations = "<!ELEMENT r (a*)><!ELEMENT a EMPTY><!ATTLIST a id ID #IMPLIED to IDREF #IMPLIED all IDREFS #IMPLIED>"

fn report_for(body: Str) -> List<Text> { samples.report(declarations, "<r>{body}</r>") }

test "a reference may come before its identifier, and spaces around either are ignored" {
  expect report_for("<a to='x ' all=' y  x'/><a id=' x'/><a id='y'/>").is_empty()
}

test "each duplicate is reported with the place of the first" {
  expect report_for("\n<a id='x'/>\n<a id='X'/>\n<a id=' x '/>\n<a id='&#120;'/>") == [
    `f:5:4: the attribute id of <a> is "x", which is already the ID of <a> at f:3:4`,
    `f:6:4: the attribute id of <a> is "x", which is already the ID of <a> at f:3:4`,
  ]
}

test "each missing name in a list is reported once" {
  expect report_for("<a id='x' all='y x z y'/>") == [
    `f:2:14: the attribute all of <a> is "y", which no element has as its ID`,
    `f:2:14: the attribute all of <a> is "z", which no element has as its ID`,
  ]
}

test "a name is quoted whole up to 160 characters, and longer ones are each reported too" {
  long = "é".repeat(160)
  start = "f:2:7: the attribute all of <a> is \"{long}"
  end = "\", which no element has as its ID"
  expect report_for("<a all='{long} {long}x {long}y'/>")
    == [start + end, "{start}...{end}", "{start}...{end}"]
}

test "a default is a reference too, at each element that takes it" {
  expect samples.report(
    "<!ATTLIST a to IDREF 'home'>{declarations}",
    "<r><a/><a id='x' to='x'/><a/></r>",
  )
    == [
      `f:2:4: the attribute to of <a> is "home", which no element has as its ID`,
      `f:2:26: the attribute to of <a> is "home", which no element has as its ID`,
    ]
}

test "identifiers are checked in misplaced elements, and when they aren't names" {
  report = report_for("<stray><a id='1'><a id='1' to='2'/></a></stray>")
  expect report.has(
    `f:2:24: the attribute id of <a> is "1", which is already the ID of <a> at f:2:14`
  )
  expect report.has(`f:2:31: the attribute to of <a> is "2", which no element has as its ID`)
}

type Tag = identifier(Letter) | reference(Letter) | stray

test "just the lines with a duplicate or a missing identifier are reported" (tags: List<Tag>) {
  var body = "", expected = List<Text>()
  for index, tag in tags {
    (text, is_wrong) = match tag {
      :identifier(name) => ("<a id='{name}'/>", tags[..index].has(tag))
      :reference(name) => ("<a to='{name}'/>", not tags.has(:identifier(name)))
      :stray => ("<stray id='a'/>&unknown;", false)
    }

    body.add("\n{text}")
    if is_wrong { expected.push("f:{index + 3}:4:") }
  }

  reported = report_for(body).filter(line => line.contains(" ID"))
  expect reported.map(line => "{line.cut(' ').0}") == expected
}
