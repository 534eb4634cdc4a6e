import ./model { Alphabet }
import ./samples

fn fillings_in(declarations: Str) -> Fillings {
  by_element(samples.parsed(declarations, "<r/>").dtd)
}

fn written(element: Str, declarations: Str) -> Text {
  var ids = NewIds(Set())
  markup(element, fillings_in(declarations), edit ids)
}

// An <a> or a <b> is 1 of work, a <c> is 2, and <x> isn't declared.
fn filled(content: Str) -> Text {
  written("r", "<!ELEMENT r {content}><!ELEMENT a EMPTY><!ELEMENT b ANY><!ELEMENT c (a)>")
}

test filled {
  "EMPTY"                    => "<r/>"
  "(#PCDATA | a)*"           => "<r/>"
  "(a?, (b, c)*, x?)"        => "<r/>"
  "(a | b?)"                 => "<r/>"
  "(a+, (b, c)+)"            => "<r><a/><b/><c><a/></c></r>"
  "(x | r | c | b | a)"      => "<r><b/></r>"
  "(c | (b, a))"             => "<r><c><a/></c></r>"
  "((b, a) | c)"             => "<r><b/><a/></r>"
  "(b+ | a)"                 => "<r><b/></r>"
  "((c | ((b, x?) | a)), b)" => "<r><b/><b/></r>"
}

test "branches of over a million work are still told apart" {
  var declarations = "<!ELEMENT r ((e20, e20) | (e20, e0) | (e0, e20))><!ELEMENT e0 EMPTY>"
  for level in 1..=20 {
    declarations.add("<!ELEMENT e{level} (e{level - 1}, e{level - 1})>")
  }

  expect fillings_in(declarations)["r"].children == ["e20", "e0"]
}

test "a required ID is written, in the order of the start tags, and no other attribute is" {
  declarations = """
    <!ELEMENT r (a, b, a)><!ELEMENT a (b)><!ELEMENT b EMPTY>
    <!ATTLIST r id ID #IMPLIED to IDREF #REQUIRED kind CDATA 'plain'>
    <!ATTLIST a src CDATA #REQUIRED key ID #REQUIRED>
    <!ATTLIST b id ID #REQUIRED>
    """
  expect written("r", declarations)
    == `<r><a key="a-1"><b id="b-1"/></a><b id="b-2"/><a key="a-2"><b id="b-3"/></a></r>`
  expect written("r", "<!ELEMENT r EMPTY><!ATTLIST r a ID #REQUIRED b ID #REQUIRED>")
    == `<r a="r-1" b="r-2"/>`
}

test "an element can't be written if any name that it would have can't" {
  var declarations = """
    <!ELEMENT é EMPTY><!ELEMENT e0 (ж)><!ELEMENT ж EMPTY>
    <!ELEMENT id EMPTY><!ATTLIST id ж ID #REQUIRED>
    <!ELEMENT spared (ж?, (e0 | spared | é))><!ATTLIST spared ж CDATA #REQUIRED>
    """
  for level in 1..=70 {
    declarations.add("<!ELEMENT e{level} (e{level - 1}, e{level - 1})>")
  }

  fillings = fillings_in(declarations)
  in_latin1 = Set.of(List.filled_by(71, level => "e{level}") + ["ж", "id"])
  expect unwritable(fillings, :latin1) == in_latin1
  expect unwritable(fillings, :ascii) == in_latin1.union(Set.of(["é", "spared"]))
  expect unwritable(fillings, :utf8).is_empty()
}

test "each element is filled as the model says" (alphabet: Alphabet) {
  fillings = fillings_in(alphabet.written())
  expect fillings.size == alphabet.work().size
  for name, filling in fillings { expect filling.children == alphabet.filling(name) }
}
