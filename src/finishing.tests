import ./model { Alphabet }
import ./samples

fn work_in(declarations: Str) -> WorkByElement {
  work_by_element(samples.parsed(declarations, "<r/>").dtd)
}

// The work of <r>, where an <a> is 1, a <b> is 3 and <x> isn't declared.
fn work_of(content: Str) -> Work? {
  work_in("<!ELEMENT r {content}><!ELEMENT a EMPTY><!ELEMENT b (a, a)>").get("r")
}

test work_of {
  "EMPTY"              => 1
  "ANY"                => 1
  "(#PCDATA | x)*"     => 1
  "(x?, r*)"           => 1
  "(a, b+)"            => 5
  "(r | x | b)+"       => 4
  "(b | (a, a))"       => 3
  "((a, a, a, a) | b)" => 4
  "(x)"                => none
  "(a, r)"             => none
}

test "only a required attribute is work, and an attribute's first rule wins" {
  first = "<!ATTLIST r a CDATA #REQUIRED b CDATA #IMPLIED c CDATA 'c' d CDATA #FIXED 'd'>"
  second = "<!ATTLIST r a CDATA #REQUIRED b CDATA #REQUIRED e ID #REQUIRED>"
  expect work_in("<!ELEMENT r EMPTY>{first}{second}").get("r") == 3
  expect work_in(first).is_empty()
}

test "work over a million counts as a million, and the element can still be finished" {
  var declarations = "<!ELEMENT e0 EMPTY><!ELEMENT endless (e70, endless)>"
  for level in 1..=70 {
    declarations.add("<!ELEMENT e{level} (e{level - 1}, e{level - 1})>")
  }

  work = work_in(declarations)
  expect work["e18"] == 524_287 and work["e19"] == 1_000_000 and work["e70"] == 1_000_000
  expect not work.has("endless")
}

test "each element's work is the model's" (alphabet: Alphabet) {
  found = work_in(alphabet.written())
  expected = alphabet.work()
  expect found.size == expected.size and found.all((name, work) => expected.get(name) == Int(work))
}
