import ./document { Source }
import ./samples

// The body is on line 2. Returns what it becomes, and then the notes.
fn rewritten(declarations: Str, body: Str) -> List<Text> {
  text = "<!DOCTYPE r [{declarations}{samples.letters}]>\n{body}"
  parsed = document.read(Source.decode("f", text), none, 1_000)
  found = rewrite(parsed, Original { bytes: text, encoding: :utf8, text })
  output = found.bytes.utf8_lossy()
  ["{output[text.size - body.size..]}"] + found.notes.map(note => "{note.at}: {note.message}")
}

test "edits are noted parent first, and IDs are numbered in the order of the output" {
  declarations = "<!ELEMENT r (s, a, a)><!ELEMENT s (a)><!ATTLIST a id ID #REQUIRED>"
  expect rewritten(declarations, "<r><s /><b id='a-1'/></r>") == [
    `<r><s ><a id="a-1"/></s><a id="a-2"/><a id="a-3"/></r>`,
    "f:2:9: insert <a> before child 2, <b>",
    "f:2:9: insert <a> before child 2, <b>",
    "f:2:9: remove child 2, <b>",
    "f:2:4: insert <a> at the end",
  ]
}

test "an ID isn't used again, even if its element is removed" {
  declarations = "<!ELEMENT r (a)><!ATTLIST a id ID #REQUIRED><!ATTLIST b id ID #IMPLIED>"
  expect rewritten(declarations, "<r><b id='a-1'/></r>")[0] == `<r><a id="a-2"/></r>`
}

test "repairs inside a removed child are dropped, even those that would be held back" {
  declarations = "<!ELEMENT r (a?)><!ELEMENT s (x)><!ELEMENT t (s, s)>"
  expect rewritten(declarations, "<r> <t><s/></t > </r>")
    == ["<r>  </r>", "f:2:5: remove child 1, <t>"]
}

fn with_entities(body: Str) -> Text {
  declarations = """
    <!ELEMENT r (a, b, c)><!ENTITY a '<a/>'><!ENTITY b '<!-- b --><b/>'><!ENTITY c '<c/>'>
    <!ENTITY bc '&b;&c;'><!ENTITY ac '&a;&c;'><!ENTITY none ''>
    """
  rewritten(declarations.replace("\n", ""), body).join(" ")
}

test with_entities {
  "<r>&none;&bc;</r>"        => "<r>&none;<a/>&bc;</r> f:2:10 (in &b;): insert <a> before child 1, <b>"
  "<r>&a;&c;</r>"            => "<r>&a;<b/>&c;</r> f:2:7 (in &c;): insert <b> before child 2, <c>"
  "<r>&ac;</r>"              => "<r>&ac;</r> f:2:1: <r> is left as it is: an edit is inside an entity"
  "<r>&bc;&a;</r>"           => "<r>&bc;&a;</r> f:2:1: <r> is left as it is: an edit is inside an entity"
  "<r>&a;&bc;<r>&b;</r></r>" => "<r>&a;&bc;</r> f:2:11: remove child 4, <r>"
}

test "a repair is held back for the first reason that applies, whichever edit has it" {
  declarations = "<!ATTLIST r to IDREFS 'p q'><!ATTLIST b id ID #IMPLIED><!ENTITY c '<c/>'>"
  joined = "]]<b/>>"
  referred = "{joined}<b id='q'/><b id='p'/>"
  (pattern, children, reason) = each(
    ("(a, x, y)", "{referred}<a/>&c;", "an edit is inside an entity"),
    ("(a, x, y)", "{referred}<a/>", "<x> can't be finished"),
    ("(a, c)", "{referred}<a/>", `the ID "q" is referred to`),
    ("(a, c)", "{joined}<a/>", "it can't be written"),
  )
  expect rewritten("<!ELEMENT r {pattern}>{declarations}", "<r>{children}</r>")
    == ["<r>{children}</r>", "f:2:1: <r> is left as it is: {reason}"]
}

// Each <b/> is to be removed, and an <a/> is to come before each <c/>.
fn can_join(content: Str) -> Bool {
  body = "<r>{content}</r>"
  rewritten("<!ELEMENT r (a, c)*><!ENTITY e ']]'>", body)[0] != body
}

test can_join {
  "]]<b/>>"            => false
  "x]]]<b/>]>x"        => false
  "]<b/>]<b/><b></b>>" => false
  "]<b/>>"             => true
  "]]<b/> >"           => true
  "]<b/>x]<b/>>"       => true
  "]]<b/>&gt;"         => true
  "&e;<b/>>"           => true
  "<![CDATA[]]><b/>>"  => true
  "]]<b/><c/>>"        => true
  "]]<b/><![CDATA[]]>" => true
}

// A <big> is 999,000 of work, nearly all of it in attributes that aren't written. A <w> is 998, and
// an <s> needs one of each.
fn with_much_work(root: Str, body: Str) -> List<Text> {
  required = List.filled_by(997, n => "n{n} CDATA #REQUIRED").join(" ")
  big = "<!ELEMENT big (a{", w".repeat(1001)})><!ELEMENT w EMPTY><!ATTLIST w {required}>"
  rewritten("<!ELEMENT r {root}><!ELEMENT s (big, w)>{big}", body)
}

test "the work of the insertions that are made has to be under a million" {
  expect with_much_work("(s, a)", "<r><s/></r>").size == 4
  expect with_much_work("(s, a, a)", "<r><s/></r>") fails TooMuchToInsert {}
  expect with_much_work("(s, big, x)", "<r><s/></r>").size == 4
  expect with_much_work("(s)", "<r><s/><s/></r>").size == 4
}
