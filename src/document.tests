import ./expansion { Refused }

fn parsed(text: Str) -> Document { read(Source.decode("f", text), none, 100) }

// Writes the tree as `name[attribute=value](children)`, with a # after an element that has text.
fn Document.outline(self, index: Size) -> Text {
  element = @elements[index]
  var text = element.name + element.attributes.map(each => "[{each.name}={each.value}]").join("")
  if element.has_content {
    text.add("({element.children.map(child => @outline(child)).join(" ")})")
  }

  if element.first_text is none { text } else { text + "#" }
}

// The body is on line 2.
fn outline_of(body: Str) -> Text {
  entities = `<!ENTITY two "<b/> <b/>"><!ENTITY gap " "><!ENTITY open "<b>"><!ENTITY shut "</a>">`
  parsed("<!DOCTYPE a [{entities}]>\n{body}").outline(0) catch e { "{e}" }
}

test outline_of {
  `<a x="1" y = '&lt;2'><b/><c ></c ></a> <!-- end -->` => "a[x=1][y=<2](b c)"
  "<a>&two;<c>&two;</c></a>"                            => "a(b b c(b b))"
  "<a> &gap;<!-- c --><?p?></a>"                        => "a()"
  "<a>&#32;</a>"                                        => "a()#"
  "<a><![CDATA[<b>]]></a>"                              => "a()#"
  "<a>one <b/> two</a>"                                 => "a(b)#"
}

test "a document that isn't well-formed is refused" {
  expect outline_of("") == "f:2:1: expected the root element"
  expect outline_of("<a><b></a>") == "f:2:7: </a> doesn't close <b>, which is at f:2:4"
  expect outline_of("<a><b>") == "f:2:4: <b> is never closed"
  expect outline_of("<a>&open;</b></a>") == "f:2:4 (in &open;): <b> is never closed"
  expect outline_of("<a>&shut;")
    == "f:2:4 (in &shut;): <a> has to end in the entity that it begins in"
  expect outline_of("<a x='1' x='2'/>") == "f:2:10: the attribute x is given twice"
  expect outline_of("<a x='1'y='2'/>") == `f:2:9: expected ">"`
  expect outline_of("<a>x]]></a>") == `f:2:5: text can't have "]]>" in it; write ]]&gt;`
  expect outline_of("<a><!x></a>") == "f:2:4: expected a tag, a comment or a CDATA section"
  expect outline_of("<a/><a/>") == "f:2:5: only comments may follow the root element"
  expect outline_of("<a>{"&two;".repeat(12)}</a>")
    == "f:2:59: entities expand beyond the limit of 100 bytes: &two;"
}

test "wherever XML asks for a name, a token that isn't one is refused" {
  (declarations, content) = each(
    ("<!ELEMENT @ ANY>", ""),
    ("<!ELEMENT a (b, @)>", ""),
    ("<!ELEMENT a (#PCDATA | @)*>", ""),
    ("<!ATTLIST @>", ""),
    ("<!ATTLIST a @ CDATA ''>", ""),
    ("<!ATTLIST a b NOTATION (n | @) #IMPLIED>", ""),
    ("<!ENTITY @ ''>", ""),
    ("<!ENTITY % @ ''>", ""),
    ("<!ENTITY e '&@;'>", ""),
    ("<!ENTITY e SYSTEM 'e' NDATA @>", ""),
    ("<!NOTATION @ SYSTEM 'n'>", ""),
    ("", "<@/>"),
    ("", "<b @=''/>"),
    ("", "&@;"),
    ("", "<?@?>"),
  )
  text = "<!DOCTYPE a [{declarations}]><a>{content}</a>"
  for name in ["x1", "_.", "é-"] { expect parsed(text.replace("@", name)) succeeds }
  for token in ["1x", "._", "-é"] { expect parsed(text.replace("@", token)) fails Refusal { .. } }
}

test "a document's own declarations can't use parameter entities inside them" {
  expect parsed(`<!DOCTYPE a [<!ENTITY % m "ANY"><!ELEMENT a %m;>]><a/>`) fails Refusal { .. }
  expect parsed(`<!DOCTYPE a [<!ENTITY % d "<!ELEMENT a ANY>">%d;]><a/>`).dtd.elements.has("a")
}

test "a document can't have a conditional section, or use an unparsed entity as text" {
  expect parsed(`<!DOCTYPE a [<![IGNORE[]]>]><a/>`) fails Refusal {
    message: "a conditional section can only be in a DTD's own file",
    ..,
  }

  expect parsed(`<!DOCTYPE a [<!ENTITY p SYSTEM "p" NDATA n>]><a>&p;</a>`) fails Refusal {
    message: "&p; is an unparsed entity, not text",
    ..,
  }
}

test "a document's own entities win over those of a chosen DTD" {
  dtd = Source.decode("d", `<?xml encoding="UTF-8"?><!ENTITY e "theirs"><!ENTITY f "theirs">`)
  source = Source.decode("f", `<!DOCTYPE a SYSTEM "x" [<!ENTITY e "mine">]><a v="&e; &f;"/>`)
  expect read(source, dtd, 100).outline(0) == "a[v=mine theirs]"
}

type Number = Int where 0 <= it < 4
type Limit = Int where 0 <= it <= 60

// Expands entities that hold only references, by plain recursion. Returns why it can't, or none.
fn model_refusal(
  links: [(Number, Number)],
  chain: [Number],
  limit: Limit,
  edit used: Int,
) -> Refused? {
  entity = chain[chain.size - 1]
  names = chain.map(number => "&e{number};")
  inner = links.filter(link => link.0 == entity)
  used += "&e0;".size * inner.size
  if used > limit { return :too_large(names, limit) }
  for (_, next) in inner {
    if model_refusal(links, chain + [next], limit, edit used) is some(refused) { return refused }
  }

  none
}

test "an expansion is refused just where it passes the limit" (
  pairs: List<(Number, Number)>,
  limit: Limit,
) {
  links = pairs.filter(pair => pair.0 < pair.1)  // Recursion has a test of its own.
  texts =
    List.filled_by(4, n => links.filter(link => link.0 == n).map(link => "&e{link.1};").join(""))
  entities = List.filled_by(4, n => "<!ENTITY e{n} '{texts[n]}'>").join("")
  var used = 0
  expected = model_refusal(links, [0], limit, edit used)
  for body in ["<a>&e0;</a>", "<a b='&e0;'/>"] {
    source = Source.decode("f", "<!DOCTYPE a [{entities}]>{body}")
    if expected is some(refused) {
      expect read(source, none, limit) fails Refusal { message, .. }
        and message == refused.message()
    } else {
      expect read(source, none, limit) succeeds
    }
  }
}

test "each element knows its place in the document's own text, or that of its reference" {
  entities = `<!ENTITY in "<c/><d></d>"><!ENTITY out "x&in;"><!ENTITY v "é">`
  text = "<!DOCTYPE a [{entities}]><a>é&v;<b v='&v;/>' />&out;<e>&in;</e ></a> "
  found = parsed(text).elements[1..].map(element => {
    span = element.span
    if span.is_in_entity() {
      "{text[span.start..].cut(';').0}"
    } else {
      "{text[span.start..span.closing]}|{text[span.closing..span.end]}"
    }
  })

  expect found == ["<b v='&v;/>' |/>", "&out", "&out", "<e>&in;|</e >", "&in", "&in"]
}

test "a document can be read again from the files that it kept, with none on the disk" {
  source = Source.decode("f", `<!DOCTYPE a SYSTEM "d"><a>&e;</a>`)
  dtd = Source.decode("d", `<!ENTITY e SYSTEM "e">`)
  first = read(source, dtd, 100, Map.of_pairs([("e", Frozen.of("<b/>"))]))
  expect read(source, first.dtd_file, 100, first.file_texts).outline(0) == "a(b)"
}
