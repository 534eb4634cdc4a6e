// Reads a DTD's own file. Lists its elements, its general entities and its problems, or the
// refusal.
fn summary(text: Str) -> Text {
  var input = Input("document", Frozen.of(""), 200), dtd = Dtd()
  input.enter_dtd("f", Frozen.of("{text}"))
  {
    dtd.read_declarations(edit input)
    dtd.finish(edit input)
  } catch e {
    return "{e}"
  }

  var parts = dtd.elements.map((name, model) => "{name} {model.text}")
  for reference, entity in dtd.entities.by_reference {
    if reference.starts_with("&") and entity.value is :internal(value) {
      parts.push("{reference}={value.value}")
    }
  }

  (parts + input.problems.map(problem => "{problem.at}: {problem.message}")).join("; ")
}

test "declarations are read through parameter entities" {
  expect summary(`<!ELEMENT a (b)><!-- c --><?p?><!ELEMENT b ANY >`) == "a (b); b ANY"
  expect summary(`<!ENTITY % n "a"><!ENTITY % m "(%n;)+"><!ELEMENT %n; %m;>`) == "a (a)+"
  expect summary(`<!ENTITY % d "<!ELEMENT a EMPTY>"> %d;`) == "a EMPTY"
  expect summary(`<!ENTITY % q '"'><!ENTITY e "%q;&#38;#60;&f;'">`) == `&e;="&#60;&f;'`
}

test "conditional sections nest" {
  expect summary(`<![INCLUDE[ <![ IGNORE [ <![x[ ]]> junk ]]> <!ELEMENT a ANY> ]]>`) == "a ANY"
  expect summary(`<!ENTITY % draft "IGNORE"><![%draft;[<!ELEMENT a ANY>]]>`) == ""
  expect summary(`<![INCLUDE[ `) == "f:1:13: a conditional section is never closed"
  expect summary(`]]>`) == "f:1:1: expected a declaration"
}

test "mistakes in declarations are reported" {
  expect summary(`<!ELEMENT a ANY><!ELEMENT a EMPTY>`) == "a ANY; f:1:27: <a> is declared twice"
  expect summary(`<!ELEMENT a (#PCDATA|b|b)*>`) == "a (#PCDATA | b)*; f:1:24: <b> is listed twice"
  expect summary(`<!ENTITY p SYSTEM "p.png" NDATA png><!NOTATION png PUBLIC "PNG">`) == ""
  expect summary(`<!ENTITY p PUBLIC "P" "p.gif" NDATA gif>`)
    == "f:1:10: the notation gif of &p; isn't declared"
  expect summary(`<!NOTATION n SYSTEM "a"><!NOTATION n SYSTEM "b">`)
    == "f:1:36: the notation n is declared twice"
  expect summary(`<!ELEMENT a %m;>`) == "f:1:13: the entity %m; isn't declared before it's used"
  expect summary(`<!ENTITY % m "ANY>"><!ELEMENT a %m;`)
    == "f:1:33 (in %m;): a declaration has to end in the entity that it begins in"
}

test "a declaration that isn't well-formed is refused" {
  expect summary(`<!ENTITY e "open>`) == "f:1:12: this value is never closed"
  expect summary(`<!ENTITY e FILE "e">`) == "f:1:12: expected SYSTEM or PUBLIC"
  expect summary(`<!ENTITY e SYSTEM e>`) == "f:1:19: expected a quoted value"
  expect summary(`<!ENTITY e PUBLIC "E">`) == "f:1:22: expected a quoted file name"
  expect summary(`<!ENTITY e PUBLIC "<E>" "e">`)
    == "f:1:19: this has a character that a PUBLIC name can't have"
  expect summary(`<!ATTLIST a b (x|) "x">`) == "f:1:18: expected a name token"
  expect summary(`<![DRAFT[ ]]>`) == "f:1:4: expected INCLUDE or IGNORE"
}

test "recursive and huge entities are refused with their chain" {
  expect summary(`<!ENTITY a "&b;"><!ENTITY b "&a;">`)
    == "f:1:10: an entity refers to itself: &a; -> &b; -> &a;"
  expect summary(`<!ENTITY % a "x%a;">`) == "f:1:16: an entity refers to itself: %a; -> %a;"
  expect summary(`<!ENTITY % a "&#37;b;"><!ENTITY % b "&#37;a;">%a;`)
    == "f:1:47: an entity refers to itself: %a; -> %b; -> %a;"
  expect summary(
    `<!ENTITY % a "12345678901"><!ENTITY % b "%a;%a;%a;%a;%a;"><!ENTITY c "%b;%b;%b;">`
  ) == "f:1:77: entities expand beyond the limit of 200 bytes: %b;"
}

test "an entity that's used in its own declaration is refused with those in between" {
  expect summary(`<!ENTITY % c "&#37;a;"><!ENTITY % b "&#37;c;"><!ENTITY % a "%b;">`)
    == "f:1:61 (in %c;): an entity refers to itself: %a; -> %b; -> %c; -> %a;"
  expect summary(`<!ENTITY % outer "<!ENTITY &#37; a '&#37;a;'>">%outer;`)
    == "f:1:48 (in %outer;): an entity refers to itself: %a; -> %a;"
}

test "a group has to end in the entity that it begins in" {
  halves = `<!ENTITY % open "("><!ENTITY % shut ")">`
  item = each("b", "#PCDATA")
  expect summary("{halves}<!ELEMENT a %open;{item}\n%shut;>")
    == "a ({item}); f:2:1 (in %shut;): a group has to end in the entity that it begins in"
}
