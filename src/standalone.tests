import ./document { Source }
import ./validation

const declarations = "<!ELEMENT r (r?)><!ATTLIST r a NMTOKEN 'x'><!ENTITY e 'y'>"

fn messages_for(prolog: Str, body: Str, dtd: Str) -> List<Text> {
  parsed = document.read(Source.decode("f", prolog + body), Source.decode("d", dtd), 100)
  validation.problems(parsed).map(problem => problem.message)
}

test "only a standalone document is kept from relying on external declarations" {
  (body, purpose) = each(
    ("<r/>", "for the default of a"),
    ("<r a=' x'/>", "to ignore the spaces in a"),
    ("<r a='x'> </r>", "to ignore the spaces in <r>"),
    ("<r a='&e;'/>", "for &e;"),
  )
  standalone = "<?xml version='1.0' standalone='yes'?>"
  expect messages_for(standalone, body, declarations)
    == ["the document says that it's standalone, but needs an external declaration {purpose}"]
  expect messages_for("{standalone}<!DOCTYPE r [{declarations}]>", body, "").is_empty()
  expect messages_for(standalone.replace("yes", "no"), body, declarations).is_empty()
  expect messages_for(standalone, "<r a='x'/>", declarations).is_empty()
}

test "a standalone document can't use a parameter entity that's declared externally" {
  doctype = `<!DOCTYPE r [<!ELEMENT r ANY><!ENTITY % p "<!ENTITY &#37; q ''>">%p;%q;]>`
  expect messages_for("<?xml version='1.0' standalone='yes'?>{doctype}", "<r/>", "")
    == ["the document says that it's standalone, but needs an external declaration for %q;"]
}

// Puts declarations in a parameter entity, which makes them external.
fn external(name: Str, text: Str) -> Text {
  "<!ENTITY % {name} \"{text.replace("%", "&#37;")}\">%{name};"
}

test "a reference is reported just when it's in the document and its declaration isn't" {
  (reference, in_dtd, body) = each(
    ("&e;", "", "<r a=''>&e;</r>"),
    ("&e;", "", "<r a='&e;'/>"),
    ("&e;", "<!ATTLIST other a CDATA '&e;'>", "<r a=''/>"),
    ("%e;", "%e;", "<r a=''/>"),
  )
  is_declared_outside = each(false, true)
  is_used_outside = in_dtd != "" and each(false, true)
  entities = "<!ENTITY e ''><!ENTITY % e ''>"
  declared = if is_declared_outside { external("declared", entities) } else { "{entities}" }
  used = if is_used_outside { external("used", in_dtd) } else { "{in_dtd}" }
  doctype = "<!DOCTYPE r [<!ELEMENT r ANY><!ATTLIST r a CDATA #IMPLIED>{declared}{used}]>"

  found = messages_for("<?xml version='1.0' standalone='yes'?>{doctype}", body, "")
  expect found.size == if is_declared_outside and not is_used_outside { 1 } else { 0 }
  expect found.all(message => message.ends_with("external declaration for {reference}"))
  expect messages_for(doctype, body, "").is_empty()
}
