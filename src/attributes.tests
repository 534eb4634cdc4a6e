import ./samples

fn report_for(rules: Str, attributes: Str) -> Text {
  picture = "<!NOTATION png SYSTEM 'png'><!ENTITY logo SYSTEM 'l.png' NDATA png><!ENTITY word 'x'>"
  samples.report("<!ELEMENT r ANY>{picture}<!ATTLIST r {rules}>", "<r {attributes}/>").join("\n")
}

test "attributes have to be declared, and required ones given" {
  expect report_for("a CDATA #REQUIRED b CDATA #IMPLIED", "a=''") == ""
  expect report_for("a CDATA #REQUIRED", "b=''")
    == "f:2:1: <r> needs the attribute a\nf:2:4: the attribute b isn't declared for <r>"
}

test "values are compared after their spaces are normalized, unless they're CDATA" {
  expect report_for("a NMTOKENS #FIXED '1 x' b (x|y) #IMPLIED", "a=' 1\n  x' b=' &word; '") == ""
  expect report_for("a CDATA #FIXED 'x'", "a=' x'")
    == `f:2:4: the attribute a of <r> is " x", but is fixed as "x"`
}

test "a value has to have its type's form" {
  expect report_for("a (x|y) 'x'", "a='z'")
    == `f:2:4: the attribute a of <r> is "z", but should be one of (x | y)`
  expect report_for("a ID #IMPLIED", "a='1st'")
    == `f:2:4: the attribute a of <r> is "1st", but should be a name`
  expect report_for("a NMTOKEN #IMPLIED", "a='x y'")
    == `f:2:4: the attribute a of <r> is "x y", but should be a name token`
}

test "an ENTITY attribute names an unparsed entity, even by default" {
  expect report_for("a ENTITIES #IMPLIED", "a='logo word'")
    == `f:2:4: the attribute a of <r> is "word", which isn't declared as an unparsed entity`
  expect report_for("a ENTITY 'gone'", "")
    == `f:2:1: the attribute a of <r> is "gone", which isn't declared as an unparsed entity`
}
