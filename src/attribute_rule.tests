import ./samples

// The messages for an ATTLIST, without their places.
fn complaints(rules: Str) -> Text {
  declarations = "<!ELEMENT r ANY><!ELEMENT e EMPTY><!NOTATION n SYSTEM 'n'><!ATTLIST {rules}>"
  found = samples.parsed(declarations, "<r/>") catch e { return "refused: {e.message}" }
  found.problems.map(problem => problem.message).join("; ")
}

test complaints {
  "r"                                       => ""
  "r a CDATA '' b IDREFS ' x  y ' c ( 1 | 2 ) #FIXED '2' d NOTATION (n) #IMPLIED " => ""
  "r a ID #IMPLIED a ID #REQUIRED"          => ""
  "r a ID #IMPLIED b ID #IMPLIED"           => "<r> can have only one ID attribute, and b is another"
  "r a ID 'x'"                              => "the ID attribute a has to be #IMPLIED or #REQUIRED"
  "r a (x|y) 'z'"                           => `the default for a is "z", but should be one of (x | y)`
  "r a NMTOKENS ''"                         => `the default for a is "", but should be one or more name tokens`
  "r a (x|x) #IMPLIED"                      => "x is listed twice"
  "r a NOTATION (m) #IMPLIED"               => "the notation m isn't declared"
  "e a NOTATION (n) #IMPLIED"               => "<e> is declared EMPTY, so it can't have a NOTATION attribute"
  "r a NUMBER #IMPLIED"                     => "refused: NUMBER isn't a type of attribute"
  "r a ID #IMPLIED a NOTATION (1) #IMPLIED" => "refused: expected a name"
  "r a CDATA"                               => "refused: expected a space"
}
