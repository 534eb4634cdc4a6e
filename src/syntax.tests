// Returns what's left after the declaration and any comments and instructions, or the refusal.
fn after_prolog(text: Str) -> Text {
  var input = Input("f", Frozen.of("{text}"), 0)
  {
    skip_xml_declaration(edit input, :document)
    while skip_aside(edit input) {}
  } catch e {
    return "{e}"
  }

  input.rest()
}

test after_prolog {
  `<?xml version="1.0" encoding='UTF-8' standalone = "no" ?><!-- - --><?p?><?q ?a?>x` => "x"
  `<?xml-stylesheet href="a"?>x`             => "x"
  `<?xml encoding="UTF-8"?>`                 => "f:1:1: the version is missing"
  `<?xml version="2.0"?>`                    => "f:1:1: the version should be 1.0"
  `<?xml version="1.0"encoding="UTF-8"?>`    => `f:1:20: expected "?>"`
  `<?xml version="1.0" standalone="maybe"?>` => `f:1:1: standalone should be "yes" or "no"`
  `<!----><?xml version="1.0"?>`             => `f:1:8: "<?xml" may only be at the very start of a file`
  `<!-- a -- b -->`                          => `f:1:10: a comment can't have "--" inside it`
  `<?p"a"?>`                                 => "f:1:4: expected a space"
  `<?p never`                                => "f:1:5: this is never closed by ?>"
}

fn referenced(text: Str) -> Text {
  var input = Input("f", Frozen.of("{text}"), 0)
  (if character_reference(edit input) is some(c) {
    "{c}"
  } else {
    entity_reference(edit input)
  }) catch e {
    e.message
  }
}

test referenced {
  "&#233;"                  => "é"
  "&#x1F600;"               => "😀"
  "&#0;"                    => "this doesn't refer to a character that XML allows"
  "&#xD800;"                => "this doesn't refer to a character that XML allows"
  "&#99999999999999999999;" => "this doesn't refer to a character that XML allows"
  "&name; more"             => "&name;"
  "% more"                  => "expected a reference such as %name; (for a plain %, write &#37;)"
  "& more"                  => "expected a reference such as &name; (for a plain &, write &amp;)"
}
