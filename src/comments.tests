import ./document { Source }

type Token = open | close | hyphen | letter | comment | hyphens_in_value | hyphen_in_name

fn body_of(tokens: [Token]) -> Text {
  var text = "", depth = 0
  for token in tokens {
    match token {
      :open => {
        text.add("<a>")
        depth += 1
      }
      :close => if depth > 0 {
        text.add("</a>")
        depth -= 1
      }
      :hyphen => text.add("-")
      :letter => text.add("é")
      :comment => text.add("<!-- c -->")
      :hyphens_in_value => text.add("<a b='--'/>")
      :hyphen_in_name => text.add("<a-/>")
    }
  }

  "<r>{text}{"</a>".repeat(depth)}</r>"
}

fn is_well_formed(text: Str) -> Bool {
  _ = document.read(Source.decode("f", text), none, 0) catch _ { return false }
  true
}

test "a comment can hold an element just if that comment can be read" (tokens: List<Token>) {
  text = "<!DOCTYPE r><!-- before -->{body_of(tokens)}<!-- after -->"
  elements = document.read(Source.decode("f", text), none, 0).elements
  expect can_hold_each(text, elements) == elements.map(
    element => is_well_formed("<!DOCTYPE r><r/><!--{text[element.span.start..element.span.end]}-->")
  )
}
