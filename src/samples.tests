// Checks a document that's given as text, for other tests to use.
import ./document { Document, Source }
import ./validation

// The declarations are on line 1, and the body begins on line 2. Its root is <r>.
pub fn parsed(declarations: Str, body: Str) -> Document {
  document.read(Source.decode("f", "<!DOCTYPE r [{declarations}]>\n{body}"), none, 1_000)
}

// The report's lines, without the verdict.
pub fn report(declarations: Str, body: Str) -> List<Text> {
  var lines = List<Text>()
  validation.report("f", validation.problems(parsed(declarations, body)), line => lines.push(line))
  lines.pop()
  lines
}

pub const letters = "<!ELEMENT a EMPTY><!ELEMENT b EMPTY><!ELEMENT c EMPTY>"
