// Checks a document that's given as text, for other tests to use.
import ./document { Document, Source }
import ./validation

// The declarations are on line 1, and the body begins on line 2. Its root is <r>.
pub fn parsed(declarations: Str, body: Str) -> Document {
  document.read(Source.decode("f", "<!DOCTYPE r [{declarations}]>\n{body}"), none, 1_000)
}

// The report's lines, without the verdict.
pub fn report(declarations: Str, body: Str) -> List<Text> {
  var lines = List<Text>()
  validation.report("f", validation.problems(parsed(declarations, body)), line => lines.push(line))
  lines.pop()
  lines
}

pub const letters = "<!ELEMENT a EMPTY><!ELEMENT b EMPTY><!ELEMENT c EMPTY>"

// Writes each child as an empty tag, with `after` after it.
pub fn tags(children: [Text], after: Str = "") -> Text {
  children.map(name => "<{name}/>{after}").join("")
}

// Does as a reader would, from the suggestions' words alone. Going backward keeps the numbers
// right.
pub fn followed(children: [Text], messages: [Text]) -> List<Text> {
  var edited = copy children
  for _, message in reverse messages {
    // A caution may follow, in parentheses.
    match message.cut('(').0.words().list() {
      ["remove", "child", number, _] => _ = edited.remove(child_index(number))
      ["insert", tag, "before", "child", number, _] => edited.insert(child_index(number), tag[1..2])
      ["insert", tag, "at", "the", "end"] => edited.insert(children.size, tag[1..2])
      else => panic("not a suggestion")
    }
  }

  edited
}

fn child_index(number: Str) -> Int {
  (number.trim_suffix(",").to_int() else panic("not a number")) - 1
}
