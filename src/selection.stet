// Finds the place in a document that the user asks about.
import ./document { Document }

// A range of positions in one element. Position 0 is before its first child.
pub data Selection { element: Size, first: Size, last: Size }

pub data NoSuchPlace { message: Text }

// Selects every position in the element at a path such as /book/chapter[2].
pub fn find(document: Document, path: Str) -> Selection {
  steps = path.strip_prefix("/") else fail unrecognized(path)
  var chosen: Size? = none, walked = ""
  for step in steps.split('/') {
    (name, number) = parse_step(step) else fail unrecognized(path)
    candidates: List<Size> = if chosen is some(parent) {
      document.elements[parent].children
    } else {
      [0]
    }

    walked.add("/{step}")
    chosen = candidates.filter(index => document.elements[index].name == name).get(number - 1)
    if chosen is none { fail NoSuchPlace { message: "there's no {walked}" } }
  }

  element = chosen else panic("a path has at least one step")
  Selection { element, first: 0, last: document.elements[element].children.size }
}

// A name with no number stands for the first of that name.
fn parse_step(step: Str) -> (Str, Size)? {
  (name, rest) = step.cut('[')
  if name.is_empty() { return none }
  bracketed = rest else return (name, 1)
  (name, try parse_number(try bracketed.strip_suffix("]")))
}

// All counting is from 1.
fn parse_number(digits: Str) -> Size? {
  number = try Size.of(try digits.parse_digits(10))
  if number == 0 { none } else { number }
}

fn unrecognized(place: Str) -> NoSuchPlace {
  NoSuchPlace { message: "\"{place}\" isn't a path such as /book/chapter[2]" }
}
