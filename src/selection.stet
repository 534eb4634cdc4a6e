// Finds the place in a document that the user asks about.
import ./document { Document }
import ./messages { Location }

// A range of positions in one element. Position 0 is before its first child.
pub data Selection { element: Size, first: Size, last: Size }

pub data NoSuchPlace { message: Text }

// A cursor, such as 12:5 or one.xml:12:5, selects one position. A path, such as /book/chapter[2],
// selects every position in that element.
pub fn find(document: Document, place: Str) -> Selection {
  match parse_cursor(place, document.elements[0].at.file) {
    some(cursor) => at_cursor(document, cursor)
      else fail NoSuchPlace { message: "{cursor} isn't inside any element" }
    none => at_path(document, place)
  }
}

fn parse_cursor(place: Str, main_file: Str) -> Location? {
  (before, some(column)) = place.cut_last(':') else return none
  (file, line) = if before.cut_last(':') is (named, some(digits)) {
    (named, digits)
  } else {
    (main_file, before)
  }

  Location {
    file: Frozen.of("{file}"),
    line: try parse_number(line),
    column: try parse_number(column),
  }
}

fn at_cursor(document: Document, cursor: Location) -> Selection? {
  order = try next_landmark(document, cursor)
  element = try document.elements.find_last_where(each => {
    each.end_tag is some(end) and each.at.order < order <= end.order
  })

  position =
    document.elements[element].children.count(child => document.elements[child].at.order < order)
  Selection { element, first: position, last: position }
}

// The `order` of the first tag or exit at or after the cursor in its file. No tag begins between
// the two, so they're at the same position.
fn next_landmark(document: Document, cursor: Location) -> Size? {
  var landmarks = document.file_exits
  for element in document.elements {
    landmarks.push(element.at)
    if element.end_tag is some(end) { landmarks.push(end) }
  }

  landmarks.retain(
    at => at.file == cursor.file and (at.line, at.column) >= (cursor.line, cursor.column)
  )
  landmarks.min_by(at => at.order)?.order
}

fn at_path(document: Document, path: Str) -> Selection {
  steps = path.strip_prefix("/") else fail unrecognized(path)
  var chosen: Size? = none, walked = ""
  for step in steps.split('/') {
    (name, number) = parse_step(step) else fail unrecognized(path)
    candidates: List<Size> = if chosen is some(parent) {
      document.elements[parent].children
    } else {
      [0]
    }

    walked.add("/{step}")
    chosen = candidates.filter(index => document.elements[index].name == name).get(number - 1)
    if chosen is none { fail NoSuchPlace { message: "there's no {walked}" } }
  }

  element = chosen else panic("a path has at least one step")
  Selection { element, first: 0, last: document.elements[element].children.size }
}

// A name with no number stands for the first of that name.
fn parse_step(step: Str) -> (Str, Size)? {
  (name, rest) = step.cut('[')
  if name.is_empty() { return none }
  bracketed = rest else return (name, 1)
  (name, try parse_number(try bracketed.strip_suffix("]")))
}

// All counting is from 1.
fn parse_number(digits: Str) -> Size? {
  number = try Size.of(try digits.parse_digits(10))
  if number == 0 { none } else { number }
}

fn unrecognized(place: Str) -> NoSuchPlace {
  NoSuchPlace { message: "\"{place}\" isn't LINE:COLUMN, or a path such as /book/chapter[2]" }
}
