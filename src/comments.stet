// Finds the elements that can be put in a comment as they're written.
import ./document { Element }

// Says for each element whether its text is free of "--", which no comment may have in it. The
// elements are in the order of their start tags, so the text is searched once, however deep they
// are.
pub fn can_hold_each(text: [u8], elements: [Element]) -> List<Bool> {
  var answers = List<Bool>()
  var from: Size = 0, to: Size = 0  // No "--" begins in this range.
  for element in elements {
    span = element.span
    if not (from <= span.start <= to) {
      from = span.start
      to = span.start
    }

    while to + 1 < span.end and (text[to] != '-' or text[to + 1] != '-') { to += 1 }
    answers.push(to + 1 >= span.end)
  }

  answers
}
