// Finds the elements that can be put in a comment as they're written.
import ./document { Element, Span }

pub spec fn has_two_hyphens(text: [u8], span: Span) -> Bool {
  any at in span.start..span.end - 1 { text.get(at) == '-' and text.get(at + 1) == '-' }
}

// Says for each element whether its text is free of "--", which no comment may have in it. The
// elements are in the order of their start tags, so the text is searched once, however deep they
// are.
pub fn can_hold_each(text: [u8], elements: [Element]) -> List<Bool> {
  claim result.size == elements.size
  claim every index, element in elements {
    result[index] == not has_two_hyphens(text, element.span)
  }

  var answers = List<Bool>()
  var from: Size = 0, to: Size = 0  // No "--" begins in this range.
  for element in elements {
    invariant every at in from..to { text.get(at) != '-' or text.get(at + 1) != '-' }

    span = element.span
    if not (from <= span.start <= to) {
      from = span.start
      to = span.start
    }

    while to + 1 < span.end and (text[to] != '-' or text[to + 1] != '-') { to += 1 }
    answers.push(to + 1 >= span.end)
  }

  answers
}
