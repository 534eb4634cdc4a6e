// Finds all of a document's problems, and writes them as a report.
import ./attributes
import ./contents
import ./document { Document }
import ./messages { Problem }

// In the order in which their places were read.
pub fn problems(document: Document) -> List<Problem> {
  var found = document.problems
  contents.check(document, edit found)
  attributes.check(document, edit found)
  found.sort_by(problem => problem.at.order)
  found
}

// Passes `print` one line at a time.
pub fn report<E>(file: Str, found: [Problem], print: fn(Str) fails E) {
  for problem in found {
    print("{problem.at}: {problem.message}")
    for suggestion in problem.suggestions { print("  {suggestion.at}: {suggestion.message}") }
  }

  verdict = if found.is_empty() { "valid" } else { found.size.with_noun("problem", "problems") }
  print("{file}: {verdict}")
}
