// Finds all of a document's problems, and writes them as a report.
import ./attributes
import ./contents
import ./document { Document }
import ./identifiers { is_duplicate, is_missing, is_reported }
import ./messages { Problem }
import ./standalone

// In the order in which their places were read.
pub fn problems(document: Document) -> List<Problem> {
  // No other problem hides one with an identifier.
  claim every index, identifier in attributes.identifiers_in(document) {
    if is_duplicate(attributes.identifiers_in(document), index) { is_reported(identifier, result) }
  }

  claim every reference in attributes.references_in(document) {
    if is_missing(reference, attributes.identifiers_in(document)) { is_reported(reference, result) }
  }

  var found = document.problems
  contents.check(document, edit found)
  attributes.check(document, edit found)
  standalone.check(document, edit found)
  declared = attributes.identifiers_in(document)
  found.append(identifiers.duplicates(declared))
  found.append(identifiers.missing(attributes.references_in(document), declared))
  found.sort_by(problem => problem.at.order)
  found
}

// Passes `print` one line at a time.
pub fn report<E>(file: Str, found: [Problem], print: fn(Str) fails E) {
  for problem in found {
    print("{problem.at}: {problem.message}")
    for suggestion in problem.suggestions { print("  {suggestion.at}: {suggestion.message}") }
  }

  verdict = if found.is_empty() { "valid" } else { found.size.with_noun("problem", "problems") }
  print("{file}: {verdict}")
}
