// Finds all of a document's problems, and writes them as a report.
import ./attributes
import ./contents { is_needed_repair, needs_repair, repairs }
import ./document { Document }
import ./identifiers { is_duplicate, is_missing, is_reported }
import ./messages { Problem }
import ./standalone

// In the order in which their places were read.
pub fn problems(document: Document) -> List<Problem> {
  claim every element in document.elements {
    if needs_repair(document, element) {
      any problem in result { repairs(problem, document, element) }
    }
  }

  // Nothing else is suggested, so children that fit are left alone.
  claim if messages.suggest_nothing(document.problems) {
    every problem in result {
      problem.suggestions.is_empty() or is_needed_repair(problem, document)
    }
  }

  // A document is never called valid with an element that's undeclared or doesn't fit.
  claim if result.is_empty() {
    every element in document.elements {
      document.dtd.elements.get(element.name) is some(model)
        and document.dtd.allows(model, document.children_of(element))
    }
  }

  // No other problem hides one with an identifier.
  claim every index, identifier in attributes.identifiers_in(document) {
    if is_duplicate(attributes.identifiers_in(document), index) { is_reported(identifier, result) }
  }

  claim every reference in attributes.references_in(document) {
    if is_missing(reference, attributes.identifiers_in(document)) { is_reported(reference, result) }
  }

  var found = document.problems
  found.append(contents.check(document))
  found.append(attributes.check(document))
  found.append(standalone.check(document))
  declared = attributes.identifiers_in(document)
  found.append(identifiers.duplicates(declared))
  found.append(identifiers.missing(attributes.references_in(document), declared))
  found.sort_by(problem => problem.at.order)
  found
}

// Passes `print` one line at a time.
pub fn report<E>(file: Str, found: [Problem], print: fn(Str) fails E) {
  for problem in found {
    print("{problem.at}: {problem.message}")
    for suggestion in problem.suggestions { print("  {suggestion.at}: {suggestion.message}") }
  }

  verdict = if found.is_empty() { "valid" } else { found.size.with_noun("problem", "problems") }
  print("{file}: {verdict}")
}
