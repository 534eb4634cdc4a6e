// Finds all of a document's problems, and writes them as a report.
import ./attributes
import ./contents { is_needed_repair, needs_repair, repairs }
import ./document { Document }
import ./identifiers { is_duplicate, is_identifier, is_reported_duplicate, is_reported_missing }
import ./mentions { Mention, has_mention }
import ./messages { Location, Problem }
import ./standalone

// Each ID that an earlier element has too is reported, by its name.
spec fn reports_duplicates(found: [Problem], document: Document) -> Bool {
  every index, element in document.elements {
    every identifier: Mention {
      if has_mention(document, element, [:id], identifier)
          and is_identifier(identifier.name, document, document.elements[..index]) {
        is_reported_duplicate(identifier, found)
      }
    }
  }
}

// Each name in an IDREF or IDREFS attribute that no element has as its ID is reported, by its name.
spec fn reports_missing(found: [Problem], document: Document) -> Bool {
  every element in document.elements {
    every reference: Mention {
      if has_mention(document, element, [:reference, :references], reference)
          and not is_identifier(reference.name, document, document.elements) {
        is_reported_missing(reference, found)
      }
    }
  }
}

// In the order in which their places were read.
pub fn problems(document: Document) -> List<Problem> {
  claim every element in document.elements {
    if needs_repair(document, element) {
      any problem in result { repairs(problem, document, element) }
    }
  }

  // Nothing else is suggested, so children that fit are left alone.
  claim if messages.suggest_nothing(document.problems) {
    every problem in result {
      problem.suggestions.is_empty() or is_needed_repair(problem, document)
    }
  }

  // A document is never called valid with an element that's undeclared or doesn't fit.
  claim if result.is_empty() {
    every element in document.elements {
      document.dtd.elements.get(element.name) is some(model)
        and document.dtd.allows(model, document.children_of(element))
    }
  }

  claim reports_duplicates(result, document) and reports_missing(result, document)

  // No other problem hides one with an identifier.
  claim every index, identifier in identifiers.identifiers_in(document) {
    if is_duplicate(identifiers.identifiers_in(document), index) {
      is_reported_duplicate(identifier, result)
    }
  }

  claim every reference in identifiers.missing_references(
    document,
    identifiers.identifiers_in(document),
  ) {
    is_reported_missing(reference, result)
  }

  // Long names that are shortened to the same text still get a problem each.
  claim every problem in identifier_problems(document) {
    result.count_of(problem) >= identifier_problems(document).count_of(problem)
  }

  var found = document.problems
  found.append(contents.check(document))
  found.append(attributes.check(document))
  found.append(standalone.check(document))
  found.append(identifier_problems(document))
  found.sort_by(problem => problem.at.order)
  found
}

fn identifier_problems(document: Document) -> List<Problem> {
  spec found = identifiers.identifiers_in(document)
  claim result.size
    == range_list(0, found.size).count(index => is_duplicate(found, index))
      + identifiers.missing_references(document, found).size
  claim reports_duplicates(result, document) and reports_missing(result, document)
  claim messages.suggest_nothing(result)
  claim every index, identifier in found {
    if is_duplicate(found, index) { is_reported_duplicate(identifier, result) }
  }

  declared = identifiers.identifiers_in(document)
  missing = identifiers.missing_references(document, declared)
  prove every reference: Mention {
    is_identifier(reference.name, document, document.elements)
      or identifiers.is_missing(reference, declared)
  }

  repeated = identifiers.duplicates(declared)
  prove reports_duplicates(repeated, document)
  unknown = identifiers.missing(missing)
  prove reports_missing(unknown, document)
  repeated + unknown
}

// Passes `print` one line at a time.
pub fn report<E>(file: Str, found: [Problem], print: fn(Str) fails E) {
  // Each problem is printed once and in order, with its suggestions below it.
  claim before print_message(_, at, message, _) {
    messages_of(found).get(print_message.calls.size) == (at, message)
  }

  claim if succeeds { print_message.calls.size == messages_of(found).size }

  for done, problem in found {
    invariant print_message.calls.size == messages_of(found[..done]).size

    prove messages_of(found)
      == messages_of(found[..done]) + messages_of([problem]) + messages_of(found[done + 1..])
    print_message("", problem.at, problem.message, print)
    for count, suggestion in problem.suggestions {
      invariant print_message.calls.size == messages_of(found[..done]).size + 1 + count

      print_message("  ", suggestion.at, suggestion.message, print)
    }
  }

  verdict = if found.is_empty() { "valid" } else { found.size.with_noun("problem", "problems") }
  print("{file}: {verdict}")
}

spec fn messages_of(found: [Problem]) -> [(Location, Text)] {
  found.flat_map(
    problem => [(problem.at, problem.message)]
      + problem.suggestions.map(each => (each.at, each.message))
  )
}

fn print_message<E>(indent: Str, at: Location, message: Text, print: fn(Str) fails E) {
  print("{indent}{at}: {message}")
}
