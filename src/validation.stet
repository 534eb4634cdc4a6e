// Finds all of a document's problems, and writes them as a report.
import ./attributes
import ./contents { is_needed_repair, needs_repair, repairs }
import ./document { Document }
import ./identifiers
import ./messages { Location, Problem }
import ./standalone

// In the order in which their places were read.
pub fn problems(document: Document) -> List<Problem> {
  claim every element in document.elements {
    if needs_repair(document, element) {
      any problem in result { repairs(problem, document, element) }
    }
  }

  // Nothing else is suggested, so children that fit are left alone.
  claim if messages.suggest_nothing(document.problems) {
    every problem in result {
      problem.suggestions.is_empty() or is_needed_repair(problem, document)
    }
  }

  // A document is never called valid with an element that's undeclared or doesn't fit.
  claim if result.is_empty() {
    every element in document.elements {
      document.dtd.elements.get(element.name) is some(model)
        and document.dtd.allows(model, document.children_of(element))
    }
  }

  // No other problem hides one with an identifier.
  claim identifiers.are_all_reported(result, document)

  // Long names that are shortened to the same text still get a problem each.
  claim every problem in identifiers.check(document) {
    result.count_of(problem) >= identifiers.check(document).count_of(problem)
  }

  var found = document.problems
  found.append(contents.check(document))
  found.append(attributes.check(document))
  found.append(standalone.check(document))
  found.append(identifiers.check(document))
  found.sort_by(problem => problem.at.order)
  found
}

// Passes `print` one line at a time.
pub fn report<E>(file: Str, found: [Problem], print: fn(Str) fails E) {
  // Each problem is printed once and in order, with its suggestions below it.
  claim before print_message(_, at, message, _) {
    messages_of(found).get(print_message.calls.size) == (at, message)
  }

  claim if succeeds { print_message.calls.size == messages_of(found).size }

  for done, problem in found {
    invariant print_message.calls.size == messages_of(found[..done]).size

    prove messages_of(found)
      == messages_of(found[..done]) + messages_of([problem]) + messages_of(found[done + 1..])
    print_message("", problem.at, problem.message, print)
    for count, suggestion in problem.suggestions {
      invariant print_message.calls.size == messages_of(found[..done]).size + 1 + count

      print_message("  ", suggestion.at, suggestion.message, print)
    }
  }

  verdict = if found.is_empty() { "valid" } else { found.size.with_noun("problem", "problems") }
  print("{file}: {verdict}")
}

spec fn messages_of(found: [Problem]) -> [(Location, Text)] {
  found.flat_map(
    problem => [(problem.at, problem.message)]
      + problem.suggestions.map(each => (each.at, each.message))
  )
}

fn print_message<E>(indent: Str, at: Location, message: Text, print: fn(Str) fails E) {
  print("{indent}{at}: {message}")
}
