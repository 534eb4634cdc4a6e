// A document that says standalone="yes" has to mean the same without its external declarations,
// which are those in the DTD's own file or in any parameter entity.
import ./document { Document, Element }
import ./messages { Location, Problem }

// References to entities are checked as they're expanded.
pub fn check(document: Document) -> List<Problem> {
  claim messages.suggest_nothing(result)

  if not document.is_standalone { return [] }
  defaulted = document.dtd.attributes_where(
    rule => rule.is_declared_externally and rule.presence is :fixed(_) | :default(_)
  )
  var problems = List<Problem>()
  for element in document.elements {
    if element.has_space
        and document.dtd.external_elements.has(element.name)
        and document.dtd.elements[element.name].content is :elements(_) {
      problems.push(reliance(element.at, "to ignore the spaces in <{element.name}>"))
    }

    for name in element.omitted(defaulted) {
      problems.push(reliance(element.at, "for the default of {name}"))
    }

    check_values(document, element, edit problems)
  }

  problems
}

fn check_values(document: Document, element: Element, edit problems: List<Problem>) {
  rules = document.dtd.attribute_rules(element.name) else return
  for given in element.attributes {
    if rules.get(given.name) is some(rule)
        and rule.is_declared_externally
        and rule.kind.normalize(given.value) != given.value {
      problems.push(reliance(given.at, "to ignore the spaces in {given.name}"))
    }
  }
}

fn reliance(at: Location, purpose: Str) -> Problem {
  Problem { at, message: messages.not_standalone(purpose) }
}
