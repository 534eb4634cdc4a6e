// A document that says standalone="yes" has to mean the same without its external declarations,
// which are those in the DTD's own file or in any parameter entity.
import ./document { Document, Element }
import ./messages { Location, Problem }

// References to entities are checked as they're expanded.
pub fn check(document: Document) -> List<Problem> {
  claim messages.suggest_nothing(result)

  if not document.is_standalone { return [] }
  var problems = List<Problem>()
  for element in document.elements {
    if element.has_space
        and document.dtd.external_elements.has(element.name)
        and document.dtd.elements[element.name].content is :elements(_) {
      problems.push(reliance(element.at, "to ignore the spaces in <{element.name}>"))
    }

    check_attributes(document, element, edit problems)
  }

  problems
}

fn check_attributes(document: Document, element: Element, edit problems: List<Problem>) {
  rules = document.dtd.attribute_rules(element.name) else return
  for name, rule in rules {
    if not rule.is_declared_externally { continue }
    match element.attributes.first_where(attribute => attribute.name == name) {
      some(given) => if rule.kind.normalize(given.value) != given.value {
        problems.push(reliance(given.at, "to ignore the spaces in {name}"))
      }
      none => if rule.presence is :fixed(_) | :default(_) {
        problems.push(reliance(element.at, "for the default of {name}"))
      }
    }
  }
}

fn reliance(at: Location, purpose: Str) -> Problem {
  Problem { at, message: messages.not_standalone(purpose) }
}
