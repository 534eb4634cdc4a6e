// Finds duplicate identifiers, and references to missing ones.
import ./messages { Location, Problem }

// A name in an attribute's value. An IDREFS attribute may have several.
pub data Mention { name: Str, attribute: Str, element: Str, at: Location }

pub fn Mention.problem(self, complaint: Str) -> Problem {
  Problem {
    at: @at,
    message: "the attribute {@attribute} of <{@element}> is \"{messages.abridged(@name)}\", {complaint}",
  }
}

pub spec fn is_reported(mention: Mention, problems: [Problem]) -> Bool {
  any problem in problems { problem.at == mention.at }
}

pub spec fn is_duplicate(identifiers: [Mention], index: Int) -> Bool {
  index < identifiers.size
    and any earlier in 0..index { identifiers[earlier].name == identifiers[index].name }
}

pub spec fn is_missing(reference: Mention, identifiers: [Mention]) -> Bool {
  every identifier in identifiers { identifier.name != reference.name }
}

pub fn duplicates(identifiers: [Mention]) -> List<Problem> {
  claim every index, identifier in identifiers {
    if is_duplicate(identifiers, index) { is_reported(identifier, result) }
  }

  claim messages.suggest_nothing(result)
  claim result.size
    == range_list(0, identifiers.size).count(index => is_duplicate(identifiers, index))

  var problems = List<Problem>(), first_uses = Map<Str, Size>()
  for index, identifier in identifiers {
    invariant every name, first in first_uses { first < index and identifiers[first].name == name }
    invariant every i in 0..index { first_uses.has(identifiers[i].name) }
    invariant every i in 0..index {
      if is_duplicate(identifiers, i) { is_reported(identifiers[i], problems) }
    }

    invariant problems.size == range_list(0, index).count(i => is_duplicate(identifiers, i))

    if first_uses.get(identifier.name) is some(first) {
      owner = identifiers[first]
      problems.push(
        identifier.problem("which is already the ID of <{owner.element}> at {owner.at}")
      )
    } else {
      first_uses[identifier.name] = index
    }
  }

  problems
}

pub fn missing(references: [Mention], identifiers: [Mention]) -> List<Problem> {
  claim every reference in references {
    if is_missing(reference, identifiers) { is_reported(reference, result) }
  }

  claim messages.suggest_nothing(result)
  claim result.size == references.count(reference => is_missing(reference, identifiers))

  known = Set.of(identifiers.map(identifier => identifier.name))
  references
    .filter(reference => not known.has(reference.name))
    .map(reference => reference.problem("which no element has as its ID"))
}
