// Finds duplicate identifiers, and references to missing ones.
import ./messages { Location, Problem }

// A name in an attribute's value. An IDREFS attribute may have several.
pub data Mention { name: Frozen<Text>, attribute: Str, element: Str, at: Location }

pub fn Mention.problem(self, complaint: Str, detail: Str = "") -> Problem {
  claim reports(result, self, complaint) and result.suggestions.is_empty()

  shown = messages.abridged(@name)
  Problem {
    at: @at,
    message: "the attribute {@attribute} of <{@element}> is \"{shown}\", {complaint}{detail}",
  }
}

// The problem is at the mention, names its attribute and element, and quotes the name itself.
pub spec fn reports(problem: Problem, mention: Mention, complaint: Str) -> Bool {
  opaque

  problem.at == mention.at and any shown: Text {
    messages.is_abridgement(shown, mention.name)
      and problem.message.starts_with(
        "the attribute {mention.attribute} of <{mention.element}> is \"{shown}\", {complaint}"
      )
  }
}

pub spec fn is_reported_duplicate(identifier: Mention, problems: [Problem]) -> Bool {
  any problem in problems { reports(problem, identifier, "which is already the ID of") }
}

pub spec fn is_reported_missing(reference: Mention, problems: [Problem]) -> Bool {
  any problem in problems {
    reports(problem, reference, "which no element has as its ID")
  }
}

pub spec fn is_duplicate(identifiers: [Mention], index: Int) -> Bool {
  index < identifiers.size
    and any earlier in 0..index { identifiers[earlier].name == identifiers[index].name }
}

pub spec fn is_missing(reference: Mention, identifiers: [Mention]) -> Bool {
  every identifier in identifiers { identifier.name != reference.name }
}

pub fn duplicates(identifiers: [Mention]) -> List<Problem> {
  claim every index, identifier in identifiers {
    if is_duplicate(identifiers, index) { is_reported_duplicate(identifier, result) }
  }

  claim messages.suggest_nothing(result)
  claim result.size
    == range_list(0, identifiers.size).count(index => is_duplicate(identifiers, index))

  var problems = List<Problem>(), first_uses = Map<Str, Size>()
  for index, identifier in identifiers {
    invariant every name, first in first_uses { first < index and identifiers[first].name == name }
    invariant every i in 0..index { first_uses.has(identifiers[i].name) }
    invariant problems.size == range_list(0, index).count(i => is_duplicate(identifiers, i))

    if first_uses.get(identifier.name) is some(first) {
      owner = identifiers[first]
      problems.push(
        identifier.problem("which is already the ID of", " <{owner.element}> at {owner.at}")
      )
    } else {
      first_uses[identifier.name] = index
    }
  }

  problems
}

pub fn missing(references: [Mention], identifiers: [Mention]) -> List<Problem> {
  claim every reference in references {
    if is_missing(reference, identifiers) { is_reported_missing(reference, result) }
  }

  claim messages.suggest_nothing(result)
  claim result.size == references.count(reference => is_missing(reference, identifiers))

  known = Set.of(identifiers.map(identifier => identifier.name))
  references
    .filter(reference => not known.has(reference.name))
    .map(reference => reference.problem("which no element has as its ID"))
}
