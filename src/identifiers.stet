// Finds duplicate identifiers, and references to missing ones.
import ./document { Document, Element }
import ./mentions { Mention, has_mention, reports }
import ./messages { Problem }

// The rule for identifiers. Every other claim in this file is a step toward it, or a count.
pub spec fn are_all_reported(found: [Problem], document: Document) -> Bool {
  reports_duplicates(found, document)
    and reports_twins(found, document)
    and reports_missing(found, document)
}

// Each ID that an earlier element has too is reported, by its name.
spec fn reports_duplicates(found: [Problem], document: Document) -> Bool {
  every index, element in document.elements {
    every identifier: Mention {
      if has_mention(document, element, [:id], identifier)
          and is_identifier(identifier.name, document, document.elements[..index]) {
        is_reported_duplicate(identifier, found)
      }
    }
  }
}

// Of two equal IDs on one element, at least one is reported, by its name.
spec fn reports_twins(found: [Problem], document: Document) -> Bool {
  every element in document.elements {
    every one: Mention {
      every other: Mention {
        if are_twins(one, other, document, element) {
          is_reported_duplicate(one, found) or is_reported_duplicate(other, found)
        }
      }
    }
  }
}

spec fn are_twins(one: Mention, other: Mention, document: Document, element: Element) -> Bool {
  one != other
    and one.name == other.name
    and has_mention(document, element, [:id], one)
    and has_mention(document, element, [:id], other)
}

// Each name in an IDREF or IDREFS attribute that no element has as its ID is reported, by its name.
spec fn reports_missing(found: [Problem], document: Document) -> Bool {
  every element in document.elements {
    every reference: Mention {
      if has_mention(document, element, [:reference, :references], reference)
          and not is_identifier(reference.name, document, document.elements) {
        is_reported_missing(reference, found)
      }
    }
  }
}

// One of these elements has the name as its ID.
spec fn is_identifier(name: Str, document: Document, elements: [Element]) -> Bool {
  any element in elements {
    any identifier: Mention {
      identifier.name == name and has_mention(document, element, [:id], identifier)
    }
  }
}

spec fn is_reported_duplicate(identifier: Mention, problems: [Problem]) -> Bool {
  any problem in problems { reports(problem, identifier, "which is already the ID of") }
}

spec fn is_reported_missing(reference: Mention, problems: [Problem]) -> Bool {
  any problem in problems {
    reports(problem, reference, "which no element has as its ID")
  }
}

pub fn check(document: Document) -> List<Problem> {
  claim are_all_reported(result, document) and messages.suggest_nothing(result)

  // There's just one problem for each name that's wrong.
  spec found = identifiers_in(document)
  claim result.size
    == range_list(0, found.size).count(index => is_duplicate(found, index))
      + missing_references(document, found).size

  declared = identifiers_in(document)
  references = missing_references(document, declared)
  prove every reference: Mention {
    is_identifier(reference.name, document, document.elements) or is_missing(reference, declared)
  }

  repeated = duplicates(declared)
  prove reports_duplicates(repeated, document)
  prove reports_twins(repeated, document)
  unknown = missing(references)
  prove reports_missing(unknown, document)
  repeated + unknown
}

pub spec fn is_duplicate(identifiers: [Mention], index: Int) -> Bool {
  index < identifiers.size
    and any earlier in 0..index { identifiers[earlier].name == identifiers[index].name }
}

pub spec fn is_missing(reference: Mention, identifiers: [Mention]) -> Bool {
  every identifier in identifiers { identifier.name != reference.name }
}

// An ID attribute's default is one name, whichever element takes it.
pub spec fn have_one_default_each(identifiers: [Mention]) -> Bool {
  every a in identifiers {
    every b in identifiers {
      if a.is_default and b.is_default and a.element == b.element and a.attribute == b.attribute {
        a.name == b.name
      }
    }
  }
}

fn duplicates(identifiers: [Mention]) -> List<Problem> {
  proved require have_one_default_each(identifiers)
  claim every index, identifier in identifiers {
    if is_duplicate(identifiers, index) { is_reported_duplicate(identifier, result) }
  }

  claim messages.suggest_nothing(result)
  claim result.size
    == range_list(0, identifiers.size).count(index => is_duplicate(identifiers, index))

  var problems = List<Problem>()
  for index, first in first_uses(identifiers) {
    if first < index {
      owner = identifiers[first]
      problems.push(
        identifiers[index].problem("which is already the ID of", " <{owner.element}> at {owner.at}")
      )
    }
  }

  problems
}

pub spec fn is_first_use(identifiers: [Mention], first: Int, name: Frozen<Text>) -> Bool {
  0 <= first < identifiers.size
    and identifiers[first].name == name
    and every earlier in 0..first { identifiers[earlier].name != name }
}

// For each identifier, the position of the first with its name.
pub fn first_uses(identifiers: [Mention]) -> List<Size> {
  proved require have_one_default_each(identifiers)
  claim result.size == identifiers.size
  claim every index, first in result { is_first_use(identifiers, first, identifiers[index].name) }

  var firsts = List<Size>(), by_name = Map<Frozen<Text>, Size>()

  // A default may be very long, so it's looked up only for the first element that takes it.
  var by_default = Map<(Str, Str), Size>()
  for index, identifier in identifiers {
    invariant firsts.size == index and every rule, earlier in by_default {
      earlier < index
        and identifiers[earlier].is_default
        and rule == (identifiers[earlier].element, identifiers[earlier].attribute)
    }

    invariant every name, first in by_name { is_first_use(identifiers, first, name) }
    invariant every i in 0..index { by_name.has(identifiers[i].name) }

    rule = (identifier.element, identifier.attribute)
    if identifier.is_default and by_default.get(rule) is some(earlier) {
      firsts.push(firsts[earlier])
    } else {
      firsts.push(by_name.get_or_insert(identifier.name, index))
      if identifier.is_default { by_default[rule] = index }
    }
  }

  firsts
}

pub fn distinct_names(identifiers: [Mention]) -> Set<Frozen<Text>> {
  proved require have_one_default_each(identifiers)
  claim every reference: Mention {
    result.has(reference.name) != is_missing(reference, identifiers)
  }

  Set.of(Set.of(first_uses(identifiers)).keys().map(first => identifiers[first].name))
}

fn missing(references: [Mention]) -> List<Problem> {
  claim every reference in references { is_reported_missing(reference, result) }
  claim messages.suggest_nothing(result) and result.size == references.size

  references.map(reference => reference.problem("which no element has as its ID"))
}

pub fn identifiers_in(document: Document) -> List<Mention> {
  claim have_one_default_each(result)
  claim every index, element in document.elements {
    every identifier: Mention {
      if has_mention(document, element, [:id], identifier)
          and is_identifier(identifier.name, document, document.elements[..index]) {
        any at, found in result { found == identifier and is_duplicate(result, at) }
      }
    }
  }

  mentions.find(document, [:id], Set())
}

fn missing_references(document: Document, declared: [Mention]) -> List<Mention> {
  from document
  proved require have_one_default_each(declared)
  claim every reference: Mention {
    result.has(reference)
      == (is_missing(reference, declared) and any element in document.elements {
        has_mention(document, element, [:reference, :references], reference)
      })
  }

  mentions.find(document, [:reference, :references], distinct_names(declared))
}
