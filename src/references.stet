// Finds which elements can't be removed without breaking a reference, and which names are in use.
import ./attributes
import ./document { Document }
import ./identifiers { Mention }

pub data References {
  names_in_use: Set<Frozen<Text>>,  // every ID, and every name that's referred to
  // For each element, the first ID in it, at any depth, that an attribute outside it refers to.
  needed_ids: List<Frozen<Text>?>,
}

pub fn find(document: Document) -> References {
  ids = attributes.identifiers_in(document)
  referrers = referrers_by_name(document)
  var names_in_use = identifiers.distinct_names(ids)
  names_in_use.extend(referrers.keys())
  References { names_in_use, needed_ids: needed_ids(document, ids, referrers) }
}

// The positions of the first and the last element that refer to a name.
data Referrers { first: Size, last: Size }

fn referrers_by_name(document: Document) -> Map<Frozen<Text>, Referrers> {
  forward = List<Size>.filled_by(document.elements.size, index => index)
  lasts = first_referrers(document, forward.reversed())
  var found = Map<Frozen<Text>, Referrers>()
  for name, first in first_referrers(document, forward) {
    found[name] = Referrers { first, last: lasts[name] }
  }

  found
}

// For each name, the first of these elements that refers to it. A default may be very long, so it's
// dropped from `defaults` once an element has taken it.
fn first_referrers(document: Document, positions: [Size]) -> Map<Frozen<Text>, Size> {
  var found = Map<Frozen<Text>, Size>()
  var defaults = document.dtd.attributes_where(rule => rule.kind.is_reference())
  for index in positions {
    element = document.elements[index]
    rules = document.dtd.attribute_rules(element.name) else continue
    for attribute in element.attributes {
      if rules.get(attribute.name) is some(rule) and rule.kind.is_reference() {
        for name in rule.kind.names_in(attribute.value) { _ = found.get_or_insert(name, index) }
      }
    }

    edit untaken = defaults.get(element.name) else continue
    given = element.attribute_names()
    for attribute in untaken {
      if given.has(attribute) { continue }
      for name in rules[attribute].default_names { _ = found.get_or_insert(name, index) }
    }

    untaken.retain(attribute => given.has(attribute))
  }

  found
}

// An ID that's referred to, and the position of the element that has it.
data Target { name: Frozen<Text>, owner: Size, referrers: Referrers }

// This goes from the last element to the first, with a stack that has the earliest target on top.
// If an element holds a target and all that refers to it, so do its ancestors. That target is then
// dropped, so deep nesting costs nothing more.
fn needed_ids(
  document: Document,
  ids: [Mention],
  by_name: Map<Frozen<Text>, Referrers>,
) -> List<Frozen<Text>?> {
  var needed = List<Frozen<Text>?>.filled(document.elements.size, none)
  var earlier = targets(document, ids, by_name), stack = List<Target>()
  for index, end in reverse document.subtree_ends() {
    while earlier.last()?.owner == index { stack.push(earlier.remove(earlier.size - 1)) }
    while stack.last() is some(target) and target.owner < end {
      if target.referrers.first < index or target.referrers.last >= end {
        needed[index] = target.name
        break
      }

      stack.pop()
    }
  }

  needed
}

fn targets(
  document: Document,
  ids: [Mention],
  by_name: Map<Frozen<Text>, Referrers>,
) -> List<Target> {
  var found = List<Target>(), referrers = List<Referrers?>()
  for index, first in identifiers.first_uses(ids) {
    // A name may be very long, so it's looked up only where it's first used.
    id = ids[index]
    referrers.push(if first < index { referrers[first] } else { by_name.get(id.name) })
    if referrers[index] is some(known) {
      found.push(Target { name: id.name, owner: document.element_at(id.at), referrers: known })
    }
  }

  found
}
