// Finds which elements can't be removed without breaking a reference, and which names are in use.
import ./attribute_rule { is_in_value }
import ./document { Document, Element }
import ./dtd { AttributeRules }
import ./identifiers
import ./mentions { Mention, has_mention }

part proofs/references

pub data References {
  names_in_use: Set<Frozen<Text>>,  // every ID, and every name that's referred to
  // For each element, the first ID in it, at any depth, that an attribute outside it refers to.
  needed_ids: List<Frozen<Text>?>,
}

// The element at this position has the name in an IDREF or IDREFS attribute, or in its default.
pub spec fn is_reference_of(mention: Mention, document: Document, index: Int) -> Bool {
  document.elements.get(index) is some(element)
    and has_mention(document, element, [:reference, :references], mention)
}

pub spec fn is_in_use(name: Frozen<Text>, document: Document) -> Bool {
  any mention: Mention {
    mention.name == name and any index, element in document.elements {
      has_mention(document, element, [:id], mention) or is_reference_of(mention, document, index)
    }
  }
}

pub fn find(document: Document) -> References {
  claim every name: Frozen<Text> {
    if is_in_use(name, document) { result.names_in_use.has(name) }
  }

  ids = identifiers.identifiers_in(document)
  referrers = referrers_by_name(document)
  var names_in_use = identifiers.distinct_names(ids)
  names_in_use.extend(referrers.keys())
  needed = needed_ids(document.subtree_ends(), targets(document, ids, referrers))
  References { names_in_use, needed_ids: needed }
}

// The positions of the first and the last element that refer to a name.
data Referrers { first: Size, last: Size }

fn referrers_by_name(document: Document) -> Map<Frozen<Text>, Referrers> {
  claim every index in 0..document.elements.size {
    every mention: Mention {
      if is_reference_of(mention, document, index) {
        result.get(mention.name) is some(referrers) and referrers.first <= index <= referrers.last
      }
    }
  }

  count = document.elements.size
  forward = List<Size>.filled_by(count, step => step)
  backward = List<Size>.filled_by(count, step => count - 1 - step)
  from_start = first_referrers(document, forward)
  from_end = first_referrers(document, backward)
  prove every index in 0..count {
    every mention: Mention {
      if is_reference_of(mention, document, index) {
        from_start.get(mention.name) is some(first)
          and first <= index
          and from_end.get(mention.name) is some(steps)
          and steps <= count - 1 - index
      }
    }
  } by {
    prove backward[count - 1 - index] == index and forward[index] == index
  }

  var found = Map<Frozen<Text>, Referrers>()
  for name, first in from_start {
    invariant every done, step in from_start {
      _rest.has(done)
        or (found.get(done) is some(referrers)
          and referrers.first == step
          and from_end.get(done) == count - 1 - referrers.last)
    }

    found[name] = Referrers { first, last: count - 1 - from_end[name] }
  }

  found
}

// For each name, how many of these elements come before one refers to it. A default may be very
// long, so it's dropped from `untaken` once an element has taken it.
fn first_referrers(document: Document, positions: [Size]) -> Map<Frozen<Text>, Size> {
  claim are_first_referrers(result, document, positions, positions.size)

  var found = Map<Frozen<Text>, Size>()
  var untaken = document.dtd.attributes_where(rule => rule.kind.is_reference())
  for done, index in positions {
    invariant are_first_referrers(found, document, positions, done)
    invariant every _, first in found { first < done }
    invariant every element: Text {
      every mention: Mention {
        if document.dtd.attribute_rules(element) is some(rules)
            and is_default_reference(mention, rules) {
          found.has(mention.name)
            or (untaken.get(element) is some(left) and left.has(mention.attribute))
        }
      }
    }

    element = document.elements[index]
    rules = document.dtd.attribute_rules(element.name) else continue
    spec before = found
    names = new_references(element, rules, edit untaken.get_or_insert(element.name, []))
    for name in names { _ = found.get_or_insert(name, done) }
    prove every name, first in before { found.get(name) == first }
    prove every name in names { found.has(name) }
    prove every _, first in found { first <= done }
  }

  found
}

// The names that an element gives, and those of the defaults that it's the first to take.
fn new_references(
  element: Element,
  rules: AttributeRules,
  edit untaken: List<Text>,
) -> List<Frozen<Text>> {
  claim every attribute in element.attributes {
    if rules.get(attribute.name) is some(rule) and rule.kind is :reference | :references {
      every name: Frozen<Text> {
        if is_in_value(name, rule.kind, attribute.value) { result.has(name) }
      }
    }
  }

  claim every mention: Mention {
    if is_default_reference(mention, rules) and (old untaken).has(mention.attribute) {
      result.has(mention.name)
        or (untaken.has(mention.attribute)
          and any given in element.attributes { given.name == mention.attribute })
    }
  }

  var names = List<Frozen<Text>>()
  for attribute in element.attributes {
    if rules.get(attribute.name) is some(rule) and rule.kind.is_reference() {
      names.append(rule.kind.names_in(attribute.value))
    }
  }

  if untaken.is_empty() { return names }
  given = element.attribute_names()
  for attribute in untaken {
    if not given.has(attribute) { names.extend(rules[attribute].default_names) }
  }

  untaken.retain(attribute => given.has(attribute))
  names
}

// An ID that's referred to, and the position of the element that has it.
data Target { name: Frozen<Text>, owner: Size, referrers: Referrers }

// The target is in the elements from `start` up to `end`, and one outside them refers to it.
spec fn is_needed(target: Target, start: Int, end: Int) -> Bool {
  start <= target.owner < end and (target.referrers.first < start or target.referrers.last >= end)
}

// `ends` are those of elements in a tree, and the targets are in the order of their owners.
spec fn are_in_order(ends: [Size], targets: [Target]) -> Bool {
  (every outer, end in ends {
    every inner in outer..min(end, ends.size) { ends[inner] <= end }
  })
    and every later, target in targets {
      target.owner < ends.size
        and every earlier in 0..later { targets[earlier].owner <= target.owner }
    }
}

// This goes from the last element to the first, with a stack that has the earliest target on top.
// If an element holds a target and all that refers to it, so do its ancestors. That target is then
// dropped, so deep nesting costs nothing more.
fn needed_ids(ends: [Size], targets: [Target]) -> List<Frozen<Text>?> {
  claim result.size == ends.size
  claim if are_in_order(ends, targets) {
    every index, end in ends {
      (result[index] is none) == every target in targets { not is_needed(target, index, end) }
    }
  }

  var needed = List<Frozen<Text>?>.filled(ends.size, none)
  var stack = List<Size>(), next = targets.size
  for index, end in reverse ends {
    invariant next <= targets.size
      and needed.size == ends.size
      and is_stack(stack, next, targets.size)

    // The later elements have their answers, and no earlier one needs what's been dropped.
    invariant if are_in_order(ends, targets) {
      (every at, target in targets { (at < next) == (target.owner < index) })
        and are_dropped_safely(stack, next, ends, targets, index)
        and every i in index..ends.size {
          (needed[i] is none) == every target in targets { not is_needed(target, i, ends[i]) }
        }
    }

    while next > 0 and targets[next - 1].owner == index {
      invariant if are_in_order(ends, targets) {
        (every at, target in targets {
          if at < next { target.owner <= index } else { target.owner >= index }
        }) and are_dropped_safely(stack, next, ends, targets, index + 1)
      }

      next -= 1
      stack.push(next)
    }

    while stack.last() is some(top) and targets[top].is_within(index, end) {
      invariant if are_in_order(ends, targets) {
        are_dropped_safely(stack, next, ends, targets, index + 1)
      }

      stack.pop()
    }

    if stack.last() is some(top) and targets[top].owner < end { needed[index] = targets[top].name }
  }

  needed
}

fn Target.is_within(self, start: Size, end: Size) -> Bool {
  @owner < end and start <= @referrers.first and @referrers.last < end
}

// The IDs that are referred to, in order.
fn targets(
  document: Document,
  ids: [Mention],
  by_name: Map<Frozen<Text>, Referrers>,
) -> List<Target> {
  proved require identifiers.have_one_default_each(ids)

  var found = List<Target>(), referrers = List<Referrers?>()
  for index, first in identifiers.first_uses(ids) {
    // A name may be very long, so it's looked up only where it's first used.
    id = ids[index]
    referrers.push(if first < index { referrers[first] } else { by_name.get(id.name) })
    if referrers[index] is some(known) {
      found.push(Target { name: id.name, owner: document.element_at(id.at), referrers: known })
    }
  }

  found
}
