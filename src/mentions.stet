// Finds the names in ID, IDREF and ENTITY attributes, whether they're given or come from defaults.
import ./attribute_rule { AttributeRule, Kind, is_in_default, is_in_value }
import ./document { Attribute, Document, Element }
import ./dtd { AttributeRules, Dtd }
import ./messages { Location, Problem }

// A name in an attribute's value. An IDREFS attribute may have several.
pub data Mention {
  name: Frozen<Text>,
  attribute: Str,
  element: Str,
  at: Location,
  is_default: Bool = false,
}

pub fn Mention.problem(self, complaint: Str, detail: Str = "") -> Problem {
  claim reports(result, self, complaint) and result.suggestions.is_empty()

  shown = messages.abridged(@name)
  Problem {
    at: @at,
    message: "the attribute {@attribute} of <{@element}> is \"{shown}\", {complaint}{detail}",
  }
}

// The problem is at the mention, names its attribute and element, and quotes the name itself.
pub spec fn reports(problem: Problem, mention: Mention, complaint: Str) -> Bool {
  opaque

  problem.at == mention.at and any shown: Text {
    messages.is_abridgement(shown, mention.name)
      and problem.message.starts_with(
        "the attribute {mention.attribute} of <{mention.element}> is \"{shown}\", {complaint}"
      )
  }
}

// The element has the name in an attribute of one of these kinds.
pub spec fn has_mention(
  document: Document,
  element: Element,
  kinds: [Kind],
  mention: Mention,
) -> Bool {
  opaque

  document.dtd.attribute_rules(element.name) is some(rules)
    and rules.get(mention.attribute) is some(rule)
    and kinds.has(rule.kind)
    and (is_defaulted(mention, element, rule)
      or any attribute in element.attributes { is_given(mention, element, attribute, rule.kind) })
}

spec fn is_given(mention: Mention, element: Element, attribute: Attribute, kind: Kind) -> Bool {
  mention.element == element.name
    and mention.attribute == attribute.name
    and mention.at == attribute.at
    and not mention.is_default
    and is_in_value(mention.name, kind, attribute.value)
}

spec fn is_defaulted(mention: Mention, element: Element, rule: AttributeRule) -> Bool {
  is_for_omitted(mention, element)
    and mention.attribute == rule.name
    and is_in_default(mention.name, rule.kind, rule.presence)
}

// An attribute that's left out has its default, at the element's own place.
spec fn is_for_omitted(mention: Mention, element: Element) -> Bool {
  mention.element == element.name
    and mention.at == element.at
    and mention.is_default
    and every attribute in element.attributes { attribute.name != mention.attribute }
}

pub spec fn comes_before(first: Mention, second: Mention, found: [Mention]) -> Bool {
  any j in 0..found.size {
    found[j] == second and any i in 0..j { found[i] == first }
  }
}

// Of the first `count` elements, an earlier one's mentions come before a later one's.
pub spec fn is_in_order(found: [Mention], document: Document, count: Int, kinds: [Kind]) -> Bool {
  opaque

  count <= document.elements.size and every later in 0..count {
    every earlier in 0..later {
      every first: Mention {
        every second: Mention {
          if has_mention(document, document.elements[earlier], kinds, first)
              and has_mention(document, document.elements[later], kinds, second) {
            comes_before(first, second, found)
          }
        }
      }
    }
  }
}

// The names in all attributes of these kinds, element by element, but for those that are `known`.
// Each default is compared with those just once, however many elements take it.
pub fn find(document: Document, kinds: [Kind], known: Set<Frozen<Text>>) -> List<Mention> {
  from document
  claim every mention: Mention {
    result.has(mention)
      == (not known.has(mention.name)
        and any element in document.elements { has_mention(document, element, kinds, mention) })
  }

  claim if known.is_empty() { is_in_order(result, document, document.elements.size, kinds) }

  var found = List<Mention>(), by_element = Map<Str, Defaults>()
  for element in document.elements {
    invariant every name, defaults in by_element {
      are_unknown_defaults(defaults, document.dtd, name, kinds, known)
    }

    if not by_element.has(element.name) {
      by_element[element.name] = unknown_defaults(document.dtd, element.name, kinds, known)
    }

    found.append(mentions_in(document, element, kinds, known, by_element[element.name]))
  }

  found
}

// Names from the defaults of one kind of element, by attribute.
type Defaults = Map<Str, List<Frozen<Text>>>

spec fn are_unknown_defaults(
  defaults: Defaults,
  dtd: Dtd,
  element: Str,
  kinds: [Kind],
  known: Set<Frozen<Text>>,
) -> Bool {
  opaque

  every mention: Mention {
    (defaults.get(mention.attribute) is some(names) and names.has(mention.name))
      == (dtd.attribute_rules(element) is some(rules)
        and is_unknown_default(mention, rules, kinds, known))
  }
}

spec fn is_unknown_default(
  mention: Mention,
  rules: AttributeRules,
  kinds: [Kind],
  known: Set<Frozen<Text>>,
) -> Bool {
  rules.get(mention.attribute) is some(rule)
    and kinds.has(rule.kind)
    and rule.default_names.has(mention.name)
    and not known.has(mention.name)
}

fn unknown_defaults(dtd: Dtd, element: Str, kinds: [Kind], known: Set<Frozen<Text>>) -> Defaults {
  from dtd
  claim are_unknown_defaults(result, dtd, element, kinds, known)

  var defaults: Defaults = Map()
  rules = dtd.attribute_rules(element) else return defaults
  for attribute, rule in rules {
    invariant every mention: Mention {
      (defaults.get(mention.attribute) is some(found) and found.has(mention.name))
        == (not _rest.has(mention.attribute) and is_unknown_default(mention, rules, kinds, known))
    }

    if not kinds.has(rule.kind) { continue }
    names = rule.default_names.filter(name => not known.has(name))
    if names.size > 0 { defaults[attribute] = names }
  }

  defaults
}

fn mentions_in(
  document: Document,
  element: Element,
  kinds: [Kind],
  known: Set<Frozen<Text>>,
  defaults: Defaults,
) -> List<Mention> {
  from document, element
  proved require are_unknown_defaults(defaults, document.dtd, element.name, kinds, known)
  claim every mention: Mention {
    result.has(mention)
      == (not known.has(mention.name) and has_mention(document, element, kinds, mention))
  }

  rules = document.dtd.attribute_rules(element.name) else return []
  var found = given_mentions(element, rules, kinds)
  found.retain(mention => not known.has(mention.name))
  found.append(default_mentions(element, rules, defaults))
  found
}

fn given_mentions(element: Element, rules: AttributeRules, kinds: [Kind]) -> List<Mention> {
  from element
  claim every mention: Mention {
    result.has(mention)
      == (rules.get(mention.attribute) is some(rule)
        and kinds.has(rule.kind)
        and any attribute in element.attributes {
          is_given(mention, element, attribute, rule.kind)
        })
  }

  var found = List<Mention>()
  for done, attribute in element.attributes {
    invariant every mention: Mention {
      found.has(mention)
        == (rules.get(mention.attribute) is some(rule)
          and kinds.has(rule.kind)
          and any i in 0..done { is_given(mention, element, element.attributes[i], rule.kind) })
    }

    if rules.get(attribute.name) is some(rule) and kinds.has(rule.kind) {
      found.append(rule.kind.names_in(attribute.value).map(name => Mention {
        name,
        attribute: attribute.name,
        element: element.name,
        at: attribute.at,
      }))
    }
  }

  found
}

fn default_mentions(element: Element, rules: AttributeRules, defaults: Defaults) -> List<Mention> {
  from element, rules
  proved require every name, rule in rules { rule.name == name }
  claim every mention: Mention {
    result.has(mention)
      == (is_for_omitted(mention, element)
        and defaults.get(mention.attribute) is some(names)
        and names.has(mention.name))
  }

  if defaults.is_empty() { return [] }
  given = element.attribute_names()
  var found = List<Mention>()
  for attribute, names in defaults {
    invariant every mention: Mention {
      found.has(mention)
        == (is_for_omitted(mention, element)
          and not _rest.has(mention.attribute)
          and defaults.get(mention.attribute) is some(listed)
          and listed.has(mention.name))
    }

    if given.has(attribute) { continue }
    spec before = found
    rule = rules[attribute]
    for done, name in names {
      invariant every mention: Mention {
        found.has(mention)
          == (before.has(mention)
            or (is_for_omitted(mention, element)
              and mention.attribute == attribute
              and names[..done].has(mention.name)))
      }

      found.push(Mention {
        name,
        attribute: rule.name,
        element: element.name,
        at: element.at,
        is_default: true,
      })
    }
  }

  found
}
