// Checks each element's attributes against their rules, and finds the names that they mention.
import ./attribute_rule { AttributeRule, Kind, is_in_default, is_in_value }
import ./document { Attribute, Document, Element }
import ./dtd { AttributeRules }
import ./identifiers { Mention }
import ./messages { Problem }

const no_rules: AttributeRules = Map()

pub fn check(document: Document) -> List<Problem> {
  claim messages.suggest_nothing(result)

  var problems = List<Problem>()
  for element in document.elements {
    rules = document.dtd.attribute_rules(element.name) else no_rules
    for attribute in element.attributes {
      if complaint(element, attribute, rules) is some(message) {
        problems.push(Problem { at: attribute.at, message })
      }
    }

    for rule in omitted(element, rules, rule => rule.presence is :required) {
      message = "<{element.name}> needs the attribute {rule.name}"
      problems.push(Problem { at: element.at, message })
    }
  }

  for mention in mentions(document, [:entity, :entities]) {
    if document.dtd.entities.by_reference.get("&{mention.name.value};")?.value
        is not some(:unparsed(_)) {
      problems.push(mention.problem("which isn't declared as an unparsed entity"))
    }
  }

  problems
}

fn complaint(element: Element, attribute: Attribute, rules: AttributeRules) -> Text? {
  rule = rules.get(attribute.name)
    else return "the attribute {attribute.name} isn't declared for <{element.name}>"
  reason = try rule.complaint(rule.kind.normalize(attribute.value))
  "the attribute {attribute.name} of <{element.name}> is {reason}"
}

spec fn is_omitted(element: Element, name: Str) -> Bool {
  every attribute in element.attributes { attribute.name != name }
}

// The wanted rules whose attributes the element doesn't give.
fn omitted(
  element: Element,
  rules: AttributeRules,
  is_wanted: fn(AttributeRule) -> Bool,
) -> List<read AttributeRule> {
  from rules
  claim every rule in result {
    is_wanted(rule)
      and any name, declared in rules { identical(declared, rule) and is_omitted(element, name) }
  }

  claim every name, declared in rules {
    if is_wanted(declared) and is_omitted(element, name) {
      any rule in result { identical(declared, rule) }
    }
  }

  var found = List<read AttributeRule>()
  given = Set.of(element.attributes.map(attribute => attribute.name[..]))
  for name, rule in rules {
    if is_wanted(rule) and not given.has(name) { found.push(rule) }
  }

  found
}

// The element has the name in an attribute of one of these kinds.
pub spec fn has_mention(
  document: Document,
  element: Element,
  kinds: [Kind],
  mention: Mention,
) -> Bool {
  opaque

  document.dtd.attribute_rules(element.name) is some(rules)
    and rules.get(mention.attribute) is some(rule)
    and kinds.has(rule.kind)
    and (is_defaulted(mention, element, rule)
      or any attribute in element.attributes { is_given(mention, element, attribute, rule.kind) })
}

spec fn is_given(mention: Mention, element: Element, attribute: Attribute, kind: Kind) -> Bool {
  mention.element == element.name
    and mention.attribute == attribute.name
    and mention.at == attribute.at
    and is_in_value(mention.name, kind, attribute.value)
}

// An attribute that's left out has its default, at the element's own place.
spec fn is_defaulted(mention: Mention, element: Element, rule: AttributeRule) -> Bool {
  mention.element == element.name
    and mention.attribute == rule.name
    and mention.at == element.at
    and is_in_default(mention.name, rule.kind, rule.presence)
    and is_omitted(element, rule.name)
}

pub spec fn comes_before(first: Mention, second: Mention, found: [Mention]) -> Bool {
  any j in 0..found.size {
    found[j] == second and any i in 0..j { found[i] == first }
  }
}

// Of the first `count` elements, an earlier one's mentions come before a later one's.
pub spec fn is_in_order(found: [Mention], document: Document, count: Int, kinds: [Kind]) -> Bool {
  opaque

  count <= document.elements.size and every later in 0..count {
    every earlier in 0..later {
      every first: Mention {
        every second: Mention {
          if has_mention(document, document.elements[earlier], kinds, first)
              and has_mention(document, document.elements[later], kinds, second) {
            comes_before(first, second, found)
          }
        }
      }
    }
  }
}

// One of these elements has the name as its ID.
pub spec fn is_identifier(name: Str, document: Document, elements: [Element]) -> Bool {
  any element in elements {
    any identifier: Mention {
      identifier.name == name and has_mention(document, element, [:id], identifier)
    }
  }
}

// The names in all attributes of these kinds, element by element.
pub fn mentions(document: Document, kinds: [Kind]) -> List<Mention> {
  from document
  claim every mention: Mention {
    result.has(mention)
      == any element in document.elements { has_mention(document, element, kinds, mention) }
  }

  claim is_in_order(result, document, document.elements.size, kinds)

  var found = List<Mention>()
  for element in document.elements { found.append(mentions_in(document, element, kinds)) }

  found
}

fn mentions_in(document: Document, element: Element, kinds: [Kind]) -> List<Mention> {
  from document, element
  claim every mention: Mention {
    result.has(mention) == has_mention(document, element, kinds, mention)
  }

  rules = document.dtd.attribute_rules(element.name) else return []
  var found = given_mentions(element, rules, kinds)
  found.append(default_mentions(element, rules, kinds))
  found
}

fn given_mentions(element: Element, rules: AttributeRules, kinds: [Kind]) -> List<Mention> {
  from element
  claim every mention: Mention {
    result.has(mention)
      == (rules.get(mention.attribute) is some(rule)
        and kinds.has(rule.kind)
        and any attribute in element.attributes {
          is_given(mention, element, attribute, rule.kind)
        })
  }

  var found = List<Mention>()
  for done, attribute in element.attributes {
    invariant every mention: Mention {
      found.has(mention)
        == (rules.get(mention.attribute) is some(rule)
          and kinds.has(rule.kind)
          and any i in 0..done { is_given(mention, element, element.attributes[i], rule.kind) })
    }

    if rules.get(attribute.name) is some(rule) and kinds.has(rule.kind) {
      found.append(rule.kind.names_in(attribute.value).map(name => Mention {
        name,
        attribute: attribute.name,
        element: element.name,
        at: attribute.at,
      }))
    }
  }

  found
}

fn default_mentions(element: Element, rules: AttributeRules, kinds: [Kind]) -> List<Mention> {
  from element, rules
  proved require every name, rule in rules { rule.name == name }
  claim every mention: Mention {
    result.has(mention) == any _, rule in rules {
      kinds.has(rule.kind) and is_defaulted(mention, element, rule)
    }
  }

  wanted = omitted(element, rules, rule => rule.default_names.size > 0 and kinds.has(rule.kind))
  var found = List<Mention>()
  for done, rule in wanted {
    invariant every mention: Mention {
      found.has(mention) == any i in 0..done { is_defaulted(mention, element, wanted[i]) }
    }

    more = rule.default_names.map(name => Mention {
      name,
      attribute: rule.name,
      element: element.name,
      at: element.at,
    })

    prove every mention: Mention { more.has(mention) == is_defaulted(mention, element, rule) }
    found.append(more)
  }

  found
}

pub fn identifiers_in(document: Document) -> List<Mention> { mentions(document, [:id]) }

pub fn references_in(document: Document) -> List<Mention> {
  mentions(document, [:reference, :references])
}
