// Checks each element's attributes against their rules, and finds the names that they mention.
import ./attribute_rule { AttributeRule, Kind }
import ./document { Attribute, Document, Element }
import ./dtd { AttributeRules }
import ./identifiers { Mention }
import ./messages { Problem }

const no_rules: AttributeRules = Map()

pub fn check(document: Document) -> List<Problem> {
  claim messages.suggest_nothing(result)

  var problems = List<Problem>()
  for element in document.elements {
    rules = document.dtd.attribute_rules(element.name) else no_rules
    for attribute in element.attributes {
      if complaint(element, attribute, rules) is some(message) {
        problems.push(Problem { at: attribute.at, message })
      }
    }

    for rule in omitted(element, rules, rule => rule.presence is :required) {
      message = "<{element.name}> needs the attribute {rule.name}"
      problems.push(Problem { at: element.at, message })
    }
  }

  for mention in mentions(document, [:entity, :entities]) {
    if document.dtd.entities.by_reference.get("&{mention.name};")?.value is not some(:unparsed(_)) {
      problems.push(mention.problem("which isn't declared as an unparsed entity"))
    }
  }

  problems
}

fn complaint(element: Element, attribute: Attribute, rules: AttributeRules) -> Text? {
  rule = rules.get(attribute.name)
    else return "the attribute {attribute.name} isn't declared for <{element.name}>"
  reason = try rule.complaint(rule.kind.normalize(attribute.value))
  "the attribute {attribute.name} of <{element.name}> is {reason}"
}

// The wanted rules whose attributes the element doesn't give.
fn omitted(
  element: Element,
  rules: AttributeRules,
  is_wanted: fn(AttributeRule) -> Bool,
) -> List<read AttributeRule> {
  from rules

  var found = List<read AttributeRule>()
  given = Set.of(element.attributes.map(attribute => attribute.name[..]))
  for name, rule in rules {
    if is_wanted(rule) and not given.has(name) { found.push(rule) }
  }

  found
}

pub fn identifiers_in(document: Document) -> List<Mention> { mentions(document, [:id]) }

pub fn references_in(document: Document) -> List<Mention> {
  mentions(document, [:reference, :references])
}

// The names in all attributes of these kinds, whether they're given or are defaults.
fn mentions(document: Document, kinds: [Kind]) -> List<Mention> {
  from document

  var found = List<Mention>()
  for element in document.elements {
    rules = document.dtd.attribute_rules(element.name) else continue
    for attribute in element.attributes {
      if rules.get(attribute.name) is some(rule) and kinds.has(rule.kind) {
        for name in rule.kind.names_in(attribute.value) {
          found.push(Mention {
            name,
            attribute: rule.name,
            element: element.name,
            at: attribute.at,
          })
        }
      }
    }

    for rule in omitted(
      element,
      rules,
      rule => rule.default_names.size > 0 and kinds.has(rule.kind),
    ) {
      for name in rule.default_names {
        found.push(Mention { name, attribute: rule.name, element: element.name, at: element.at })
      }
    }
  }

  found
}
