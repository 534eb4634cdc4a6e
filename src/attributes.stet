// Checks each element's attributes against their rules.
import ./document { Attribute, Document, Element }
import ./dtd { AttributeRules }
import ./mentions
import ./messages { Problem }

const no_rules: AttributeRules = Map()

pub fn check(document: Document) -> List<Problem> {
  claim messages.suggest_nothing(result)

  required = document.dtd.attributes_where(rule => rule.presence is :required)
  var problems = List<Problem>()
  for element in document.elements {
    rules = document.dtd.attribute_rules(element.name) else no_rules
    for attribute in element.attributes {
      if complaint(element, attribute, rules) is some(message) {
        problems.push(Problem { at: attribute.at, message })
      }
    }

    for name in element.omitted(required) {
      message = "<{element.name}> needs the attribute {name}"
      problems.push(Problem { at: element.at, message })
    }
  }

  unparsed = document.dtd.entities.unparsed_names()
  for mention in mentions.find(document, [:entity, :entities], unparsed) {
    problems.push(mention.problem("which isn't declared as an unparsed entity"))
  }

  problems
}

fn complaint(element: Element, attribute: Attribute, rules: AttributeRules) -> Text? {
  rule = rules.get(attribute.name)
    else return "the attribute {attribute.name} isn't declared for <{element.name}>"
  reason = try rule.complaint(rule.kind.normalize(attribute.value))
  "the attribute {attribute.name} of <{element.name}> is {reason}"
}
