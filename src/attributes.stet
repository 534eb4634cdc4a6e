// Checks each element's attributes against their rules.
import ./attribute_rule { AttributeRule }
import ./document { Document, Element }
import ./dtd { AttributeRules, Dtd }
import ./messages { Location, Problem }

// A declared attribute's normalized value, which is given in the tag or else is the default.
data Use { rule: read AttributeRule, element: Str, value: Text, at: Location }

fn Use.problem(self, complaint: Str) -> Problem {
  Problem { at: @at, message: "the attribute {@rule.name} of <{@element}> is {complaint}" }
}

pub fn check(document: Document, edit problems: List<Problem>) {
  no_rules: AttributeRules = Map()
  for element in document.elements {
    rules = document.dtd.attribute_rules(element.name) else no_rules
    uses = given(element, rules, edit problems) + defaulted(element, rules, edit problems)
    for use in uses { check_entities(document.dtd, use, edit problems) }
  }
}

fn given(element: Element, rules: AttributeRules, edit problems: List<Problem>) -> List<Use> {
  from element, rules

  var uses = List<Use>()
  for attribute in element.attributes {
    rule = rules.get(attribute.name) else {
      message = "the attribute {attribute.name} isn't declared for <{element.name}>"
      problems.push(Problem { at: attribute.at, message })
      continue
    }

    use = Use {
      rule,
      element: element.name,
      value: rule.kind.normalize(attribute.value),
      at: attribute.at,
    }

    if rule.presence is :fixed(fixed) and use.value != fixed {
      problems.push(
        use.problem(
          "\"{messages.abridged(use.value)}\", but is fixed as \"{messages.abridged(fixed)}\""
        )
      )
    } else if rule.complaint(use.value) is some(complaint) {
      problems.push(use.problem(complaint))
    }

    uses.push(use)
  }

  uses
}

// Leaves out CDATA, about which there's nothing more to check. The form of a default was checked
// with its declaration.
fn defaulted(element: Element, rules: AttributeRules, edit problems: List<Problem>) -> List<Use> {
  from element, rules

  var uses = List<Use>()
  given_names = Set.of(element.attributes.map(attribute => attribute.name[..]))
  for name, rule in rules {
    if rule.presence is :implied or given_names.has(name) { continue }
    if rule.presence is :required {
      problems.push(Problem {
        at: element.at,
        message: "<{element.name}> needs the attribute {name}",
      })
    } else if rule.kind is not :text and rule.default_value() is some(value) {
      uses.push(Use { rule, element: element.name, value, at: element.at })
    }
  }

  uses
}

fn check_entities(dtd: Dtd, use: Use, edit problems: List<Problem>) {
  if use.rule.kind is not :entity | :entities { return }
  for name in use.value.words() {
    if dtd.entities.by_reference.get("&{name};")?.value is not some(:unparsed(_)) {
      problems.push(use.problem("\"{name}\", which isn't declared as an unparsed entity"))
    }
  }
}
