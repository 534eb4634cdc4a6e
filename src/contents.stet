// Checks what each element contains, and suggests repairs.
import ./automaton { Automaton }
import ./content_model { ContentModel }
import ./document { Document, Element }
import ./messages { Problem, Suggestion }
import ./patterns
import ./repair { Step }

pub fn check(document: Document, edit problems: List<Problem>) {
  root = document.elements[0]
  if document.root_name is some(name) and name != root.name {
    problems.push(Problem {
      at: root.at,
      message: "the root is <{root.name}>, but the DOCTYPE says <{name}>",
    })
  }

  var automata = Map<Text, Automaton>()
  for element in document.elements {
    model = document.dtd.elements.get(element.name) else {
      problems.push(Problem { at: element.at, message: "<{element.name}> isn't declared" })
      continue
    }

    // All that are declared ANY share one automaton, since it holds every name in the DTD.
    key = if model.content is :anything { "#ANY" } else { element.name[..] }
    automaton = automata.get_or_insert_by(key, () => Automaton(document.dtd.pattern_for(model)))
    if children_problem(document, element, model, automaton) is some(problem) {
      problems.push(problem)
    }

    if text_problem(element, model) is some(problem) { problems.push(problem) }
  }
}

fn children_problem(
  document: Document,
  element: Element,
  model: ContentModel,
  automaton: Automaton,
) -> Problem? {
  claim (result is none) == patterns.fits(automaton.pattern(), document.child_names(element))

  children = document.child_names(element)
  if automaton.accepts(children) { return none }
  suggestions = describe(document, element, repair.shortest(automaton, children))
  edits = suggestions.size.with_noun("edit", "edits")
  Problem {
    at: element.at,
    message: "the children of <{element.name}> don't fit {messages.abridged(model.text)}; the shortest repair is {edits}:",
    suggestions,
  }
}

// Children are numbered from 1, as they are before any edit.
fn describe(document: Document, parent: Element, steps: [Step]) -> List<Suggestion> {
  var suggestions = List<Suggestion>(), passed: Size = 0
  for step in steps {
    match step {
      :keep(_) => passed += 1
      :remove(name) => {
        at = document.elements[parent.children[passed]].at
        passed += 1
        suggestions.push(Suggestion { at, message: "remove child {passed}, <{name}>" })
      }
      :insert(name) => suggestions.push(insertion(document, parent, name, passed))
    }
  }

  suggestions
}

fn insertion(document: Document, parent: Element, name: Text, position: Size) -> Suggestion {
  caution = if document.dtd.elements.has(name) {
    ""
  } else {
    " (the DTD has to declare <{name}> too)"
  }

  gap = document.gap(parent, position)
  Suggestion { at: gap.at, message: "insert <{name}> {gap.description}{caution}" }
}

fn text_problem(element: Element, model: ContentModel) -> Problem? {
  if model.content is :empty and element.has_content {
    return Problem {
      at: element.first_text else element.at,
      message: "<{element.name}> is declared EMPTY, so nothing may be in it, not even a space or a comment",
    }
  }

  if model.allows_text() { return none }
  Problem { at: try element.first_text, message: "text isn't allowed directly in <{element.name}>" }
}
