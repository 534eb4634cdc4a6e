// Puts a repair's steps into words, each with its place.
import ./document { Document, Element }
import ./edit_steps { Step, edit_count, original }
import ./messages { Suggestion }

// There's one suggestion for each edit, in order, and no other.
pub spec fn describe_steps(
  suggestions: [Suggestion],
  document: Document,
  parent: Element,
  steps: [Step],
) -> Bool {
  step = steps.last() else return suggestions.size == 0
  earlier = steps[..steps.size - 1]
  if step is :keep(_) {
    return describe_steps(suggestions, document, parent, earlier)
  }

  suggestion = suggestions.last() else return false
  describe_steps(suggestions[..suggestions.size - 1], document, parent, earlier)
    and describes_edit(suggestion, document, parent, step, original(earlier).size)
}

// `passed` children come before the edit. Children are numbered from 1, as they are before any
// edit.
spec fn describes_edit(
  suggestion: Suggestion,
  document: Document,
  parent: Element,
  step: Step,
  passed: Int,
) -> Bool {
  opaque

  is_same_change = match suggestion.change {
    :insert(name, position) => step == :insert(name) and position == passed
    :remove(position) => step is :remove(_) and position == passed
  }

  if not is_same_change { return false }
  if parent.children.get(passed) is some(index) {
    next = document.elements.get(index) else return false
    suggestion.at == next.at and match step {
      :keep(_) => false
      :remove(name) => suggestion.message == "remove child {passed + 1}, <{name}>"
      :insert(name) =>
        suggestion.message.starts_with("insert <{name}> before child {passed + 1}, <{next.name}>")
    }
  } else {
    suggestion.at == (parent.end_tag else parent.at)
      and step is :insert(name)
      and suggestion.message.starts_with("insert <{name}> at the end")
  }
}

pub fn for_steps(document: Document, parent: Element, steps: [Step]) -> List<Suggestion> {
  claim describe_steps(result, document, parent, steps) and result.size == edit_count(steps)

  var suggestions = List<Suggestion>(), passed: Size = 0
  for done, step in steps {
    invariant passed == original(steps[..done]).size

    // The suggestions so far are those of the steps so far.
    invariant describe_steps(suggestions, document, parent, steps[..done])

    match step {
      :keep(_) => passed += 1
      :remove(name) => {
        suggestions.push(removal(document, parent, name, passed))
        passed += 1
      }
      :insert(name) => suggestions.push(insertion(document, parent, name, passed))
    }
  }

  suggestions
}

fn removal(document: Document, parent: Element, name: Text, position: Size) -> Suggestion {
  claim describes_edit(result, document, parent, :remove(name), position)

  at = document.elements[parent.children[position]].at
  Suggestion { at, message: "remove child {position + 1}, <{name}>", change: :remove(position) }
}

fn insertion(document: Document, parent: Element, name: Text, position: Size) -> Suggestion {
  claim describes_edit(result, document, parent, :insert(name), position)

  caution = if document.dtd.elements.has(name) {
    ""
  } else {
    " (the DTD has to declare <{name}> too)"
  }

  gap = document.gap(parent, position)
  Suggestion {
    at: gap.at,
    message: "insert <{name}> {gap.description}{caution}",
    change: :insert(name, position),
  }
}
