// Lists what an element's pattern allows at positions among its children.
import ./automaton { Automaton, Next, can_begin, is_next_after }
import ./content_model { ContentModel }
import ./contents
import ./document { Document, Element }
import ./dtd { Dtd }
import ./edit_steps { Step, original, repaired }
import ./messages { Refusal }
import ./patterns { Pattern, fits }
import ./selection { Selection }

// Passes `print` one line at a time.
pub fn report<E>(document: Document, selection: Selection, print: fn(Str) fails E) {
  // The answers are for this element's own declaration and children.
  claim before at_each(automaton, dtd, children) {
    document.elements.get(selection.element) is some(chosen)
      and document.dtd.elements.get(chosen.name) is some(declared)
      and contents.is_automaton_for(automaton, document.dtd, declared)
      and automaton == Frozen.of(Automaton(document.dtd.pattern_for(declared)))
      and identical(dtd, document.dtd)
      and children == document.children_of(chosen)
  }

  element = document.elements[selection.element]
  model = document.dtd.elements.get(element.name)
    else fail Refusal { at: element.at, message: "<{element.name}> isn't declared" }
  print("{element.at}: <{element.name}> is {messages.abridged(model.text)}")

  automaton = Frozen.of(Automaton(document.dtd.pattern_for(model)))
  answers = at_each(automaton, document.dtd, document.child_names(element))
  for position in selection.first..=selection.last {
    gap = document.gap(element, position)
    answer = answers[position]
    condition = if answer.needs_repair { ", once what's before is repaired" } else { "" }
    print("  {gap.at}: {gap.description}{condition}: {describe(element, model, answer.next)}")
  }
}

// With `needs_repair`, nothing could follow the earlier children as they are, and `next` is what
// may follow once the suggested edits among them are made.
data Answer { next: Next, needs_repair: Bool }

fn at_each(automaton: Frozen<Automaton>, dtd: Dtd, children: [Text]) -> List<Answer> {
  claim result.size == children.size + 1
  claim every at, answer in result {
    if answer.needs_repair {
      is_dead_end(automaton.pattern, children[..at])
    } else {
      is_next_after(automaton.pattern, children[..at], answer.next)
    }
  }

  claim every at, answer in result {
    if answer.needs_repair {
      is_next_once_repaired(
        automaton.pattern,
        contents.single_repair(automaton, dtd, children),
        at,
        answer.next,
      )
    }
  }

  as_written = automaton.next_at_each(children)
  if not as_written.any(is_nothing) {
    return as_written.map(next => Answer { next, needs_repair: false })
  }

  steps = contents.single_repair(automaton, dtd, children)
  mended = next_once_repaired(automaton, steps)
  List.filled_by(as_written.size, at => {
    needs_repair = is_nothing(as_written[at])
    Answer { next: if needs_repair { mended[at] } else { as_written[at] }, needs_repair }
  })
}

spec fn is_dead_end(pattern: Pattern, names: [Text]) -> Bool {
  not fits(pattern, names) and every name: Text { not can_begin(pattern, names + [name]) }
}

fn is_nothing(next: Next) -> Bool { next.choices.is_empty() and not next.can_end }

// What may come once the steps are taken as far as the child before this position, which is one
// among the original children. Insertions at the position itself aren't made.
spec fn is_next_once_repaired(pattern: Pattern, steps: [Step], position: Int, next: Next) -> Bool {
  any taken in 0..=steps.size {
    has_reached(steps, taken, position) and is_next_after(pattern, repaired(steps[..taken]), next)
  }
}

spec fn has_reached(steps: [Step], taken: Int, position: Int) -> Bool {
  0 <= taken <= steps.size
    and original(steps[..taken]).size == position
    and (taken == 0 or steps[taken - 1] is not :insert(_))
}

fn next_once_repaired(automaton: Automaton, steps: [Step]) -> List<Next> {
  claim result.size == original(steps).size + 1
  claim every at, next in result { is_next_once_repaired(automaton.pattern, steps, at, next) }

  var mended = List<Text>(), positions: List<Size> = [0]
  for done, step in steps {
    invariant mended == repaired(steps[..done])
      and positions.size == original(steps[..done]).size + 1
    invariant every at, position in positions {
      position <= mended.size and any taken in 0..=done {
        has_reached(steps, taken, at) and repaired(steps[..taken]) == mended[..position]
      }
    }

    if step is :keep(name) | :insert(name) { mended.push(name) }
    if step is :keep(_) | :remove(_) { positions.push(mended.size) }
  }

  found = automaton.next_at_each(mended)
  positions.map(position => found[position])
}

fn describe(element: Element, model: ContentModel, next: Next) -> Text {
  options_for(element, model, next).keys().join(", ")
}

fn options_for(element: Element, model: ContentModel, next: Next) -> Set<Text> {
  claim every option: Text {
    result.has(option)
      == ((model.allows_text() and option == "text")
        or (next.can_end and option == "</{element.name}>")
        or any plain in next.choices {
          any name in plain.names { option == "<{name}>" }
        })
  }

  var options = Set<Text>()
  if model.allows_text() { options.add("text") }
  for done, plain in next.choices {
    invariant every option: Text {
      options.has(option)
        == ((model.allows_text() and option == "text") or any i in 0..done {
          any name in next.choices[i].names { option == "<{name}>" }
        })
    }

    options.extend(plain.names.map(name => "<{name}>"))
  }

  if next.can_end { options.add("</{element.name}>") }
  options
}
