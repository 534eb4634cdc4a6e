// Lists what an element's pattern allows at positions among its children.
import ./automaton { Automaton, Next, can_begin, is_next_after }
import ./content_model { ContentModel }
import ./document { Document, Element }
import ./messages { Refusal }
import ./patterns { Pattern, fits }
import ./repair
import ./selection { Selection }

// Passes `print` one line at a time.
pub fn report<E>(document: Document, selection: Selection, print: fn(Str) fails E) {
  element = document.elements[selection.element]
  model = document.dtd.elements.get(element.name)
    else fail Refusal { at: element.at, message: "<{element.name}> isn't declared" }
  print("{element.at}: <{element.name}> is {messages.abridged(model.text)}")

  answers = at_each(Automaton(document.dtd.pattern_for(model)), document.child_names(element))
  for position in selection.first..=selection.last {
    gap = document.gap(element, position)
    answer = answers[position]
    condition = if answer.needs_repair { ", once what's before is repaired" } else { "" }
    print("  {gap.at}: {gap.description}{condition}: {describe(element, model, answer.next)}")
  }
}

// With `needs_repair`, nothing could follow the earlier children as they are, and `next` is what
// may follow once the suggested edits among them are made.
data Answer { next: Next, needs_repair: Bool }

fn at_each(automaton: Automaton, children: [Text]) -> List<Answer> {
  claim result.size == children.size + 1
  claim every at, answer in result {
    if answer.needs_repair {
      is_dead_end(automaton.pattern(), children[..at])
    } else {
      is_next_after(automaton.pattern(), children[..at], answer.next)
    }
  }

  as_written = automaton.next_at_each(children)
  if not as_written.any(is_nothing) {
    return as_written.map(next => Answer { next, needs_repair: false })
  }

  mended = next_once_repaired(automaton, children)
  List.filled_by(as_written.size, at => {
    needs_repair = is_nothing(as_written[at])
    Answer { next: if needs_repair { mended[at] } else { as_written[at] }, needs_repair }
  })
}

spec fn is_dead_end(pattern: Pattern, names: [Text]) -> Bool {
  not fits(pattern, names) and every name: Text { not can_begin(pattern, names + [name]) }
}

fn is_nothing(next: Next) -> Bool { next.choices.is_empty() and not next.can_end }

// Positions are those among the original children. Insertions at a position itself aren't made.
fn next_once_repaired(automaton: Automaton, children: [Text]) -> List<Next> {
  var mended = List<Text>(), positions: List<Size> = [0]
  for step in repair.shortest(automaton, children) {
    if step is :keep(name) | :insert(name) { mended.push(name) }
    if step is :keep(_) | :remove(_) { positions.push(mended.size) }
  }

  found = automaton.next_at_each(mended)
  positions.map(position => found[position])
}

fn describe(element: Element, model: ContentModel, next: Next) -> Text {
  var options = Set<Text>()
  if model.allows_text() { options.add("text") }
  for names in next.choices { options.extend(names.map(name => "<{name}>")) }
  if next.can_end { options.add("</{element.name}>") }
  options.keys().join(", ")
}
