// Checks what each element contains, and suggests repairs.
import ./automaton { Automaton }
import ./content_model { ContentModel }
import ./document { Document, Element }
import ./dtd { Dtd }
import ./edit_search { Repairer }
import ./edit_steps { Step, edit_count, original, repaired, score }
import ./finishing { WorkByElement }
import ./graph { Search }
import ./messages { Problem }
import ./patterns { Children, fits }
import ./suggestions { describe_steps }

// The steps make the children fit the declaration, and no others do that with fewer edits.
spec fn is_shortest_repair(steps: [Step], dtd: Dtd, model: ContentModel, children: [Text]) -> Bool {
  original(steps) == children and dtd.allows(model, repaired(steps)) and every other: List<Step> {
    if original(other) == children and dtd.allows(model, repaired(other)) {
      edit_count(steps) <= edit_count(other)
    }
  }
}

// Of the repairs that make the children fit, none is better by the rule for ties.
spec fn wins_ties(steps: [Step], dtd: Dtd, model: ContentModel, children: [Text]) -> Bool {
  work = finishing.work_by_element(dtd)
  every other: List<Step> {
    if original(other) == children and dtd.allows(model, repaired(other)) {
      score(steps, work) <= score(other, work)
    }
  }
}

// The element is declared, and its children aren't ones that the declaration allows.
pub spec fn needs_repair(document: Document, element: Element) -> Bool {
  document.dtd.elements.get(element.name) is some(model)
    and not document.dtd.allows(model, document.children_of(element))
}

// The problem is at the element, and its suggestions are the edits of a shortest repair.
pub spec fn repairs(problem: Problem, document: Document, element: Element) -> Bool {
  opaque

  model = document.dtd.elements.get(element.name) else return false
  problem.at == element.at and any steps: List<Step> {
    is_shortest_repair(steps, document.dtd, model, document.children_of(element))
      and wins_ties(steps, document.dtd, model, document.children_of(element))
      and describe_steps(problem.suggestions, document, element, steps)
  }
}

pub spec fn is_needed_repair(problem: Problem, document: Document) -> Bool {
  any element in document.elements {
    needs_repair(document, element) and repairs(problem, document, element)
  }
}

pub fn check(document: Document) -> List<Problem> {
  claim every element in document.elements {
    if needs_repair(document, element) {
      any problem in result { repairs(problem, document, element) }
    }
  }

  claim every problem in result {
    problem.suggestions.is_empty() or is_needed_repair(problem, document)
  }

  // An element with no declaration has no pattern to break, but it doesn't pass as valid.
  claim if result.is_empty() {
    every element in document.elements { document.dtd.elements.has(element.name) }
  }

  // Whatever is kept from earlier elements, each repair is the one that `allowed` goes by.
  claim before children_problem(_, element, model, steps) {
    if single_repair(
      Frozen.of(Automaton(document.dtd.pattern_for(model))),
      document.dtd,
      document.child_names(element),
    ) returns expected {
      steps == expected
    }
  }

  var problems = List<Problem>()
  root = document.elements[0]
  if document.root_name is some(name) and name != root.name {
    problems.push(Problem {
      at: root.at,
      message: "the root is <{root.name}>, but the DOCTYPE says <{name}>",
    })
  }

  // Each of these is made when it's first needed, so a valid document only pays for its automata.
  var automata = Map<Str?, Frozen<Automaton>>(), repairers = Map<Str?, Repairer>()
  var work: WorkByElement? = none, search = Search()
  for done, element in document.elements {
    invariant every i in 0..done {
      if needs_repair(document, document.elements[i]) {
        any problem in problems { repairs(problem, document, document.elements[i]) }
      }
    }

    invariant every problem in problems {
      problem.suggestions.is_empty() or is_needed_repair(problem, document)
    }

    invariant if problems.is_empty() {
      every i in 0..done { document.dtd.elements.has(document.elements[i].name) }
    }

    invariant every key, automaton in automata {
      every name, model in document.dtd.elements {
        if automaton_key(name, model) == key {
          is_automaton_for(automaton, document.dtd, model)
            and automaton == Frozen.of(Automaton(document.dtd.pattern_for(model)))
        }
      }
    }

    invariant if work is some(found) { identical(found, finishing.work_by_element(document.dtd)) }
    invariant every key, repairer in repairers {
      work is some(found)
        and automata.get(key) is some(automaton)
        and repairer.automaton == automaton
        and identical(repairer.work, found)
        and identical(repairer, Repairer(automaton, found))
    }

    model = document.dtd.elements.get(element.name) else {
      problems.push(Problem { at: element.at, message: "<{element.name}> isn't declared" })
      continue
    }

    key = automaton_key(element.name, model)
    automaton =
      automata.get_or_insert_by(key, () => Frozen.of(Automaton(document.dtd.pattern_for(model))))
    children = document.child_names(element)
    if not automaton.accepts(children, edit search) {
      if work is none { work = finishing.work_by_element(document.dtd) }
      known = work else panic("it has just been found")
      repairer = repairers.get_or_insert_by(key, () => Repairer(automaton, known))
      prove identical(repairer, Repairer(automaton, known))
      problems.push(children_problem(document, element, model, repairer.shortest(children)))
    }

    if text_problem(element, model) is some(problem) { problems.push(problem) }
  }

  problems
}

// The repair that `check` suggests, for a caller that has just one element.
pub fn single_repair(automaton: Frozen<Automaton>, dtd: Dtd, children: [Text]) -> List<Step> {
  Repairer(automaton, finishing.work_by_element(dtd)).shortest(children)
}

// All that are declared ANY share one automaton, since it holds every name in the DTD.
fn automaton_key(name: Str, model: ContentModel) -> Str? {
  from name

  if model.content is :anything { none } else { name }
}

pub spec fn is_automaton_for(automaton: Automaton, dtd: Dtd, model: ContentModel) -> Bool {
  every children: Children {
    fits(automaton.pattern, children.names) == dtd.allows(model, children.names)
  }
}

fn children_problem(
  document: Document,
  element: Element,
  model: ContentModel,
  steps: [Step],
) -> Problem {
  proved require document.dtd.elements.get(element.name) == model
  proved require is_shortest_repair(steps, document.dtd, model, document.children_of(element))
  proved require wins_ties(steps, document.dtd, model, document.children_of(element))
  claim repairs(result, document, element)

  edits = suggestions.for_steps(document, element, steps)
  Problem {
    at: element.at,
    message: "the children of <{element.name}> don't fit {messages.abridged(model.text)}; the shortest repair is {edits.size.with_noun("edit", "edits")}:",
    suggestions: edits,
  }
}

fn text_problem(element: Element, model: ContentModel) -> Problem? {
  if model.content is :empty and element.has_content {
    return Problem {
      at: element.first_text else element.at,
      message: "<{element.name}> is declared EMPTY, so nothing may be in it, not even a space or a comment",
    }
  }

  if model.allows_text() { return none }
  Problem { at: try element.first_text, message: "text isn't allowed directly in <{element.name}>" }
}
