// The `repair` command. It makes the edits that `check` suggests, and holds back each repair that
// would do harm.
import ./comments
import ./contents
import ./document { Document }
import ./filling
import ./finishing
import ./holding_back { Judge }
import ./messages { Location, Problem, Suggestion }
import ./new_ids { NewIds }
import ./patches { Original }
import ./pieces { Piece, Removal }
import ./references

// A line of the report.
pub data Note { at: Location, message: Text }

// What became of one element's repair.
pub type Decision = made(edits: List<Note>) | held_back(Note)

// The decisions are in the order of their elements.
pub data Rewritten { bytes: List<u8>, decisions: List<Decision> = [] }

pub fn Rewritten.edit_count(self) -> Size {
  claim (result == 0) == makes_no_edit(@decisions)

  @decisions.sum(decision => if decision is :made(edits) { edits.size } else { 0 })
}

pub fn Rewritten.held_back_count(self) -> Size {
  @decisions.count(decision => decision is :held_back(_))
}

pub fn Rewritten.report(self, file: Str, problems_left: Size) -> Text {
  var lines = ""
  for decision in @decisions {
    match decision {
      :made(edits) => for note in edits { lines.add(note.line()) }
      :held_back(note) => lines.add(note.line())
    }
  }

  made = @edit_count().with_noun("edit", "edits")
  left = problems_left.with_noun("problem", "problems")
  lines.add(messages.printable("{file}: {made} made, {left} left") + "\n")
  lines
}

fn Note.line(self) -> Text { messages.printable("{@at}: {@message}") + "\n" }

pub data TooMuchToInsert {}

// `document` has to be what was read from `original`. With `keep_removed`, each child that's
// removed stays in its place as a comment.
pub fn rewrite(document: Document, original: Original, keep_removed: Bool = false) -> Rewritten {
  // Where all children fit, nothing is changed or refused.
  claim if every element in document.elements { not contents.needs_repair(document, element) } {
    succeeds and result.bytes == original.bytes and result.decisions.is_empty()
  }

  // Nothing is changed without a word.
  claim if succeeds and makes_no_edit(result.decisions) { result.bytes == original.bytes }

  // With `keep_removed`, nothing that was written is taken out.
  claim before patches.apply(_, made) {
    if keep_removed {
      every patch in made { loses_nothing(document, patch.start, patch.end) }
    }
  }

  // New IDs come from one source, which knows every ID and reference of the original.
  claim NewIds.new.calls.size <= 1
  claim before NewIds.new(taken) {
    every name: Frozen<Text> {
      if references.is_in_use(name, document) { taken.has(name) }
    }
  }

  var repairs = contents.check(document)
  repairs.retain(problem => not problem.suggestions.is_empty())
  if repairs.is_empty() { return Rewritten { bytes: copy original.bytes } }

  fillings = filling.by_element(document.dtd)
  found = references.find(document)
  judge = Judge {
    document,
    text: original.text,
    fillings,
    unwritable: filling.unwritable(fillings, original.encoding),
    needed_ids: found.needed_ids,
    removal: if keep_removed {
      :comment_out(comments.can_hold_each(original.text, document.elements))
    } else {
      :cut_out
    },
  }

  plan = plan_for(repairs, judge)
  if plan.work >= finishing.max_work { fail TooMuchToInsert {} }
  changes = pieces.written(plan.pieces, fillings, NewIds(found.names_in_use))
  Rewritten { bytes: patches.apply(original, changes), decisions: take plan.decisions }
}

// The range is empty, or is just the "/>" of an element that has no end tag.
spec fn loses_nothing(document: Document, start: Int, end: Int) -> Bool {
  start == end or any element in document.elements {
    element.end_tag is none and start == element.span.closing and end == element.span.end
  }
}

data Plan { pieces: List<Piece> = [], decisions: List<Decision> = [], work: Size = 0 }

spec fn makes_no_edit(decisions: [Decision]) -> Bool {
  every decision in decisions {
    if decision is :made(edits) { edits.is_empty() }
  }
}

// The repairs are in the order of their elements, so each comes before those inside it.
fn plan_for(take repairs: List<Problem>, judge: Judge) -> Plan {
  proved require every repair in repairs { repair.suggestions.size > 0 }
  claim before pieces.for_repair(_, parent, changes, _) { judge.is_harmless(parent, changes) }
  claim if makes_no_edit(result.decisions) { result.pieces.is_empty() }
  claim if judge.removal is :comment_out(_) {
    every piece in result.pieces { loses_nothing(judge.document, piece.start, piece.end) }
  }

  ends = judge.document.subtree_ends()
  var plan = Plan {}, is_removed = List.filled(ends.size, false)
  for repair in take repairs {
    index = judge.document.element_at(repair.at)
    if is_removed[index] { continue }
    parent = judge.document.elements[index]
    changes = repair.suggestions.map(suggestion => suggestion.change)
    if judge.first_reason(parent, changes) is some(reason) {
      message = "<{parent.name}> is left as it is: {reason}"
      plan.decisions.push(:held_back(Note { at: parent.at, message }))
      continue
    }

    plan.pieces.append(pieces.for_repair(judge.document, parent, changes, judge.removal))
    plan.decisions.push(:made(repair.suggestions.map(each => note_for(each, judge.removal))))
    for change in changes {
      match change {
        :insert(name, _) => plan.work += judge.fillings[name].work
        :remove(position) => {
          child = parent.children[position]
          for inner in child..ends[child] { is_removed[inner] = true }
        }
      }
    }
  }

  plan
}

fn note_for(suggestion: Suggestion, removal: Removal) -> Note {
  is_kept = suggestion.change is :remove(_) and removal is :comment_out(_)
  ending = if is_kept { " (kept as a comment)" } else { "" }
  Note { at: suggestion.at, message: suggestion.message + ending }
}
