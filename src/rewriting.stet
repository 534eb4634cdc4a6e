// Makes the edits that `check` suggests, and holds back each repair that would do harm.
import ./comments
import ./contents
import ./document { Document, Element }
import ./filling { Fillings }
import ./finishing
import ./messages { Change, Location, Problem }
import ./new_ids { NewIds }
import ./patches { Original, Patch }
import ./references

// An edit that was made, or a repair that was held back.
pub data Note { at: Location, message: Text }

pub data Rewritten { bytes: List<u8>, notes: List<Note> = [], held_back: Size = 0 }

pub fn Rewritten.report(self, file: Str, problems_left: Size) -> Text {
  made = (@notes.size - @held_back).with_noun("edit", "edits")
  count = "{file}: {made} made, {problems_left.with_noun("problem", "problems")} left"
  lines = @notes.map(note => "{note.at}: {note.message}") + [count]
  lines.map(line => messages.printable(line) + "\n").join("")
}

pub data TooMuchToInsert {}

// `document` has to be what was read from `original`. With `keep_removed`, each child that's
// removed stays in its place as a comment.
pub fn rewrite(document: Document, original: Original, keep_removed: Bool = false) -> Rewritten {
  // Where all children fit, nothing is changed or refused.
  claim if every element in document.elements { not contents.needs_repair(document, element) } {
    succeeds and result.bytes == original.bytes and result.notes.is_empty()
  }

  // Nothing is changed without a word.
  claim if succeeds and result.notes.size == result.held_back { result.bytes == original.bytes }

  // With `keep_removed`, nothing that was written is taken out.
  claim before patches.apply(_, made) {
    if keep_removed {
      every patch in made { loses_nothing(document, patch.start, patch.end) }
    }
  }

  // New IDs come from one source, which knows every ID and reference of the original.
  claim NewIds.new.calls.size <= 1
  claim before NewIds.new(taken) {
    every name: Frozen<Text> {
      if references.is_in_use(name, document) { taken.has(name) }
    }
  }

  repairs = contents.check(document).filter(problem => not problem.suggestions.is_empty())
  if repairs.is_empty() { return Rewritten { bytes: copy original.bytes } }

  fillings = filling.by_element(document.dtd)
  found = references.find(document)
  editor = Editor {
    document,
    text: original.text,
    fillings,
    unwritable: filling.unwritable(fillings, original.encoding),
    needed_ids: found.needed_ids,
    removal: if keep_removed {
      :comment_out(comments.can_hold_each(original.text, document.elements))
    } else {
      :cut_out
    },
  }

  plan = editor.plan(repairs)
  if plan.work >= finishing.max_work { fail TooMuchToInsert {} }
  changes = written(plan.pieces, fillings, NewIds(found.names_in_use))
  Rewritten {
    bytes: patches.apply(original, changes),
    notes: plan.notes,
    held_back: plan.held_back,
  }
}

// The range is empty, or is just the "/>" of an element that has no end tag.
spec fn loses_nothing(document: Document, start: Int, end: Int) -> Bool {
  start == end or any element in document.elements {
    element.end_tag is none and start == element.span.closing and end == element.span.end
  }
}

// A patch, before its element is filled in.
data Piece { start: Size, end: Size, content: Content }

type Content = nothing | markup(Text) | element(Text)

// IDs are numbered in the order of the output, which isn't that of the repairs.
fn written(pieces: [Piece], fillings: Fillings, take ids: NewIds) -> List<Patch> {
  claim result.size == pieces.size
  claim every patch in result {
    any piece in pieces { patch.start == piece.start and patch.end == piece.end }
  }

  var found = List<Patch>()
  for piece in pieces.sorted_by(each => each.start) {
    text = match piece.content {
      :nothing => ""
      :markup(markup) => markup
      :element(name) => filling.markup(name, fillings, edit ids)
    }

    found.push(Patch { start: piece.start, end: piece.end, text })
  }

  found
}

// What's needed to decide on each repair.
data Editor {
  document: read Document,
  text: Str,
  fillings: read Fillings,
  unwritable: Set<Text>,
  needed_ids: [Frozen<Text>?],
  removal: Removal,
}

// `can_hold` says for each element whether a comment can hold it.
type Removal = cut_out | comment_out(can_hold: List<Bool>)

data Plan { pieces: List<Piece> = [], notes: List<Note> = [], held_back: Size = 0, work: Size = 0 }

// The repairs are in the order of their elements, so each comes before those inside it.
fn Editor.plan(self, repairs: [Problem]) -> Plan {
  proved require every repair in repairs { repair.suggestions.size > 0 }
  claim result.held_back <= result.notes.size
  claim if result.notes.size == result.held_back { result.pieces.is_empty() }
  claim if @removal is :comment_out(_) {
    every piece in result.pieces { loses_nothing(@document, piece.start, piece.end) }
  }

  ends = @document.subtree_ends()
  var plan = Plan {}, is_removed = List.filled(ends.size, false)
  for repair in repairs {
    index = @document.element_at(repair.at)
    if is_removed[index] { continue }
    parent = @document.elements[index]
    changes = repair.suggestions.map(suggestion => suggestion.change)
    pieces = @pieces_for(parent, changes) catch reason {
      plan.notes.push(Note { at: parent.at, message: "<{parent.name}> is left as it is: {reason}" })
      plan.held_back += 1
      continue
    }

    plan.pieces.append(pieces)
    for suggestion in repair.suggestions {
      is_kept = suggestion.change is :remove(_) and @removal is :comment_out(_)
      ending = if is_kept { " (kept as a comment)" } else { "" }
      plan.notes.push(Note { at: suggestion.at, message: suggestion.message + ending })
      match suggestion.change {
        :insert(name, _) => plan.work += @fillings[name].work
        :remove(position) => {
          child = parent.children[position]
          for inner in child..ends[child] { is_removed[inner] = true }
        }
      }
    }
  }

  plan
}

type HeldBack =
  | undeclared_entity(Frozen<Text>)
  | in_entity
  | unfinishable(Text)
  | referred_to(Frozen<Text>)
  | unwritable

HeldBack is Shown {
  fn text(self) -> Text {
    match self {
      :undeclared_entity(reference) => "the entity {reference.value} isn't declared"
      :in_entity => "an edit is inside an entity"
      :unfinishable(name) => "<{name}> can't be finished"
      :referred_to(id) => "the ID \"{messages.abridged(id)}\" is referred to"
      :unwritable => "it can't be written"
    }
  }
}

spec fn adds(pieces: [Piece], at: Int, markup: Str) -> Bool {
  any piece in pieces {
    piece.start == at and piece.end == at and piece.content is :markup(text) and text == markup
  }
}

// Fails with the first reason to hold the repair back, if there's one.
fn Editor.pieces_for(self, parent: Element, changes: [Change]) -> List<Piece> {
  // Nobody knows what an undeclared entity gives, so the children may be right as they are.
  claim if succeeds and @document.dtd.elements.get(parent.name)?.content is some(:elements(_)) {
    parent.undeclared_entity is none
  }

  claim if succeeds {
    every change in changes {
      match change {
        :insert(name, _) => @fillings.has(name) and not @unwritable.has(name)
        :remove(position) => @needed_ids[parent.children[position]] is none
      }
    }
  }

  // A child that's kept is one that a comment can hold, and gets both of a comment's marks.
  claim if succeeds and @removal is :comment_out(can_hold) {
    every change in changes {
      if change is :remove(position) {
        child = parent.children[position]
        span = @document.elements[child].span
        can_hold[child] and adds(result, span.start, "<!--") and adds(result, span.end, "-->")
      }
    }
  }

  claim if succeeds and @removal is :comment_out(_) {
    every piece in result {
      piece.start == piece.end
        or (parent.end_tag is none
          and piece.start == parent.span.closing
          and piece.end == parent.span.end)
    }
  }

  // With any other kind of declaration, more children could never make these fit.
  if parent.undeclared_entity is some(reference)
      and @document.dtd.elements[parent.name].content is :elements(_) {
    fail HeldBack.undeclared_entity(reference)
  }

  var pieces = List<Piece>()
  for done, change in changes {
    invariant every piece in pieces { piece.content is :nothing or piece.start == piece.end }
    invariant pieces.size == done and every i in 0..done {
      if changes[i] is :remove(position) {
        span = @document.elements[parent.children[position]].span
        pieces[i].content is :nothing
          and pieces[i].start == span.start
          and pieces[i].end == span.end
      }
    }

    pieces.push(@piece_for(parent, change) else fail HeldBack.in_entity)
  }

  for done, change in changes {
    invariant every i in 0..done {
      if changes[i] is :insert(name, _) { @fillings.has(name) }
    }

    if change is :insert(name, _) and not @fillings.has(name) { fail HeldBack.unfinishable(name) }
  }

  for change in changes {
    if change is :remove(position) and @needed_ids[parent.children[position]] is some(id) {
      fail HeldBack.referred_to(id)
    }
  }

  if changes.any(change => change is :insert(name, _) and @unwritable.has(name)) {
    fail HeldBack.unwritable
  }

  match @removal {
    :cut_out => if joins_section_end(@text, parent, pieces) { fail HeldBack.unwritable }
    :comment_out(can_hold) => {
      if changes.any(change => change is :remove(at) and not can_hold[parent.children[at]]) {
        fail HeldBack.unwritable
      }

      pieces = commented_out(pieces)
    }
  }

  if parent.end_tag is not none { return pieces }

  // All of these start at the "/>", so that they come before what's inserted after it.
  start = parent.span.closing
  pieces.insert(0, Piece { start, end: start, content: :markup(">") })
  pieces.push(Piece { start, end: parent.span.end, content: :markup("</{parent.name}>") })
  pieces
}

// Returns none if the change is inside an entity.
fn Editor.piece_for(self, parent: Element, change: Change) -> Piece? {
  if parent.span.is_in_entity() { return none }
  match change {
    :remove(position) => {
      span = @document.elements[parent.children[position]].span
      if span.is_in_entity() { return none }
      Piece { start: span.start, end: span.end, content: :nothing }
    }
    :insert(name, position) => {
      // Children that begin at the same place come from the same reference.
      start = @start_of(parent, position)
      if position > 0 and @start_of(parent, position - 1) == start { return none }
      Piece { start, end: start, content: :element(name) }
    }
  }
}

fn Editor.start_of(self, parent: Element, position: Size) -> Size {
  child = parent.children.get(position) else return parent.span.closing
  @document.elements[child].span.start
}

// Puts a comment's marks around each range that was to be cut out. The range itself is then copied
// from the file, so it keeps its own line ends.
fn commented_out(pieces: [Piece]) -> List<Piece> {
  claim every piece in pieces {
    if piece.content is :nothing {
      adds(result, piece.start, "<!--") and adds(result, piece.end, "-->")
    }
  }

  claim if every piece in pieces { piece.content is :nothing or piece.start == piece.end } {
    every piece in result { piece.start == piece.end }
  }

  var marked = List<Piece>()
  for piece in pieces {
    if piece.content is :nothing {
      marked.push(Piece { start: piece.start, end: piece.start, content: :markup("<!--") })
      marked.push(Piece { start: piece.end, end: piece.end, content: :markup("-->") })
    } else {
      marked.push(piece)
    }
  }

  marked
}

// Whether removals would bring text together as "]]>", which is only allowed to end a CDATA
// section.
fn joins_section_end(text: [u8], parent: Element, pieces: [Piece]) -> Bool {
  var joined = List<u8>()  // the end of each stretch that's been kept since the last insertion
  var from = parent.span.start
  for index, piece in pieces {
    joined.extend(text[from..piece.start].last_items(2))
    if piece.content is not :nothing { joined.clear() }
    from = piece.end
    after = text[from..(pieces.get(index + 1)?.start else parent.span.closing)]
    if concat([joined.last_items(2), after.first_items(2)]).contains("]]>") { return true }
  }

  false
}
