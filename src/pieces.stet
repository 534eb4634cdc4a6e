// Turns a repair's changes into patches to the document's text.
import ./document { Document, Element, Span }
import ./filling { Fillings }
import ./messages { Change }
import ./new_ids { NewIds }
import ./patches { Patch }

// What becomes of a removed child. `can_hold` says for each element whether a comment can hold it.
pub type Removal = cut_out | comment_out(can_hold: List<Bool>)

// A patch, before its element is filled in.
pub data Piece { start: Size, end: Size, content: Content }

pub type Content = markup(Text) | element(Text)

fn markup_at(at: Size, markup: Str) -> Piece {
  Piece { start: at, end: at, content: :markup(markup) }
}

spec fn adds(pieces: [Piece], at: Int, markup: Str) -> Bool {
  any piece in pieces {
    piece.start == at and piece.end == at and piece.content is :markup(text) and text == markup
  }
}

// If the change removes a child, that gets both of a comment's marks.
spec fn is_kept(pieces: [Piece], document: Document, parent: Element, change: Change) -> Bool {
  :remove(position) = change else return true
  parent.children.get(position) is some(index)
    and document.elements.get(index) is some(child)
    and adds(pieces, child.span.start, "<!--")
    and adds(pieces, child.span.end, "-->")
}

// None of the changes may be inside an entity.
pub fn for_repair(
  document: Document,
  parent: Element,
  changes: [Change],
  removal: Removal,
) -> List<Piece> {
  claim if removal is :comment_out(_) {
    every change in changes { is_kept(result, document, parent, change) }
  }

  // With comments, nothing is taken out but the parent's "/>".
  claim if removal is :comment_out(_) {
    every piece in result {
      piece.start == piece.end
        or (parent.end_tag is none
          and piece.start == parent.span.closing
          and piece.end == parent.span.end)
    }
  }

  var pieces = List<Piece>()
  for change in changes {
    match change {
      :insert(name, position) => {
        at = document.offset_before(parent, position)
        pieces.push(Piece { start: at, end: at, content: :element(name) })
      }
      :remove(position) => add_removal(edit pieces, document.child_span(parent, position), removal)
    }
  }

  if parent.end_tag is none { add_end_tag(edit pieces, parent) }
  pieces
}

fn add_removal(edit pieces: List<Piece>, child: Span, removal: Removal) {
  match removal {
    :cut_out => pieces.push(Piece { start: child.start, end: child.end, content: :markup("") })

    // The child itself is copied from the file, so it keeps its own line ends.
    :comment_out(_) => {
      pieces.push(markup_at(child.start, "<!--"))
      pieces.push(markup_at(child.end, "-->"))
    }
  }
}

// Opens a tag such as <list/> around the pieces. All of them start at its "/>", so that they come
// before what's inserted after it.
fn add_end_tag(edit pieces: List<Piece>, parent: Element) {
  start = parent.span.closing
  pieces.insert(0, markup_at(start, ">"))
  pieces.push(Piece { start, end: parent.span.end, content: :markup("</{parent.name}>") })
}

// IDs are numbered in the order of the output, which isn't that of the repairs.
pub fn written(pieces: [Piece], fillings: Fillings, take ids: NewIds) -> List<Patch> {
  claim result.size == pieces.size
  claim every patch in result {
    any piece in pieces { patch.start == piece.start and patch.end == piece.end }
  }

  var found = List<Patch>()
  for piece in pieces.sorted_by(each => each.start) {
    text = match piece.content {
      :markup(markup) => markup
      :element(name) => filling.markup(name, fillings, edit ids)
    }

    found.push(Patch { start: piece.start, end: piece.end, text })
  }

  found
}
