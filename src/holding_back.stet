// The five reasons for which `repair` leaves an element as it is.
import ./document { Document, Element }
import ./filling { Fillings }
import ./messages { Change }
import ./pieces { Removal }

pub type Reason =
  | undeclared_entity(Frozen<Text>)
  | in_entity
  | unfinishable(Text)
  | referred_to(Frozen<Text>)
  | unwritable

pub Reason is Shown {
  fn text(self) -> Text {
    match self {
      :undeclared_entity(reference) => "the entity {reference.value} isn't declared"
      :in_entity => "an edit is inside an entity"
      :unfinishable(name) => "<{name}> can't be finished"
      :referred_to(id) => "the ID \"{messages.abridged(id)}\" is referred to"
      :unwritable => "it can't be written"
    }
  }
}

// What's needed to decide on each repair.
pub data Judge {
  document: read Document,
  text: Str,
  fillings: read Fillings,
  unwritable: Set<Text>,
  needed_ids: [Frozen<Text>?],
  removal: Removal,
}

// The repair does none of the harm that the reasons are there to prevent.
pub spec fn Judge.is_harmless(self, parent: Element, changes: [Change]) -> Bool {
  // Nobody knows what an undeclared entity gives, so the children may be right as they are.
  has_pattern = @document.dtd.elements.get(parent.name)?.content is some(:elements(_))
  if has_pattern and parent.undeclared_entity is not none { return false }
  every change in changes { @spares_ids(parent, change) and @is_writable(parent, change) }
}

spec fn Judge.spares_ids(self, parent: Element, change: Change) -> Bool {
  :remove(position) = change else return true
  parent.children.get(position) is some(child) and @needed_ids.get(child) is some(none)
}

spec fn Judge.is_writable(self, parent: Element, change: Change) -> Bool {
  match change {
    :insert(name, _) => @fillings.has(name) and not @unwritable.has(name)
    :remove(position) => if @removal is :comment_out(can_hold) {
      parent.children.get(position) is some(child) and can_hold.get(child) == true
    }
  }
}

// Returns none if the repair can be made.
pub fn Judge.first_reason(self, parent: Element, changes: [Change]) -> Reason? {
  claim if result is none { @is_harmless(parent, changes) }

  if @unknown_content(parent) is some(reference) { return :undeclared_entity(reference) }
  if changes.any(change => @is_in_entity(parent, change)) { return :in_entity }
  if @first_unfinishable(changes) is some(name) { return :unfinishable(name) }
  if @first_needed_id(parent, changes) is some(id) { return :referred_to(id) }
  if not @can_write(parent, changes) { return :unwritable }
  none
}

// An undeclared entity that might give the children that are missing. Without a pattern of
// elements, more children could never make these fit.
fn Judge.unknown_content(self, parent: Element) -> Frozen<Text>? {
  reference = try parent.undeclared_entity
  if @document.dtd.elements[parent.name].content is :elements(_) { reference } else { none }
}

fn Judge.is_in_entity(self, parent: Element, change: Change) -> Bool {
  parent.span.is_in_entity() or match change {
    :remove(position) => @document.child_span(parent, position).is_in_entity()

    // Children that begin at the same place come from the same reference.
    :insert(_, position) => position > 0
      and @document.offset_before(parent, position - 1) == @document.offset_before(parent, position)
  }
}

fn Judge.first_unfinishable(self, changes: [Change]) -> Text? {
  claim if result is none {
    every change in changes {
      if change is :insert(name, _) { @fillings.has(name) }
    }
  }

  for change in changes {
    if change is :insert(name, _) and not @fillings.has(name) { return name }
  }

  none
}

fn Judge.first_needed_id(self, parent: Element, changes: [Change]) -> Frozen<Text>? {
  claim if result is none {
    every change in changes { @spares_ids(parent, change) }
  }

  for change in changes {
    if change is :remove(position) and @needed_ids[parent.children[position]] is some(id) {
      return id
    }
  }

  none
}

// Whether the encoding has every name, and the result would be well-formed.
fn Judge.can_write(self, parent: Element, changes: [Change]) -> Bool {
  if changes.any(change => change is :insert(name, _) and @unwritable.has(name)) { return false }
  match @removal {
    :cut_out => not @joins_section_end(parent, changes)
    :comment_out(can_hold) =>
      not changes.any(change => change is :remove(at) and not can_hold[parent.children[at]])
  }
}

// Whether cutting children out would bring text together as "]]>", which is only allowed to end a
// CDATA section.
fn Judge.joins_section_end(self, parent: Element, changes: [Change]) -> Bool {
  text = @text.bytes
  var joined = List<u8>()  // the end of each stretch that's been kept since the last insertion
  var from = parent.span.start
  for index, change in changes {
    start = @document.offset_before(parent, change.position())
    joined.extend(text[from..start].last_items(2))
    match change {
      :remove(position) => from = @document.child_span(parent, position).end
      :insert(_, _) => {
        joined.clear()
        from = start
      }
    }

    next = changes.get(index + 1)?.position() else parent.children.size
    after = text[from..@document.offset_before(parent, next)]
    if concat([joined.last_items(2), after.first_items(2)]).contains("]]>") { return true }
  }

  false
}
