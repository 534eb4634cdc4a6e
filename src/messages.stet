// Places in a file, and the messages that are tied to them.

// Inside an internal entity, this is the place of the outermost reference in the file, and `entity`
// is the innermost one. `order` counts the bytes read so far, to put messages in order.
pub data Location {
  file: Frozen<Text>,
  line: Size = 1,
  column: Size = 1,
  entity: Frozen<Text>? = none,
  order: Size = 0,
}

pub Location is Shown {
  fn text(self) -> Text {
    place = "{@file.value}:{@line}:{@column}"
    if @entity is some(entity) { "{place} (in {entity.value})" } else { place }
  }
}

pub fn start_of(file: Str) -> Location { Location { file: Frozen.of("{file}") } }

// Moves past some UTF-8 text. A column counts characters.
pub fn Location.pass(edit self, text: [u8]) {
  for byte in text {
    if byte == '\n' {
      @line += 1
      @column = 1
    } else if byte is not 0x80..=0xBF {
      @column += 1
    }
  }
}

// A reason that a document can't be checked at all.
pub data Refusal { at: Location, message: Text }

pub Refusal is Shown {
  fn text(self) -> Text { "{@at}: {@message}" }
}

// A way in which a document or its DTD is invalid. Checking goes on after one.
pub data Problem { at: Location, message: Text, suggestions: List<Suggestion> = [] }

pub data Suggestion { at: Location, message: Text, change: Change }

// `position` children come before the change, as they are before any is made.
pub type Change = insert(name: Text, position: Size) | remove(position: Size)

pub fn Change.position(self) -> Size {
  match self {
    :insert(_, position) | :remove(position) => position
  }
}

pub spec fn suggest_nothing(problems: [Problem]) -> Bool {
  every problem in problems { problem.suggestions.is_empty() }
}

pub fn not_standalone(purpose: Str) -> Text {
  "the document says that it's standalone, but needs an external declaration {purpose}"
}

const max_shown_chars = 160

// All of a text of up to 160 characters, or else its first 160 and "...".
pub spec fn is_abridgement(shown: Str, text: Str) -> Bool {
  if text.char_count() <= 160 { return shown == text }
  any start: Text {
    text.starts_with(start) and start.char_count() == 160 and shown == "{start}..."
  }
}

// Shortens a pattern or a value, which may be very long, and may be shown in many messages.
pub fn abridged(text: Str) -> Text {
  claim is_abridgement(result, text)

  start = text.first_chars(max_shown_chars)
  if start.size < text.size { "{start}..." } else { start }
}

// Escapes what would break a line or be acted on by a terminal, as XML would write it.
pub fn printable(text: Str) -> Text {
  var line = ""
  for c in text.chars {
    if Int(c) < 0x20 or c.is_unsafe_to_print() {
      line.add("&#{Int(c)};")
    } else {
      line.push_char(c)
    }
  }

  line
}
