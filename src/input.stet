// The text that's being read: a file, and on top of it the entities that are being expanded.
// Reading stops at the end of each of these until `leave` is called, so no token can span two of
// them.
import ./characters
import ./encoding
import ./expansion { Expansion, Refused, tells_of_excess, tells_of_recursion }
import ./local_files { Unreadable }
import ./messages { Location, Problem, Refusal }

// `is_external` is false for the document and for the internal entities that it refers to.
type Frame {
  text: Frozen<Text>,
  number: Size = 0,
  offset: Size = 0,
  location: Location,
  is_external: Bool = false,
  reference: Frozen<Text>? = none,  // none for the document and the DTD's own file
} where offset <= text.size

spec fn Frame.unread(self) -> Int { @text.size - @offset }

spec fn Frame.references(self) -> [Text] {
  if @reference is some(reference) { [reference.value] } else { [] }
}

// The texts of entities' files, by path.
pub type FileTexts = Map<Text, Frozen<Text>>

spec data Total { bytes: Int }

pub type Input {
  frame: Frame,
  outer: List<Frame> = [],
  expansion: Expansion,
  bytes_read: Size = 0,
  own_size: ProofOnly<Total>,  // of the document and the DTD's own file
  texts_entered: Size = 0,
  pub readonly file_texts: FileTexts,  // so that an entity's file is read only once
  pub is_standalone: Bool = false,
  pub declaration_depth: Size = 0,  // where the DTD's current declaration began
  pub readonly problems: List<Problem> = [],
  pub readonly file_exits: List<Location> = [],  // where reading left a file for another
}
  // The chain has just the entities whose texts are open, so none is ever open twice.
  claim @expansion.chain == @outer.flat_map(frame => frame.references()) + @frame.references()

  // Each byte of an entity is counted once for each use, so what's read never passes the limit.
  claim @bytes_read + @frame.unread() + @outer.sum(frame => frame.unread())
    == @own_size.bytes + @expansion.total
  claim @bytes_read <= @own_size.bytes + @expansion.limit
  claim every method { @expansion.limit == old @expansion.limit }
  claim every method except [enter_dtd, push] { @own_size.bytes == old @own_size.bytes }

  claim messages.suggest_nothing(@problems)

pub fn Input.new(
  file: Str,
  take text: Frozen<Text>,
  expansion_limit: Size,
  take file_texts: FileTexts = Map(),
) -> Input {
  claim result.expansion.limit == expansion_limit and result.own_size.bytes == (old text).size

  Input {
    own_size: proof_only(Total { bytes: text.size }),
    frame: Frame { text, location: messages.start_of(file) },
    expansion: Expansion(expansion_limit),
    file_texts,
  }
}

pub fn Input.rest(self) -> Str { @frame.text.value[@frame.offset..] }

pub fn Input.peek(self) -> u8? { @frame.text.get(@frame.offset) }

pub fn Input.is_at(self, text: Str) -> Bool { @rest().starts_with(text) }

pub fn Input.is_at_end(self) -> Bool { @frame.offset == @frame.text.size }

pub fn Input.depth(self) -> Size { @outer.size }

// How much of the innermost text has been read.
pub fn Input.offset(self) -> Size { @frame.offset }

// The references that are being expanded, from the outermost.
pub fn Input.chain(self) -> [Text] { @expansion.chain }

// Differs for each use of each entity.
pub fn Input.text_number(self) -> Size { @frame.number }

pub fn Input.is_external(self) -> Bool { @frame.is_external }

// As XML uses the word, that's any declaration but those directly in the DOCTYPE.
pub fn Input.is_in_external_declaration(self) -> Bool { @declaration_depth > 0 }

pub fn Input.here(self) -> Location { Location { ..@frame.location, order: @bytes_read } }

pub fn Input.refusal(self, message: Str) -> Refusal { Refusal { at: @here(), message } }

pub fn Input.report(edit self, at: Location, message: Str) {
  @problems.push(Problem { at, message })
}

pub fn Input.advance(edit self, size: Size) {
  end = @frame.offset + size
  if @frame.location.entity is none { @frame.location.pass(@frame.text.bytes[@frame.offset..end]) }
  @frame.offset = end
  @bytes_read += size
}

pub fn Input.take_bytes(edit self, size: Size) -> Text {
  text = copy @rest()[..size]
  @advance(size)
  text
}

pub fn Input.eat(edit self, text: Str) -> Bool {
  if not @is_at(text) { return false }
  @advance(text.size)
  true
}

pub fn Input.demand(edit self, text: Str) {
  if not @eat(text) { fail @refusal("expected \"{text}\"") }
}

// Returns whether there was any.
pub fn Input.skip_space(edit self) -> ignorable Bool {
  size = @rest().bytes.skip(0, characters.spaces)
  @advance(size)
  size > 0
}

pub fn Input.name(edit self) -> Text {
  size = characters.name_size(@rest())
  if size == 0 { fail @refusal("expected a name") }
  @take_bytes(size)
}

pub fn Input.token(edit self) -> Text {
  size = characters.token_size(@rest())
  if size == 0 { fail @refusal("expected a name token") }
  @take_bytes(size)
}

// Returns all before the next `end`, and moves past that too.
pub fn Input.until(edit self, end: Str) -> Text {
  size = @rest().bytes.find_bytes(end) else fail @refusal("this is never closed by {end}")
  text = @take_bytes(size)
  @advance(end.size)
  text
}

pub fn Input.opening_quote(edit self) -> Text {
  if @peek() is not some('"' | '\'') { fail @refusal("expected a quoted value") }
  @take_bytes(1)
}

// Reads a quoted value in which references mean nothing.
pub fn Input.quoted(edit self) -> Text {
  quote = @opening_quote()
  @until(quote)
}

// Goes on reading in an entity's replacement text. `at` is where the reference to it began.
pub fn Input.enter(edit self, reference: Text, take text: Frozen<Text>, at: Location) {
  spec chain = old @expansion.chain + [reference]
  claim if (old @expansion.chain).has(reference) {
    fails Refusal { message, .. } and tells_of_recursion(message, chain)
  } else if (old text).size > (old @expansion).room() {
    fails Refusal { message, .. } and tells_of_excess(message, chain)
  } else {
    succeeds and @expansion.chain == chain and @frame.text == old text and @frame.offset == 0
  }

  shared = Frozen.of(reference)
  location = Location { ..at, entity: shared }
  @push(Frame { text, location, is_external: @is_external(), reference: shared }, at)
}

// Like `enter`, for an entity whose text is in a file.
pub fn Input.enter_file(edit self, reference: Text, file: Text, at: Location) {
  spec chain = old @expansion.chain + [reference]
  claim every Input.file_text(_, _) returned found {
    if found is not none and (old @expansion.chain).has(reference) {
      fails Refusal { message, .. } and tells_of_recursion(message, chain)
    } else if found is some(text) and text.size <= (old @expansion).room() {
      succeeds and @expansion.chain == chain and @frame.text == text and @frame.offset == 0
    } else {
      fails Refusal { message, .. } and tells_of_excess(message, chain)
    }
  }

  claim if succeeds { Input.file_text(file: file) returned _ }

  text = @file_text(file) else fail expansion_refusal(@expansion.over_limit(reference), at)
  location = messages.start_of(file)
  @push(Frame { text, location, is_external: true, reference: Frozen.of(reference) }, at)
  @file_exits.push(at)
}

// Returns none, without reading it all, if the file is sure to pass the limit.
fn Input.file_text(edit self, file: Text) -> Frozen<Text>? {
  claim identical(@expansion, old @expansion)

  // Whatever is in a file that's too large to be read, there's no room for its text.
  claim if succeeds and result is none {
    local_files.read failed Unreadable { is_too_large: true, .. }
  }

  claim before local_files.read(name, max_bytes) {
    name == file and every bytes: List<u8> {
      if bytes.size > max_bytes and encoding.decode(file, bytes) returns text {
        text.size > (old @expansion).room()
      }
    }
  }

  // The text is the whole of this file's, whether it's read now or was before.
  claim if succeeds and result is some(text) {
    @file_texts.get(file) == text
      and ((old @file_texts).get(file) == text
        or any local_files.read(_, _) returned bytes { encoding.decode(file, bytes) == text.value })
  }

  claim every other: Text {
    other == file or @file_texts.get(other) == (old @file_texts).get(other)
  }

  if not @file_texts.has(file) {
    max_bytes = encoding.max_file_size(@expansion.room())
    bytes = local_files.read(file, max_bytes) catch Unreadable { is_too_large: true, .. } {
      return none
    }

    @file_texts[file] = Frozen.of(encoding.decode(file, bytes))
  }

  @file_texts[file]
}

// Goes on reading in the DTD's own file, which doesn't count as an expansion.
pub fn Input.enter_dtd(edit self, file: Str, take text: Frozen<Text>) {
  claim @own_size.bytes == old @own_size.bytes + (old text).size

  location = messages.start_of(file)
  @push(Frame { text, location, is_external: true }, location)
}

// The only way for a text to be opened. An entity's is counted, or else is refused at `at`.
fn Input.push(edit self, take frame: Frame, at: Location) {
  proved require frame.offset == 0
  claim @own_size.bytes
    == old @own_size.bytes + if (old frame).reference is none { (old frame).text.size } else { 0 }

  if frame.reference is some(reference) {
    @expansion.enter(reference, frame.text.size) catch Refused(refused) {
      fail expansion_refusal(refused, at)
    }
  } else {
    @own_size = proof_only(Total { bytes: @own_size.bytes + frame.text.size })
  }

  @texts_entered += 1
  frame.number = @texts_entered
  @outer.push(replace(edit @frame, frame))
}

fn expansion_refusal(refused: Refused, at: Location) -> Refusal {
  Refusal { at: Location { ..at, entity: none }, message: refused.message() }
}

// Goes back to the text after the innermost reference.
pub fn Input.leave(edit self) {
  require @is_at_end()

  if @frame.location.entity is none { @file_exits.push(@here()) }
  if @frame.reference is not none { @expansion.leave() }
  @frame = @outer.pop() else panic("the document itself is never left")
}
