// Turns a file's bytes into text that has only characters which XML allows, and LF for line ends,
// and writes new text in a file's own encoding.
import ./characters
import ./messages { Refusal }

part proofs/encoding

const utf8_mark: [u8] = [0xEF, 0xBB, 0xBF]
const quotes = ascii_set("\"'")

pub table Encoding | mark_size: Size | last_character: Int {
  utf8             | 0               | 0x10FFFF
  marked_utf8      | 3               | 0x10FFFF
  big_endian       | 2               | 0x10FFFF
  little_endian    | 2               | 0x10FFFF
  ascii            | 0               | 0x7F
  latin1           | 0               | 0xFF
}

pub fn Encoding.can_write(self, text: Str) -> Bool {
  text.chars.all(c => Int(c) <= @last_character)
}

pub fn Encoding.encode(self, text: Str) -> List<u8> {
  require @can_write(text)

  match self {
    :utf8 | :marked_utf8 | :ascii => copy text.bytes
    :big_endian => text.to_utf16().flat_map(unit => copy unit.be_bytes()[..])
    :little_endian => text.to_utf16().flat_map(unit => copy unit.le_bytes()[..])
    :latin1 => text.chars.map(c => u8(Int(c)))
  }
}

fn Encoding.size_of(self, c: Char) -> Size {
  match self {
    :utf8 | :marked_utf8 => c.utf8_size()
    :big_endian | :little_endian => if Int(c) > 0xFFFF { 4 } else { 2 }
    :ascii | :latin1 => 1
  }
}

// The size that some decoded text has in its file, where `bytes` begins with it.
pub fn Encoding.size_in_file(self, text: Str, bytes: [u8]) -> Size {
  long_line_end = @encode("\r\n")
  var size: Size = 0
  for c in text.chars {
    is_long = c == '\n' and bytes[size..].starts_with(long_line_end)
    size += if is_long { long_line_end.size } else { @size_of(c) }
  }

  size
}

// No file with this much text is larger. In UTF-16, the four bytes of CR LF make one of text, and a
// byte order mark makes none.
pub fn max_file_size(text_size: Size) -> Int { 4 * (text_size + 1) }

pub fn decode(file: Str, bytes: [u8]) -> Text {
  claim if succeeds { bytes.size <= max_file_size(result.size) }

  text = with_line_feeds(to_text(file, bytes))
  var offset = 0
  for c in text.chars {
    if not characters.is_allowed(c) {
      fail refusal(
        file,
        text[..offset],
        "XML doesn't allow the character U+{Int(c).hex(4).upper_ascii()}",
      )
    }

    offset += c.utf8_size()
  }

  text
}

fn with_line_feeds(take text: Text) -> Text {
  claim (old text).size <= 2 * result.size

  proof halved_at_most(text)
  if text.has('\r') { text.replace("\r\n", "\n").replace("\r", "\n") } else { text }
}

fn refusal(file: Str, before: Str, message: Str) -> Refusal {
  var at = messages.start_of(file)
  at.pass(with_line_feeds(before))
  Refusal { at, message }
}

fn to_text(file: Str, bytes: [u8]) -> Text {
  claim if succeeds { bytes.size <= 2 * result.size + 3 }

  found = detect(file, bytes)
  match found {
    :utf8 => from_utf8(file, bytes)
    :marked_utf8 => {
      text = from_utf8(file, bytes[found.mark_size..])
      check_mark(file, text, ["UTF-8", "UTF8"])
      text
    }
    :big_endian | :little_endian => {
      marked = if found is :big_endian { "UTF-16BE" } else { "UTF-16LE" }
      text = from_utf16(file, bytes)
      check_mark(file, text, [marked, "UTF-16", "ISO-10646-UCS-2"])
      text
    }
    :ascii => from_ascii(file, bytes)
    :latin1 => Text.from_latin1(bytes)
  }
}

// Goes by the byte order mark, or else by what the file declares.
pub fn detect(file: Str, bytes: [u8]) -> Encoding {
  if bytes.starts_with(utf8_mark) { return :marked_utf8 }
  if bytes.be16(0) == 0xFEFF { return :big_endian }
  if bytes.be16(0) == 0xFFFE { return :little_endian }
  name = declared_encoding(bytes) else "UTF-8"
  match name.lower_ascii() {
    "utf-8" | "utf8" => :utf8
    "us-ascii" | "ascii" => :ascii
    "iso-8859-1" | "latin1" => :latin1
    "utf-16" => fail refusal(file, "", "the file says that it's UTF-16, but has no byte order mark")
    else =>
      fail refusal(file, "", "the encoding {name} isn't supported; use UTF-8, UTF-16 or ISO-8859-1")
  }
}

// `names` are those of the encoding that the file's byte order mark stands for.
fn check_mark(file: Str, text: Str, names: [Str]) {
  if declared_encoding(text) is some(name) and not names.has(name.upper_ascii()) {
    fail refusal(
      file,
      "",
      "the file says that it's {name}, but has the byte order mark of {names[0]}",
    )
  }
}

// This only looks for the name, and abridges one that a missing quote has let run on. The rest of
// the declaration is checked once the file is text.
fn declared_encoding(bytes: [u8]) -> Text? {
  rest = try bytes.strip_prefix("<?xml")
  if not characters.spaces.has(try rest.first()) { return none }
  setting = rest[(try rest.cut('>').0.find_bytes("encoding"))..]
  opening = try setting.find_in(quotes)
  messages.abridged(setting[opening + 1..].cut(setting[opening]).0.utf8_lossy())
}

fn from_ascii(file: Str, bytes: [u8]) -> Text {
  if bytes.find_where(byte => byte > 0x7F) is some(offset) {
    fail refusal(file, bytes[..offset].utf8_lossy(), "this isn't valid US-ASCII")
  }

  from_utf8(file, bytes)
}

fn from_utf8(file: Str, bytes: [u8]) -> Text {
  if bytes.find_invalid_utf8() is some(offset) {
    fail refusal(file, bytes[..offset].utf8_lossy(), "this isn't valid UTF-8")
  }

  bytes.utf8_lossy()
}

// `bytes` begins with the byte order mark.
fn from_utf16(file: Str, bytes: [u8]) -> Text {
  units = List.filled_by(bytes.size / 2 - 1, i => {
    if bytes[0] == 0xFE { bytes.load_be16(2 * i + 2) } else { bytes.load_le16(2 * i + 2) }
  })

  text = Text.from_utf16(units)

  // Half of a surrogate pair is decoded as U+FFFD, so it doesn't come back the same.
  valid = units.common_prefix(text.to_utf16())
  if valid.size < units.size or bytes.size % 2 == 1 {
    fail refusal(file, Text.from_utf16(valid), "this isn't valid UTF-16")
  }

  text
}
