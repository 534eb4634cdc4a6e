// Turns a file's bytes into text that has only characters which XML allows, and LF for line ends.
import ./characters
import ./messages { Refusal }

part proofs/encoding

const utf8_mark: [u8] = [0xEF, 0xBB, 0xBF]
const quotes = ascii_set("\"'")

// No file with this much text is larger. In UTF-16, the four bytes of CR LF make one of text, and a
// byte order mark makes none.
pub fn max_file_size(text_size: Size) -> Int { 4 * (text_size + 1) }

pub fn decode(file: Str, bytes: [u8]) -> Text {
  claim if succeeds { bytes.size <= max_file_size(result.size) }

  text = with_line_feeds(to_text(file, bytes))
  var offset = 0
  for c in text.chars {
    if not characters.is_allowed(c) {
      fail refusal(
        file,
        text[..offset],
        "XML doesn't allow the character U+{Int(c).hex(4).upper_ascii()}",
      )
    }

    offset += c.utf8_size()
  }

  text
}

fn with_line_feeds(take text: Text) -> Text {
  claim (old text).size <= 2 * result.size

  proof halved_at_most(text)
  if text.has('\r') { text.replace("\r\n", "\n").replace("\r", "\n") } else { text }
}

fn refusal(file: Str, before: Str, message: Str) -> Refusal {
  var at = messages.start_of(file)
  at.pass(with_line_feeds(before))
  Refusal { at, message }
}

// A byte order mark outranks the declaration, which editors often leave as it was.
fn to_text(file: Str, bytes: [u8]) -> Text {
  claim if succeeds { bytes.size <= 2 * result.size + 3 }

  if bytes.strip_prefix(utf8_mark) is some(rest) { return from_utf8(file, rest) }
  if bytes.be16(0) is some(0xFEFF | 0xFFFE) { return from_utf16(file, bytes) }

  name = declared_encoding(bytes) else "UTF-8"
  match name.lower_ascii() {
    "utf-8" | "utf8" | "us-ascii" | "ascii" => from_utf8(file, bytes)
    "iso-8859-1" | "latin1" => Text.from_latin1(bytes)
    "utf-16" => fail refusal(file, "", "the file says that it's UTF-16, but has no byte order mark")
    else =>
      fail refusal(file, "", "the encoding {name} isn't supported; use UTF-8, UTF-16 or ISO-8859-1")
  }
}

// This only looks for the name. The declaration's syntax is checked once the file is text.
fn declared_encoding(bytes: [u8]) -> Str? {
  rest = try bytes.strip_prefix("<?xml")
  if not characters.spaces.has(try rest.first()) { return none }
  after_key = try rest.cut('>').0.cut_bytes("encoding").1
  (try after_key.cut_in(quotes).1).cut_in(quotes).0.utf8()
}

fn from_utf8(file: Str, bytes: [u8]) -> Text {
  if bytes.find_invalid_utf8() is some(offset) {
    fail refusal(file, bytes[..offset].utf8_lossy(), "this isn't valid UTF-8")
  }

  bytes.utf8_lossy()
}

// `bytes` begins with the byte order mark.
fn from_utf16(file: Str, bytes: [u8]) -> Text {
  units = List.filled_by(bytes.size / 2 - 1, i => {
    if bytes[0] == 0xFE { bytes.load_be16(2 * i + 2) } else { bytes.load_le16(2 * i + 2) }
  })

  text = Text.from_utf16(units)

  // Half of a surrogate pair is decoded as U+FFFD, so it doesn't come back the same.
  valid = units.common_prefix(text.to_utf16())
  if valid.size < units.size or bytes.size % 2 == 1 {
    fail refusal(file, Text.from_utf16(valid), "this isn't valid UTF-16")
  }

  text
}
