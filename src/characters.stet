// The classes of characters in XML 1.0, fifth edition.

pub const spaces = ascii_set(" \t\n\r")

pub fn is_allowed(c: Char) -> Bool {
  Int(c) is 0x9 | 0xA | 0xD | 0x20..=0xFFFD | 0x10000..=0x10FFFF
}

pub fn starts_name(c: Char) -> Bool {
  c is 'a'..='z' | 'A'..='Z' | '_' | ':'
    or Int(c) is 0xC0..=0xD6 | 0xD8..=0xF6 | 0xF8..=0x2FF | 0x370..=0x37D | 0x37F..=0x1FFF
    or Int(c) is 0x200C..=0x200D | 0x2070..=0x218F | 0x2C00..=0x2FEF | 0x3001..=0xD7FF
    or Int(c) is 0xF900..=0xFDCF | 0xFDF0..=0xFFFD | 0x10000..=0xEFFFF
}

fn continues_name(c: Char) -> Bool {
  starts_name(c) or c is '0'..='9' | '-' | '.' or Int(c) is 0xB7 | 0x300..=0x36F | 0x203F..=0x2040
}

// The size in bytes of the name token that begins the text, or 0. Unlike a name, a token may begin
// with a digit.
pub fn token_size(text: Str) -> Size {
  var size: Size = 0
  for c in text.chars {
    if not continues_name(c) { break }
    size += c.utf8_size()
  }

  size
}

// The size in bytes of the name that begins the text, or 0.
pub fn name_size(text: Str) -> Size {
  if text.bytes.decode_char(0) is some((first, _)) and starts_name(first) {
    token_size(text)
  } else {
    0
  }
}

test name_size {
  "xml:lang='en'" => 8
  "größe-2>"      => 9
  "2nd"           => 0
  ""              => 0
}
