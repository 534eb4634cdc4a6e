fn decoded(bytes: [u8]) -> Text {
  decode("f", bytes) catch e { "{e}" }
}

test "each supported encoding is read" {
  expect decoded("<é/>") == "<é/>"
  expect decoded([0xEF, 0xBB, 0xBF, 'a']) == "a"
  expect decoded([0xFF, 0xFE, 0xE9, 0, 0x3D, 0xD8, 0x00, 0xDE]) == "é😀"
  expect decoded([0xFE, 0xFF, 0, 0xE9]) == "é"

  declaration = "<?xml version='1.0' encoding = 'ISO-8859-1'?>"
  expect decoded(declaration.bytes + [0xE9]) == "{declaration}é"
}

test "every kind of line end becomes a line feed" { expect decoded("a\r\nb\rc\n") == "a\nb\nc\n" }

test "what can't be read is refused at its place" {
  expect decoded(['a', '\r', 'b', 0xE9]) == "f:2:2: this isn't valid UTF-8"
  expect decoded([0xFE, 0xFF, 0, 'a', 0xD8, 0x3D]) == "f:1:2: this isn't valid UTF-16"
  expect decoded([0xFE, 0xFF, 0]) == "f:1:1: this isn't valid UTF-16"
  expect decoded([0xC3, 0xA9, 0x1B]) == "f:1:2: XML doesn't allow the character U+001B"
  expect decoded("<?xml version='1.0' encoding='UTF-16'?>")
    == "f:1:1: the file says that it's UTF-16, but has no byte order mark"
  expect decoded("<?xml version='1.0' encoding='Big5'?>")
    == "f:1:1: the encoding Big5 isn't supported; use UTF-8, UTF-16 or ISO-8859-1"
}

test "a file has to be in the encoding that it declares" {
  expect decoded("<?xml encoding='US-ASCII'?>\né") == "f:2:1: this isn't valid US-ASCII"
  expect decoded(concat([utf8_mark, "<?xml encoding='UTF-16'?>"]))
    == "f:1:1: the file says that it's UTF-16, but has the byte order mark of UTF-8"
  expect decoded(`<?xml encoding='UTF-8">'?>`)
    == `f:1:1: the encoding UTF-8"> isn't supported; use UTF-8, UTF-16 or ISO-8859-1`
}

// The ways to save a file, and what each may declare. "" stands for no declaration.
table Saved     | names: List<Text> {
  utf8          | ["", "UTF-8", "utf8"]
  marked_utf8   | ["", "UTF-8", "utf8"]
  big_endian    | ["", "utf-16", "UTF-16BE", "ISO-10646-UCS-2"]
  little_endian | ["", "utf-16", "UTF-16LE", "ISO-10646-UCS-2"]
  latin1        | ["ISO-8859-1", "latin1"]
}

fn Saved.encode(self, text: Str) -> List<u8> {
  codes = text.chars.map(c => u8(Int(c)))
  match self {
    :utf8 => copy text.bytes
    :marked_utf8 => concat([[0xEF, 0xBB, 0xBF], text])
    :big_endian => [0xFE, 0xFF] + codes.flat_map(code => [0, code])
    :little_endian => [0xFF, 0xFE] + codes.flat_map(code => [code, 0])
    :latin1 => codes
  }
}

test "a file reads back as it was written just when it declares how it was saved" {
  names = Saved.all.flat_map(saved => saved.names) + ["US-ASCII", "Big5", "UTF-8'", "UTF-8>", " "]
  for saved in Saved.all {
    for name in names {
      text = if name == "" { "é" } else { "<?xml encoding=\"{name}\"?>é" }
      if saved.names.has(name) {
        expect decode("f", saved.encode(text)) == text
      } else if saved is :utf8 and Saved.latin1.names.has(name) {
        // Any bytes are Latin-1, so no reader could tell.
        expect decode("f", saved.encode(text)) == text.replace("é", "Ã©")
      } else {
        expect decode("f", saved.encode(text)) fails Refusal { .. }
      }
    }
  }
}

test "new text is written in the file's own encoding, with no mark" {
  expect Encoding.marked_utf8.encode("é") == [0xC3, 0xA9]
  expect Encoding.big_endian.encode("é😀") == [0, 0xE9, 0xD8, 0x3D, 0xDE, 0x00]
  expect Encoding.little_endian.encode("é😀") == [0xE9, 0, 0x3D, 0xD8, 0x00, 0xDE]
  expect Encoding.latin1.encode("aé") == ['a', 0xE9]
}

test "only US-ASCII and ISO-8859-1 lack characters" {
  expect Encoding.all.all(saved => saved.can_write("z\u{7F}"))
  expect Encoding.all.filter(saved => not saved.can_write("a\u{80}ÿ")) == [:ascii]
  expect Encoding.all.filter(saved => not saved.can_write("Ā")) == [:ascii, :latin1]
  expect Encoding.all.filter(saved => not saved.can_write("\u{EFFFF}")) == [:ascii, :latin1]
}
