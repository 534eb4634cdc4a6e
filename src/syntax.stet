// The pieces of syntax that documents and DTDs share.
import ./characters
import ./input { Input }
import ./messages { Refusal }

const hex_digits = ascii_set("0123456789abcdefABCDEF")

// Skips a comment or a processing instruction, and returns whether one came next.
pub fn skip_aside(edit input: Input) -> Bool {
  if input.eat("<!--") {
    _ = input.until("--")
    if not input.eat(">") { fail input.refusal("a comment can't have \"--\" inside it") }
    return true
  }

  if not input.is_at("<?") { return false }
  at = input.here()
  input.advance(2)
  if input.name().equals_no_case_ascii("xml") {
    fail Refusal { at, message: "\"<?xml\" may only be at the very start of a file" }
  }

  if not input.is_at("?>") and not input.skip_space() { fail input.refusal("expected a space") }
  _ = input.until("?>")
  true
}

// Reads a reference such as `&#233;` or `&#xE9;`, if one comes next.
pub fn character_reference(edit input: Input) -> Char? {
  if not input.is_at("&#") { return none }
  at = input.here()
  input.advance(2)
  radix = if input.eat("x") { 16 } else { 10 }
  digits = input.take_bytes(input.rest().bytes.skip(0, hex_digits))
  input.demand(";")
  if digits.parse_digits(radix) is some(number)
      and u32.of(number) is some(code)
      and Char.of(code) is some(c)
      and characters.is_allowed(c) {
    return c
  }

  fail Refusal { at, message: "this doesn't refer to a character that XML allows" }
}

// Reads the reference that begins at the `&` or `%` which comes next, and returns it as written.
pub fn entity_reference(edit input: Input) -> Text {
  require input.peek() is some('&' | '%')

  size = characters.name_size(input.rest()[1..])
  if size == 0 or input.rest().get(size + 1) != ';' {
    mark = input.rest()[..1]
    escape = if mark == "&" { "&amp;" } else { "&#37;" }
    fail input.refusal(
      "expected a reference such as {mark}name; (for a plain {mark}, write {escape})"
    )
  }

  input.take_bytes(size + 2)
}

pub fn equals_sign(edit input: Input) {
  input.skip_space()
  input.demand("=")
  input.skip_space()
}

// A document's `<?xml …?>` must give a version. That of a DTD or an entity must give an encoding.
pub type FileKind = document | external

pub fn skip_xml_declaration(edit input: Input, kind: FileKind) {
  if not input.is_at("<?xml") or characters.name_size(input.rest()[2..]) != 3 { return }
  at = input.here()
  input.advance(5)
  version = setting(edit input, "version")
  encoding = setting(edit input, "encoding")
  standalone = if kind is :document { setting(edit input, "standalone") } else { none }
  input.skip_space()
  input.demand("?>")

  if kind is :document and version is none {
    fail Refusal { at, message: "the version is missing" }
  }

  if kind is :external and encoding is none {
    fail Refusal { at, message: "the encoding is missing" }
  }

  if version is some(number) and number.strip_prefix("1.")?.parse_digits(10) is none {
    fail Refusal { at, message: "the version should be 1.0" }
  }

  if standalone is some(answer) and answer != "yes" and answer != "no" {
    fail Refusal { at, message: "standalone should be \"yes\" or \"no\"" }
  }

  if standalone == "yes" { input.is_standalone = true }
}

fn setting(edit input: Input, key: Str) -> Text? {
  gap = input.rest().bytes.skip(0, characters.spaces)
  if gap == 0 or not input.rest()[gap..].starts_with(key) { return none }
  input.advance(gap + key.size)
  equals_sign(edit input)
  input.quoted()
}
