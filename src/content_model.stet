// Reads what an element's declaration says it may contain.
import ./entities { Entities }
import ./groups
import ./input { Input }
import ./patterns { Names, Pattern }

pub type Content =
  | empty
  | anything        // text and any declared elements
  | mixed(Pattern)  // text and these elements
  | elements(Pattern)

// `text` is the model as it's shown in messages, with its parameter entities expanded.
pub data ContentModel { content: Content, text: Text }

pub fn ContentModel.allows_text(self) -> Bool { @content is :anything | :mixed(_) }

pub fn parse(edit input: Input, entities: Entities) -> ContentModel {
  if input.eat("EMPTY") { return ContentModel { content: :empty, text: "EMPTY" } }
  if input.eat("ANY") { return ContentModel { content: :anything, text: "ANY" } }
  opening = input.text_number()
  if not input.eat("(") { fail input.refusal("expected EMPTY, ANY or \"(\"") }
  entities.skip_gap(edit input)
  if input.eat("#PCDATA") { return parse_mixed(edit input, entities, opening) }

  var text = ""
  group = parse_group(edit input, entities, opening, edit text) catch TooDeep(_) {
    fail input.refusal("groups are nested more than {max_nesting} deep")
  }

  ContentModel { content: :elements(group), text }
}

// `opening` is the number of the text that had the group's "(".
fn check_nesting(edit input: Input, opening: Size) {
  if input.text_number() != opening {
    input.report(input.here(), "a group has to end in the entity that it begins in")
  }
}

fn parse_mixed(edit input: Input, entities: Entities, opening: Size) -> ContentModel {
  var names = Set<Text>()
  entities.skip_gap(edit input)
  while input.eat("|") {
    entities.skip_gap(edit input)
    at = input.here()
    name = input.name()
    if not names.add(name) { input.report(at, "<{name}> is listed twice") }
    entities.skip_gap(edit input)
  }

  check_nesting(edit input, opening)
  if Names.of(names.keys()) is some(listed) {
    input.demand(")*")
    pattern = patterns.any_number_of(listed)
    return ContentModel { content: :mixed(pattern), text: "(#PCDATA | {listed.join(" | ")})*" }
  }

  input.demand(")")
  _ = input.eat("*")
  ContentModel { content: :mixed(:empty), text: "(#PCDATA)" }
}

// Patterns are handled by recursion, so their depth has to fit on the stack.
const max_nesting = 128

// Reads what follows a "(", and adds the whole group to `text`.
fn parse_group(edit input: Input, entities: Entities, opening: Size, edit text: Text) -> Pattern {
  max_depth max_nesting

  var items = List<Pattern>(), separator: u8? = none
  text.add("(")
  loop {
    entities.skip_gap(edit input)
    item = if input.eat("(") {
      parse_group(edit input, entities, input.text_number(), edit text)
    } else {
      parse_name(edit input, edit text)
    }

    items.push(item)
    entities.skip_gap(edit input)
    if input.eat(")") { break }
    next = input.peek()
    if next is not some(',' | '|') { fail input.refusal("expected \",\", \"|\" or \")\"") }
    if separator is not none and next != separator {
      fail input.refusal("a group can't have both \",\" and \"|\"")
    }

    separator = next
    input.advance(1)
    text.add(if next == ',' { ", " } else { " | " })
  }

  check_nesting(edit input, opening)
  text.add(")")
  group = groups.pattern(if separator == '|' { :choice } else { :sequence }, items)
  with_repetition(edit input, group, edit text)
}

fn parse_name(edit input: Input, edit text: Text) -> Pattern {
  name = input.name()
  text.add(name)
  with_repetition(edit input, patterns.one_of([name]), edit text)
}

fn with_repetition(edit input: Input, take item: Pattern, edit text: Text) -> Pattern {
  if input.peek() is not some('?' | '*' | '+') { return item }
  mark = input.take_bytes(1)
  text.add(mark)
  match mark {
    "?" => patterns.optional(item)
    "*" => patterns.zero_or_more(item)
    else => patterns.one_or_more(item)
  }
}
