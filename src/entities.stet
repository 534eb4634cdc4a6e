// The declared entities, and how references to them are expanded in each kind of place.
import ./characters
import ./expansion { Expansion, Refused, tells_of_recursion }
import ./input { Input }
import ./local_files { FileName, Unreadable }
import ./messages { Location, Refusal }
import ./syntax

part proofs/entities

pub type Value = internal(Frozen<Text>) | external(FileName) | unparsed(notation: Text)

pub data Entity { value: Value, at: Location, is_declared_externally: Bool = false }

// The keys are references as they're written, so `&a;` and `%a;` are different entities.
pub type Entities { pub readonly by_reference: Map<Text, Entity> = Map() }

pub fn Entities.new() -> Entities { Entities {} }

// The first declaration wins, which is how a document overrides its DTD.
pub fn Entities.declare(edit self, reference: Text, take entity: Entity) {
  if predefined(reference) is none and not @by_reference.has(reference) {
    @by_reference[reference] = entity
  }
}

// The names that an ENTITY attribute may have.
pub fn Entities.unparsed_names(self) -> Set<Frozen<Text>> {
  var names = Set<Frozen<Text>>()
  for reference, entity in @by_reference {
    if entity.value is :unparsed(_) { names.add(Frozen.of("{reference[1..reference.size - 1]}")) }
  }

  names
}

table predefined(reference: Str) -> Char? {
  "&lt;"   => '<'
  "&gt;"   => '>'
  "&amp;"  => '&'
  "&apos;" => '\''
  "&quot;" => '"'
  else     => none
}

pub type Context = content | attribute

// What a reference stands for. After `entered`, the input goes on in the entity's text.
pub type Expanded = character(Char) | entered | undeclared(reference: Text)

// Reads the reference that begins with the next `&`.
pub fn Entities.expand_general(self, edit input: Input, context: Context) -> Expanded {
  if syntax.character_reference(edit input) is some(c) { return :character(c) }
  at = input.here()
  reference = syntax.entity_reference(edit input)
  if predefined(reference) is some(c) { return :character(c) }
  if @by_reference.get(reference) is some(entity) {
    if context is :attribute and entity.value is :external(_) {
      fail Refusal { at, message: "{reference} is in a file, so an attribute's value can't use it" }
    }

    enter(edit input, reference, entity, at)
    :entered
  } else {
    input.report(at, "the entity {reference} isn't declared")
    :undeclared(reference)
  }
}

// Reads the reference that begins with the next `%`, and goes on in the entity's text.
pub fn Entities.expand_parameter(self, edit input: Input) {
  at = input.here()
  reference = syntax.entity_reference(edit input)
  entity = @by_reference.get(reference)
    else fail Refusal { at, message: "the entity {reference} isn't declared before it's used" }
  enter(edit input, reference, entity, at)
}

// Like `expand_parameter`, for a reference that's inside a declaration.
fn Entities.expand_in_declaration(self, edit input: Input) {
  if not input.is_external() {
    fail input.refusal(
      "a parameter entity can only be used inside a declaration in a DTD's own file"
    )
  }

  @expand_parameter(edit input)
}

// Moves to the next token of a declaration, into and out of parameter entities, whose ends count as
// spaces. Returns whether there was any space.
pub fn Entities.skip_gap(self, edit input: Input) -> ignorable Bool {
  var has_space = false
  loop {
    if input.is_at_end() and input.depth() > input.declaration_depth {
      input.leave()
    } else if input.is_at("%") and characters.name_size(input.rest()[1..]) > 0 {
      @expand_in_declaration(edit input)
    } else if not input.skip_space() {
      return has_space
    }

    has_space = true
  }
}

pub fn Entities.demand_gap(self, edit input: Input) {
  if not @skip_gap(edit input) { fail input.refusal("expected a space") }
}

fn enter(edit input: Input, reference: Text, entity: Entity, at: Location) {
  // Reading doesn't carry on past an entity that was refused.
  claim if succeeds {
    Input.enter never failed _ and Input.enter_file never failed _
  }

  // Each is opened under the name that it was referred to by.
  claim before Input.enter(_, name, text, _) {
    name == reference and entity.value == :internal(text)
  }

  claim before Input.enter_file(_, name, _, _) { name == reference }

  if input.is_standalone
      and entity.is_declared_externally
      and not input.is_in_external_declaration() {
    input.report(at, messages.not_standalone("for {reference}"))
  }

  match entity.value {
    :internal(text) => input.enter(reference, text, at)
    :external(name) => {
      input.enter_file(reference, name.path(), at) catch Unreadable(unreadable) {
        fail Refusal { at, message: "can't read {reference}: {unreadable.reason}" }
      }

      syntax.skip_xml_declaration(edit input, :external)
    }
    :unparsed(_) => fail Refusal { at, message: "{reference} is an unparsed entity, not text" }
  }
}

const special_in_attribute = ascii_set("<&\"'\t\n\r")

// Reads a quoted attribute value, with its references expanded and a space for each line end or
// tab.
pub fn Entities.attribute_value(self, edit input: Input) -> Text {
  at = input.here()
  quote = input.opening_quote()
  depth = input.depth()
  var value = ""
  loop {
    value.add(input.take_bytes(input.rest().bytes.find_in_or_end(special_in_attribute)))
    if input.depth() == depth and input.eat(quote) { return value }
    match input.peek() {
      none if input.depth() > depth => input.leave()
      none => fail Refusal { at, message: "this value is never closed" }
      some('<') => fail input.refusal("an attribute's value can't have \"<\" in it")
      some('&') => if @expand_general(edit input, :attribute) is :character(c) {
        value.push_char(c)
      }
      some('"' | '\'') => value.add(input.take_bytes(1))
      some(_) => {
        input.advance(1)
        value.push(' ')
      }
    }
  }
}

const special_in_entity = ascii_set("%&\"'")

// Reads the quoted value in the declaration of `declared`, and returns its replacement text.
// General entities are left in that, to be expanded where it's used.
pub fn Entities.replacement_text(self, edit input: Input, declared: Text) -> Text {
  at = input.here()
  quote = input.opening_quote()
  depth = input.depth()
  var text = ""
  loop {
    text.add(input.take_bytes(input.rest().bytes.find_in_or_end(special_in_entity)))
    if input.depth() == depth and input.eat(quote) { return text }
    match input.peek() {
      none if input.depth() > depth => input.leave()
      none => fail Refusal { at, message: "this value is never closed" }
      some('%') if input.is_at(declared) and not @by_reference.has(declared) => {
        through = input.chain().last_items(input.depth() - depth)
        fail input.refusal(Refused.recursive([declared] + through + [declared]).message())
      }
      some('%') => @expand_in_declaration(edit input)
      some('&') => match syntax.character_reference(edit input) {
        some(c) => text.push_char(c)
        none => text.add(syntax.entity_reference(edit input))
      }
      some(_) => text.add(input.take_bytes(1))
    }
  }
}

// An entity that's being searched for recursion, and its references that are yet to be followed.
type Visit { reference: Text, unvisited: List<Text> }

// `to` is one of the references in the text that `from` is declared with.
spec fn Entities.refers(self, from: Text, to: Text) -> Bool {
  @by_reference.get(from)?.value is some(:internal(text))
    and references_in(text) returns _
    and references_in(text).has(to)
}

spec fn Entities.is_chain(self, chain: [Text]) -> Bool {
  every i in 1..chain.size { @refers(chain[i - 1], chain[i]) }
}

spec fn Entities.leads_to_itself(self, reference: Text) -> Bool {
  any chain: List<Text> {
    chain.size > 1
      and @is_chain(chain)
      and chain[0] == reference
      and chain[chain.size - 1] == reference
  }
}

// Each refers to the next, and the last has come before.
spec fn Entities.is_recursion(self, chain: [Text]) -> Bool {
  chain.size > 1 and @is_chain(chain) and chain[..chain.size - 1].has(chain[chain.size - 1])
}

// Refuses an internal general entity that leads back to itself, even if no document uses it.
pub fn Entities.refuse_recursion(self) {
  claim if succeeds {
    every reference, _ in @by_reference {
      not (reference.starts_with("&") and @leads_to_itself(reference))
    }
  }

  claim if fails Refusal { message, .. } {
    any chain: List<Text> { @is_recursion(chain) and tells_of_recursion(message, chain) }
  }

  var cleared = Set<Text>()
  for reference, entity in @by_reference {
    invariant every done, _ in @by_reference {
      _rest.has(done) or not done.starts_with("&") or @is_settled(done, cleared)
    }

    if not reference.starts_with("&") { continue }
    @search_from(reference, edit cleared) catch Refused(refused) {
      fail Refusal { at: entity.at, message: refused.message() }
    }
  }
}

fn Entities.search_from(self, first: Text, edit cleared: Set<Text>) {
  proved require @is_clear(cleared)
  claim if succeeds {
    @is_clear(cleared)
      and @is_settled(first, cleared)
      and every reference in old cleared { cleared.has(reference) }
  } else {
    fails Refused.recursive(chain) and @is_recursion(chain)
  }

  var path = Expansion(0), visits = List<Visit>(), next: Text? = first
  loop {
    invariant @is_clear(cleared) and every reference in old cleared { cleared.has(reference) }
    invariant path.total == 0 and path.chain.size == visits.size and @is_chain(path.chain)
    invariant every i, visit in visits { visit.reference == path.chain[i] }
    invariant every visit in visits {
      every to in visit.unvisited { @refers(visit.reference, to) }
    }

    invariant if visits.is_empty() { next == first } else { path.chain[0] == first }
    invariant if next is some(to) and visits.size > 0 { @refers(path.chain[visits.size - 1], to) }

    // Each reference of an open entity has been followed, is being followed or is still to come.
    invariant every i, visit in visits {
      every to: Text {
        if @refers(visit.reference, to) {
          @is_settled(to, cleared)
            or visit.unvisited.has(to)
            or if i + 1 < visits.size { path.chain[i + 1] == to } else { next == to }
        }
      }
    }

    invariant if next is none {
      visits.size > 0 and visits[visits.size - 1].unvisited.is_empty()
    }

    if next is some(reference) {
      if not cleared.has(reference)
          and @by_reference.get(reference)?.value is some(:internal(text)) {
        path.enter(reference, 0)
        visits.push(Visit { reference, unvisited: references_in(text).reversed() })
      }
    } else {
      finished = visits.pop() else panic("a visit ran out of references")
      proof no_way_back(self, finished.reference, cleared)
      cleared.add(finished.reference)
      path.leave()
    }

    edit visit = visits.last() else return
    next = visit.unvisited.pop()
  }
}

const markup_starts = ascii_set("<&")

// Leaves out what only looks like a reference, in a comment, a CDATA section or an instruction.
fn references_in(text: Str) -> List<Text> {
  var references = List<Text>(), rest = text
  while rest.bytes.find_in(markup_starts) is some(start) {
    rest = rest[start..]
    size = characters.name_size(rest[1..])
    if rest[0] == '&' and rest.get(size + 1) == ';' { references.push(rest[..size + 2]) }
    rest = after_opening(rest) else break
  }

  references
}

fn after_opening(text: Str) -> Str? {
  if text.strip_prefix("<!--") is some(inside) { return inside.cut_text("-->").1 }
  if text.strip_prefix("<![CDATA[") is some(inside) { return inside.cut_text("]]>").1 }
  if text.strip_prefix("<?") is some(inside) { return inside.cut_text("?>").1 }
  text[1..]
}
