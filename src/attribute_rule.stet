// What an ATTLIST declares about one attribute, and which values that allows.
import ./characters
import ./entities { Entities }
import ./input { Input }
import ./messages { Location, Refusal }

// An enumeration is written as its list of options, with no keyword.
pub table Kind | keyword: Str | expected: Str {
  text         | "CDATA"      | "text"
  id           | "ID"         | "a name"
  reference    | "IDREF"      | "a name"
  references   | "IDREFS"     | "one or more names"
  entity       | "ENTITY"     | "a name"
  entities     | "ENTITIES"   | "one or more names"
  token        | "NMTOKEN"    | "a name token"
  tokens       | "NMTOKENS"   | "one or more name tokens"
  notation     | "NOTATION"   | "one of"
  enumeration  | ""           | "one of"
}

pub fn Kind.is_reference(self) -> Bool { self is :reference | :references }

pub type Presence = required | implied | fixed(Text) | default(Text)

pub type AttributeRule {
  pub readonly name: Text,
  pub readonly at: Location,
  pub readonly kind: Kind,
  pub readonly options: Set<Text>,
  pub readonly presence: Presence,
  pub readonly is_declared_externally: Bool,
  // found once and shared, since entities can make a default very long
  pub readonly default_names: List<Frozen<Text>>,
  shown_options: Text,
}
  claim every name: Frozen<Text> {
    @default_names.has(name) == is_in_default(name, @kind, @presence)
  }

pub spec fn is_in_default(name: Str, kind: Kind, presence: Presence) -> Bool {
  presence is :fixed(value) | :default(value) and is_in_value(name, kind, value)
}

// Whether a value of this kind names the identifier or the entity.
pub spec fn is_in_value(name: Str, kind: Kind, value: Str) -> Bool {
  if kind is :references | :entities {
    name != "" and any part in value.split(' ') { part == name }
  } else {
    kind is :id | :reference | :entity
      and name.bytes == value.split(' ').filter(part => not part.is_empty()).join(" ")
  }
}

fn Presence.default_value(self) -> Str? {
  match self {
    :required | :implied => none
    :fixed(value) | :default(value) => value
  }
}

// Spaces only separate the tokens of a value, unless it's CDATA.
pub fn Kind.normalize(self, value: Str) -> Text {
  if self is :text {
    value
  } else {
    value.split(' ').filter(part => not part.is_empty()).join(" ")
  }
}

// The distinct identifiers or entities that a value names.
pub fn Kind.names_in(self, value: Str) -> List<Frozen<Text>> {
  claim every name: Frozen<Text> { result.has(name) == is_in_value(name, self, value) }

  match self {
    :id | :reference | :entity => [Frozen.of(@normalize(value))]
    :references | :entities => {
      parts = Set.of(value.split(' ').filter(part => not part.is_empty()))
      parts.keys().map(part => Frozen.of("{part}"))
    }
    :text | :token | :tokens | :notation | :enumeration => []
  }
}

fn is_name(text: Str) -> Bool { 0 < text.size == characters.name_size(text) }

fn is_token(text: Str) -> Bool { 0 < text.size == characters.token_size(text) }

fn AttributeRule.allows(self, value: Str) -> Bool {
  match @kind {
    :text => true
    :id | :reference | :entity => is_name(value)
    :references | :entities => value.split(' ').all(is_name)
    :token => is_token(value)
    :tokens => value.split(' ').all(is_token)
    :notation | :enumeration => @options.has(value)
  }
}

// Says what's wrong with a normalized value, if anything is.
pub fn AttributeRule.complaint(self, value: Str) -> Text? {
  if @presence is :fixed(fixed) and value != fixed {
    return "\"{messages.abridged(value)}\", but is fixed as \"{messages.abridged(fixed)}\""
  }

  if @allows(value) { return none }
  options = if @options.is_empty() { "" } else { " ({@shown_options})" }
  "\"{messages.abridged(value)}\", but should be {@kind.expected}{options}"
}

pub fn parse(edit input: Input, entities: Entities) -> AttributeRule {
  at = input.here()
  name = input.name()
  entities.demand_gap(edit input)
  kind = parse_kind(edit input)
  if kind is :notation { entities.demand_gap(edit input) }
  options = if kind is :notation | :enumeration {
    parse_options(edit input, entities, kind)
  } else {
    Set<Text>()
  }

  entities.demand_gap(edit input)
  presence = parse_presence(edit input, entities, kind)
  default_names = if presence.default_value() is some(value) { kind.names_in(value) } else { [] }

  rule = AttributeRule {
    name,
    at,
    kind,
    options,
    presence,
    is_declared_externally: input.is_in_external_declaration(),
    default_names,
    shown_options: messages.abridged(options.keys().join(" | ")),
  }

  if presence.default_value() is some(value) {
    if kind is :id {
      input.report(at, "the ID attribute {name} has to be #IMPLIED or #REQUIRED")
    }

    if rule.complaint(value) is some(complaint) {
      input.report(at, "the default for {name} is {complaint}")
    }
  }

  rule
}

fn parse_kind(edit input: Input) -> Kind {
  if input.is_at("(") { return :enumeration }
  at = input.here()
  keyword = input.name()
  Kind.all.first_where(kind => kind.keyword == keyword)
    else fail Refusal { at, message: "{keyword} isn't a type of attribute" }
}

fn parse_options(edit input: Input, entities: Entities, kind: Kind) -> Set<Text> {
  var options = Set<Text>()
  input.demand("(")
  loop {
    entities.skip_gap(edit input)
    at = input.here()
    option = if kind is :notation { input.name() } else { input.token() }
    if not options.add(option) { input.report(at, "{option} is listed twice") }
    entities.skip_gap(edit input)
    if not input.eat("|") { break }
  }

  input.demand(")")
  options
}

fn parse_presence(edit input: Input, entities: Entities, kind: Kind) -> Presence {
  if input.eat("#REQUIRED") { return :required }
  if input.eat("#IMPLIED") { return :implied }
  is_fixed = input.eat("#FIXED")
  if is_fixed { entities.demand_gap(edit input) }
  value = kind.normalize(entities.attribute_value(edit input))
  if is_fixed { :fixed(value) } else { :default(value) }
}
