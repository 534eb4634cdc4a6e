// Reads the declarations of a DTD.
import ./attribute_rule { AttributeRule, Kind }
import ./branch_order
import ./content_model { ContentModel }
import ./entities { Entities, Entity, Value }
import ./input { Input }
import ./local_files { FileName }
import ./messages { Refusal }
import ./patterns { Children, Names, Pattern, fits }
import ./syntax

pub type AttributeRules = Map<Text, AttributeRule>

pub type Dtd {
  pub readonly elements: Map<Text, ContentModel> = Map(),
  pub readonly external_elements: Set<Text> = Set(),
  pub readonly entities: Entities = Entities(),
  attributes: Map<Text, AttributeRules> = Map(),  // by element
  notations: Set<Text> = Set(),
}
  claim every _, rules in @attributes {
    every name, rule in rules { rule.name == name }
  }

pub fn Dtd.new() -> Dtd { Dtd {} }

pub fn Dtd.attribute_rules(self, element: Str) -> read AttributeRules? {
  from self

  @attributes.get(element)
}

// The names of the attributes whose rules are wanted, by element.
pub fn Dtd.attributes_where(self, is_wanted: fn(AttributeRule) -> Bool) -> Map<Text, List<Text>> {
  claim every element: Text {
    every name: Text {
      if @attribute_rules(element) is some(rules)
          and rules.get(name) is some(rule)
          and is_wanted(rule) {
        result.get(element) is some(names) and names.has(name)
      }
    }
  }

  var found = Map<Text, List<Text>>()
  for element, rules in @attributes {
    spec before = found
    for name, rule in rules {
      invariant every other, names in before {
        found.get(other) is some(now) and names.is_prefix_of(now)
      }

      invariant every done, earlier in rules {
        _rest.has(done)
          or not is_wanted(earlier)
          or (found.get(element) is some(names) and names.has(done))
      }

      if is_wanted(rule) { found.get_or_insert(element, []).push(name) }
    }
  }

  found
}

// Whether a declaration allows children with these names.
pub spec fn Dtd.allows(self, model: ContentModel, names: [Text]) -> Bool {
  match model.content {
    :empty => names.size == 0
    :anything => every name in names { @elements.has(name) }
    :mixed(pattern) | :elements(pattern) => fits(pattern, names)
  }
}

// What an element's children have to fit.
pub fn Dtd.pattern_for(self, model: ContentModel) -> Pattern {
  claim every children: Children {
    fits(result, children.names) == @allows(model, children.names)
  }

  match model.content {
    :empty => :empty
    :mixed(pattern) | :elements(pattern) => branch_order.with_declared_first(pattern, @elements)
    :anything => {
      declared = Names.of(@elements.keys()) else panic("the model's own element is declared")
      patterns.any_number_of(declared)
    }
  }
}

// Reads up to the end of the current file, or in a document, up to the "]" that ends the DTD.
pub fn Dtd.read_declarations(edit self, edit input: Input) {
  depth = input.depth()
  var sections = List<Size>()  // the depth at which each open INCLUDE section began
  loop {
    input.skip_space()
    input.declaration_depth = input.depth()
    is_in_section = sections.last() == input.depth()
    if input.is_at_end() {
      if is_in_section { fail input.refusal("a conditional section is never closed") }
      if input.depth() == depth { return }
      input.leave()
    } else if input.depth() == 0 and input.is_at("]") {
      return
    } else if input.is_at("%") {
      @entities.expand_parameter(edit input)
    } else if is_in_section and input.eat("]]>") {
      sections.pop()
    } else if input.is_at("<![") {
      if @begin_section(edit input) {
        sections.push(input.depth())
      } else {
        skip_section(edit input)
      }
    } else if not syntax.skip_aside(edit input) {
      @read_declaration(edit input)
    }
  }
}

// Returns whether the section is to be included.
fn Dtd.begin_section(self, edit input: Input) -> Bool {
  if input.depth() == 0 {
    fail input.refusal("a conditional section can only be in a DTD's own file")
  }

  input.demand("<![")
  @entities.skip_gap(edit input)
  is_included = input.eat("INCLUDE")
  if not is_included and not input.eat("IGNORE") {
    fail input.refusal("expected INCLUDE or IGNORE")
  }

  @close_with(edit input, "[")
  is_included
}

fn skip_section(edit input: Input) {
  var open = 1
  while open > 0 { open += input.until("]]>").count("<![") - 1 }
}

fn Dtd.close_with(self, edit input: Input, end: Str) {
  @entities.skip_gap(edit input)
  input.demand(end)
  if input.depth() != input.declaration_depth {
    fail input.refusal("a declaration has to end in the entity that it begins in")
  }
}

fn Dtd.read_declaration(edit self, edit input: Input) {
  if input.eat("<!ELEMENT") {
    @read_element(edit input)
  } else if input.eat("<!ATTLIST") {
    @read_attribute_list(edit input)
  } else if input.eat("<!ENTITY") {
    @read_entity(edit input)
  } else if input.eat("<!NOTATION") {
    @read_notation(edit input)
  } else {
    fail input.refusal("expected a declaration")
  }

  @close_with(edit input, ">")
}

fn Dtd.read_element(edit self, edit input: Input) {
  @entities.demand_gap(edit input)
  at = input.here()
  name = input.name()
  @entities.demand_gap(edit input)
  model = content_model.parse(edit input, @entities)
  if @elements.has(name) {
    input.report(at, "<{name}> is declared twice")
  } else {
    @elements[name] = model
    if input.is_in_external_declaration() { @external_elements.add(name) }
  }
}

// An element's lists are merged, and the first rule for each attribute wins.
fn Dtd.read_attribute_list(edit self, edit input: Input) {
  @entities.demand_gap(edit input)
  element = input.name()
  while @entities.skip_gap(edit input) and not input.is_at(">") {
    rule = attribute_rule.parse(edit input, @entities)
    edit rules = @attributes.get_or_insert(element, Map())
    if not rules.has(rule.name) { rules[rule.name] = rule }
  }
}

fn Dtd.read_entity(edit self, edit input: Input) {
  declared_in = input.here().file
  @entities.demand_gap(edit input)
  is_parameter = input.eat("%")
  if is_parameter { @entities.demand_gap(edit input) }
  at = input.here()
  name = input.name()
  reference = if is_parameter { "%{name};" } else { "&{name};" }
  @entities.demand_gap(edit input)

  value: Value = if input.peek() is some('"' | '\'') {
    :internal(Frozen.of(@entities.replacement_text(edit input, reference)))
  } else {
    file = FileName { system_id: @read_system_id(edit input), declared_in }
    if not is_parameter and @entities.skip_gap(edit input) and input.eat("NDATA") {
      @entities.demand_gap(edit input)
      :unparsed(input.name())
    } else {
      :external(file)
    }
  }

  @entities.declare(reference, Entity {
    value,
    at,
    is_declared_externally: input.is_in_external_declaration(),
  })
}

fn Dtd.read_notation(edit self, edit input: Input) {
  @entities.demand_gap(edit input)
  at = input.here()
  name = input.name()
  if not @notations.add(name) { input.report(at, "the notation {name} is declared twice") }
  @entities.demand_gap(edit input)
  _ = @read_external_id(edit input)
}

// Reads `SYSTEM "file"` or `PUBLIC "name" "file"`, and returns the file.
pub fn Dtd.read_system_id(self, edit input: Input) -> Text {
  @read_external_id(edit input) else fail input.refusal("expected a quoted file name")
}

const public_id_characters =
  ascii_set_where(c => c.is_letter() or c.is_digit() or " \n\r-'()+,./:=?;!*#@$_%".has(c))

// Returns none for a PUBLIC name with no file, which only a notation may have.
fn Dtd.read_external_id(self, edit input: Input) -> Text? {
  if input.eat("SYSTEM") {
    @entities.demand_gap(edit input)
    return input.quoted()
  }

  if not input.eat("PUBLIC") { fail input.refusal("expected SYSTEM or PUBLIC") }
  @entities.demand_gap(edit input)
  at = input.here()
  if not input.quoted().bytes.all(byte => public_id_characters.has(byte)) {
    fail Refusal { at, message: "this has a character that a PUBLIC name can't have" }
  }

  has_file = @entities.skip_gap(edit input) and input.peek() is some('"' | '\'')
  if has_file { input.quoted() } else { none }
}

// Checks what can't be checked until all the declarations have been read.
pub fn Dtd.finish(self, edit input: Input) {
  input.declaration_depth = 0
  @entities.refuse_recursion()
  for reference, entity in @entities.by_reference {
    if entity.value is :unparsed(notation) and not @notations.has(notation) {
      input.report(entity.at, "the notation {notation} of {reference} isn't declared")
    }
  }

  for element, rules in @attributes { @check_attribute_rules(edit input, element, rules) }
}

fn Dtd.check_attribute_rules(self, edit input: Input, element: Text, rules: AttributeRules) {
  var seen = Set<Kind>()
  for name, rule in rules {
    if rule.kind is :id | :notation and not seen.add(rule.kind) {
      input.report(
        rule.at,
        "<{element}> can have only one {rule.kind.keyword} attribute, and {name} is another",
      )
    }

    if rule.kind is not :notation { continue }
    if @elements.get(element)?.content is some(:empty) {
      input.report(rule.at, "<{element}> is declared EMPTY, so it can't have a NOTATION attribute")
    }

    for notation in rule.options {
      if not @notations.has(notation) {
        input.report(rule.at, "the notation {notation} isn't declared")
      }
    }
  }
}
