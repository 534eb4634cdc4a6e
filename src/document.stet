// Reads a document and its DTD, and refuses one that isn't well-formed.
import ./dtd { Dtd }
import ./encoding
import ./entities { Entities }
import ./input { FileTexts, Input }
import ./local_files { FileName, Unreadable }
import ./messages { Location, Problem, Refusal }
import ./syntax

pub data Attribute { name: Text, value: Text, at: Location }

// Where an element is in the document's own text. For one that an entity gives, `start` is where
// the outermost reference begins, and the others are 0.
pub data Span {
  start: Size,
  closing: Size = 0,  // where its end tag begins, or its "/>"
  end: Size = 0,
}

pub fn Span.is_in_entity(self) -> Bool { @end == 0 }

fn Span.close(edit self, closing: Size, input: Input) {
  if input.depth() > 0 { return }
  @closing = closing
  @end = input.offset()
}

pub data Element {
  name: Text,
  at: Location,
  span: Span,
  end_tag: Location? = none,  // none for a tag such as <a/>
  attributes: List<Attribute> = [],
  children: List<Size> = [],     // positions in the document's `elements`
  first_text: Location? = none,  // not counting the white space between tags
  has_space: Bool = false,       // white space between tags
  has_content: Bool = false,     // anything at all, even a space or a comment

  // The first reference among its own children to an entity that isn't declared.
  undeclared_entity: Frozen<Text>? = none,
}

pub fn Element.attribute_names(self) -> Set<Str> {
  Set.of(@attributes.map(attribute => attribute.name[..]))
}

// Of the attributes that are listed for this kind of element, those that it doesn't give.
pub fn Element.omitted(self, by_element: Map<Text, List<Text>>) -> List<Text> {
  listed = by_element.get(@name) else return []
  given = @attribute_names()
  listed.filter(name => not given.has(name))
}

pub data Document {
  dtd: Dtd,
  is_standalone: Bool,
  root_name: Text?,            // from the DOCTYPE
  elements: List<Element>,     // in the order of their start tags, so the root is first
  problems: List<Problem>,     // those that were noticed while reading
  file_exits: List<Location>,  // each reference to an entity's file, and each end of one
  dtd_file: Source?,
  file_texts: FileTexts,
}

pub spec fn Document.children_of(self, element: Element) -> [Text] {
  element.children.map(child => @elements.get(child)?.name else "")
}

pub fn Document.child_names(self, element: Element) -> List<Text> {
  claim result == @children_of(element)

  element.children.map(child => @elements[child].name)
}

pub fn Document.child_span(self, parent: Element, position: Size) -> Span {
  @elements[parent.children[position]].span
}

// Where the child at this position begins in the text, or else the parent's end tag or "/>".
pub fn Document.offset_before(self, parent: Element, position: Size) -> Size {
  child = parent.children.get(position) else return parent.span.closing
  @elements[child].span.start
}

// The position of the element whose start tag has this place in it.
pub fn Document.element_at(self, at: Location) -> Size {
  @elements.partition_point(element => element.at.order <= at.order) - 1
}

// For each element, the position after its last descendant.
pub fn Document.subtree_ends(self) -> List<Size> {
  var ends = List<Size>.filled(@elements.size, 0)
  for index, element in reverse @elements {
    ends[index] = if element.children.last() is some(child) { ends[child] } else { index + 1 }
  }

  ends
}

// A position among an element's children, as it's put to a reader.
pub data Gap { at: Location, description: Text }

pub fn Document.gap(self, parent: Element, position: Size) -> Gap {
  index = parent.children.get(position)
    else return Gap { at: parent.end_tag else parent.at, description: "at the end" }
  next = @elements[index]
  Gap { at: next.at, description: "before child {position + 1}, <{next.name}>" }
}

pub data Source { file: Text, text: Frozen<Text> }

pub fn Source.decode(file: Str, bytes: [u8]) -> Source {
  Source { file, text: Frozen.of(encoding.decode(file, bytes)) }
}

// `chosen_dtd` takes the place of any file that the DOCTYPE names, and `file_texts` of entities'
// files.
pub fn read(
  source: Source,
  chosen_dtd: Source?,
  expansion_limit: Size,
  file_texts: FileTexts = Map(),
) -> Document {
  // There's one count for the whole document, and only the DTD's file is let in without it.
  claim Input.new.calls.size <= 1 and Input.enter_dtd.calls.size <= 1
  claim before Input.new(_, _, limit, _) { limit == expansion_limit }

  // No document gets through unless its entities were searched for recursion.
  claim if succeeds {
    any Entities.refuse_recursion(searched) returned _ { identical(searched, result.dtd.entities) }
  }

  claim if succeeds { messages.suggest_nothing(result.problems) }

  var input = Input(source.file, source.text, expansion_limit, file_texts), dtd = Dtd()
  syntax.skip_xml_declaration(edit input, :document)
  skip_asides(edit input)
  doctype = if input.is_at("<!DOCTYPE") { some(read_doctype(edit input, edit dtd)) } else { none }
  if doctype is none and chosen_dtd is none {
    fail input.refusal("there's no DOCTYPE to check against; name a DTD with --dtd")
  }

  // This comes second, so that the document's own declarations win.
  dtd_file = chosen_dtd else doctype?.named_dtd()
  if dtd_file is some(external) {
    input.enter_dtd(external.file, external.text)
    syntax.skip_xml_declaration(edit input, :external)
    dtd.read_declarations(edit input)
    input.leave()
  }

  dtd.finish(edit input)
  skip_asides(edit input)
  elements = read_root(edit input, dtd)
  skip_asides(edit input)
  if not input.is_at_end() {
    fail input.refusal("only comments may follow the root element")
  }

  Document {
    dtd,
    is_standalone: input.is_standalone,
    root_name: doctype?.root_name,
    elements,
    problems: input.problems,
    file_exits: input.file_exits,
    dtd_file,
    file_texts: input.file_texts,
  }
}

fn skip_asides(edit input: Input) {
  while input.skip_space() or syntax.skip_aside(edit input) {}
}

data Doctype { root_name: Text, system_id: Text?, at: Location }

fn Doctype.named_dtd(self) -> Source? {
  name = FileName { system_id: try @system_id, declared_in: @at.file }
  {
    file = name.path()
    Source.decode(file, local_files.read(file))
  } catch Unreadable(unreadable) {
    fail Refusal {
      at: @at,
      message: "can't read the DTD: {unreadable.reason}; name a copy with --dtd",
    }
  }
}

fn read_doctype(edit input: Input, edit dtd: Dtd) -> Doctype {
  at = input.here()
  input.demand("<!DOCTYPE")
  if not input.skip_space() { fail input.refusal("expected a space") }
  root_name = input.name()
  input.skip_space()
  is_last = input.is_at("[") or input.is_at(">")
  system_id = if is_last { none } else { some(dtd.read_system_id(edit input)) }
  input.skip_space()
  if input.eat("[") {
    dtd.read_declarations(edit input)
    input.demand("]")
    input.skip_space()
  }

  input.demand(">")
  Doctype { root_name, system_id, at }
}

// An element whose end tag is yet to come. That has to be in the same entity, so at the same depth.
data Open { index: Size, depth: Size }

// This keeps its own stack, so that elements can be nested to any depth.
type Tree {
  elements: List<Element> = [],
  open: List<Open> = [],
  start: Size,  // of the tag or the reference that's being read in the document's own text
}

fn read_root(edit input: Input, dtd: Dtd) -> List<Element> {
  if not input.is_at("<") { fail input.refusal("expected the root element") }
  var tree = Tree { start: input.offset() }
  tree.read_start_tag(edit input, dtd)
  while tree.open.last() is some(parent) {
    if input.depth() == 0 { tree.start = input.offset() }
    if input.is_at_end() {
      element = tree.elements[parent.index]
      if parent.depth == input.depth() {
        fail Refusal { at: element.at, message: "<{element.name}> is never closed" }
      }

      input.leave()
    } else if input.is_at("</") {
      read_end_tag(edit input, edit tree.elements[parent.index], parent.depth)
      tree.open.pop()
    } else if input.is_at("<") and not input.is_at("<!") and not input.is_at("<?") {
      tree.read_start_tag(edit input, dtd)
    } else {
      read_other_content(edit input, dtd, edit tree.elements[parent.index])
    }
  }

  tree.elements
}

fn Tree.read_start_tag(edit self, edit input: Input, dtd: Dtd) {
  at = input.here()
  input.demand("<")
  name = input.name()
  attributes = read_attributes(edit input, dtd)
  index = @elements.size
  if @open.last() is some(parent) {
    @elements[parent.index].children.push(index)
    @elements[parent.index].has_content = true
  }

  var span = Span { start: @start }
  closing = input.offset()
  if input.eat("/>") {
    span.close(closing, input)
  } else {
    input.demand(">")
    @open.push(Open { index, depth: input.depth() })
  }

  @elements.push(Element { name, at, span, attributes })
}

fn read_attributes(edit input: Input, dtd: Dtd) -> List<Attribute> {
  var attributes = List<Attribute>(), names = Set<Text>()
  while input.skip_space() and not input.is_at(">") and not input.is_at("/>") {
    at = input.here()
    name = input.name()
    if not names.add(name) {
      fail Refusal { at, message: "the attribute {name} is given twice" }
    }

    syntax.equals_sign(edit input)
    attributes.push(Attribute { name, value: dtd.entities.attribute_value(edit input), at })
  }

  attributes
}

fn read_end_tag(edit input: Input, edit element: Element, depth: Size) {
  at = input.here()
  closing = input.offset()
  input.demand("</")
  name = input.name()
  if name != element.name {
    fail Refusal {
      at,
      message: "</{name}> doesn't close <{element.name}>, which is at {element.at}",
    }
  }

  if depth != input.depth() {
    fail Refusal { at, message: "<{name}> has to end in the entity that it begins in" }
  }

  input.skip_space()
  input.demand(">")
  element.end_tag = at
  element.span.close(closing, input)
}

const text_ends = ascii_set("<&")

// Reads one piece of content that isn't a tag.
fn read_other_content(edit input: Input, dtd: Dtd, edit parent: Element) {
  parent.has_content = true
  if syntax.skip_aside(edit input) { return }
  if input.skip_space() {
    parent.has_space = true
    return
  }

  at = input.here()
  if input.eat("<![CDATA[") {
    _ = input.until("]]>")
  } else if input.is_at("<") {
    fail input.refusal("expected a tag, a comment or a CDATA section")
  } else if input.is_at("&") {
    match dtd.entities.expand_general(edit input, :content) {
      :character(_) => {}
      :entered => return
      :undeclared(reference) => {
        if parent.undeclared_entity is none { parent.undeclared_entity = Frozen.of(reference) }
        return
      }
    }
  } else {
    size = input.rest().bytes.find_in_or_end(text_ends)
    stray = input.rest().bytes[..size].find_bytes("]]>")
    input.advance(stray else size)
    if stray is not none {
      fail input.refusal("text can't have \"]]>\" in it; write ]]&gt;")
    }
  }

  if parent.first_text is none { parent.first_text = at }
}
