// A slow, plain model of content models, written from the XML standard, for other tests to use.
import ./patterns { Pattern }

// With only three names, generated children often fit a generated pattern, or nearly do.
pub type Letter = a | b | c

pub type Word = List<Letter> where it.size <= 4

pub type Shape =
  | letter(Letter)
  | then(Shape, Shape)
  | either(Shape, Shape)
  | maybe(Shape)
  | star(Shape)
  | plus(Shape)

pub fn names(word: [Letter]) -> List<Text> { word.map(letter => "{letter}") }

pub fn Shape.pattern(self) -> Pattern {
  match self {
    :letter(letter) => patterns.one_of(["{letter}"])
    :then(first, second) => patterns.sequence(first.pattern(), second.pattern())
    :either(left, right) => patterns.choice(left.pattern(), right.pattern())
    :maybe(item) => patterns.optional(item.pattern())
    :star(item) => patterns.zero_or_more(item.pattern())
    :plus(item) => patterns.one_or_more(item.pattern())
  }
}

// Where a match can end, if it begins at one of `starts`.
fn Shape.ends(self, children: [Text], starts: Set<Int>) -> Set<Int> {
  match self {
    :letter(letter) => Set.of(
      starts.keys()
        .filter(at => at < children.size and children[at] == "{letter}")
        .map(at => at + 1)
    )
    :then(first, second) => second.ends(children, first.ends(children, starts))
    :either(left, right) => left.ends(children, starts).union(right.ends(children, starts))
    :maybe(item) => item.ends(children, starts).union(starts)
    :star(item) => item.repeated_ends(children, starts).union(starts)
    :plus(item) => item.repeated_ends(children, starts)
  }
}

fn Shape.repeated_ends(self, children: [Text], starts: Set<Int>) -> Set<Int> {
  var ends = Set<Int>()
  loop {
    more = @ends(children, starts.union(ends))
    if more.size == ends.size { return ends }
    ends = more
  }
}

pub fn Shape.accepts(self, children: [Text]) -> Bool {
  @ends(children, Set.of([0])).has(children.size)
}

// As it's written in a declaration. Nested groups of one kind are run together, as people do.
pub fn Shape.group(self) -> Text {
  match self {
    :then(first, second) => "({first.items(is_sequence: true)}, {second.items(is_sequence: true)})"
    :either(left, right) => "({left.items(is_sequence: false)} | {right.items(is_sequence: false)})"
    else => "({@item()})"
  }
}

fn Shape.items(self, is_sequence: Bool) -> Text {
  item = @item()
  is_same_kind = if is_sequence { self is :then(_, _) } else { self is :either(_, _) }
  if is_same_kind { item[1..item.size - 1] } else { item }
}

fn Shape.item(self) -> Text {
  match self {
    :letter(letter) => "{letter}"
    :then(_, _) | :either(_, _) => @group()
    :maybe(item) => "{item.operand()}?"
    :star(item) => "{item.operand()}*"
    :plus(item) => "{item.operand()}+"
  }
}

fn Shape.operand(self) -> Text {
  if self is :letter(_) { @item() } else { @group() }
}
