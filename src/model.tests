// A slow, plain model of content models, written from the XML standard, for other tests to use.
import ./patterns { Pattern }

// With only three names, generated children often fit a generated pattern, or nearly do.
pub type Letter = a | b | c

pub type Word = List<Letter> where it.size <= 4

pub type Shape =
  | letter(Letter)
  | then(Shape, Shape)
  | either(Shape, Shape)
  | maybe(Shape)
  | star(Shape)
  | plus(Shape)

pub fn names(word: [Letter]) -> List<Text> { word.map(letter => "{letter}") }

pub fn Shape.pattern(self) -> Pattern {
  match self {
    :letter(letter) => patterns.one_of(["{letter}"])
    :then(first, second) => patterns.sequence(first.pattern(), second.pattern())
    :either(left, right) => patterns.choice(left.pattern(), right.pattern())
    :maybe(item) => patterns.optional(item.pattern())
    :star(item) => patterns.zero_or_more(item.pattern())
    :plus(item) => patterns.one_or_more(item.pattern())
  }
}

// Where a match can end, if it begins at one of `starts`.
fn Shape.ends(self, children: [Text], starts: Set<Int>) -> Set<Int> {
  match self {
    :letter(letter) => Set.of(
      starts.keys()
        .filter(at => at < children.size and children[at] == "{letter}")
        .map(at => at + 1)
    )
    :then(first, second) => second.ends(children, first.ends(children, starts))
    :either(left, right) => left.ends(children, starts).union(right.ends(children, starts))
    :maybe(item) => item.ends(children, starts).union(starts)
    :star(item) => item.repeated_ends(children, starts).union(starts)
    :plus(item) => item.repeated_ends(children, starts)
  }
}

fn Shape.repeated_ends(self, children: [Text], starts: Set<Int>) -> Set<Int> {
  var ends = Set<Int>()
  loop {
    more = @ends(children, starts.union(ends))
    if more.size == ends.size { return ends }
    ends = more
  }
}

pub fn Shape.accepts(self, children: [Text]) -> Bool {
  @ends(children, Set.of([0])).has(children.size)
}

// As it's written in a declaration. Nested groups of one kind are run together, as people do.
pub fn Shape.group(self) -> Text {
  match self {
    :then(first, second) => "({first.items(is_sequence: true)}, {second.items(is_sequence: true)})"
    :either(left, right) => "({left.items(is_sequence: false)} | {right.items(is_sequence: false)})"
    else => "({@item()})"
  }
}

fn Shape.items(self, is_sequence: Bool) -> Text {
  item = @item()
  is_same_kind = if is_sequence { self is :then(_, _) } else { self is :either(_, _) }
  if is_same_kind { item[1..item.size - 1] } else { item }
}

fn Shape.item(self) -> Text {
  match self {
    :letter(letter) => "{letter}"
    :then(_, _) | :either(_, _) => @group()
    :maybe(item) => "{item.operand()}?"
    :star(item) => "{item.operand()}*"
    :plus(item) => "{item.operand()}+"
  }
}

fn Shape.operand(self) -> Text {
  if self is :letter(_) { @item() } else { @group() }
}

pub type Declaration = undeclared | empty | anything | mixed(Letter) | elements(Shape)

pub type AttributeCount = Int where 0 <= it <= 2

// What a DTD says of each letter, and how many attributes it requires of each.
pub data Alphabet { declarations: [Declaration; 3], required: [AttributeCount; 3] }

pub fn Alphabet.written(self) -> Text {
  var text = ""
  for letter in Letter.all {
    match @declarations[Int(letter)] {
      :undeclared => {}
      :empty => text.add("<!ELEMENT {letter} EMPTY>")
      :anything => text.add("<!ELEMENT {letter} ANY>")
      :mixed(child) => text.add("<!ELEMENT {letter} (#PCDATA | {child})*>")
      :elements(shape) => text.add("<!ELEMENT {letter} {shape.group()}>")
    }

    for number in 0..@required[Int(letter)] {
      text.add("<!ATTLIST {letter} n{number} CDATA #REQUIRED>")
    }
  }

  text
}

// The work of each letter that can be finished. Each round allows one more level of children.
pub fn Alphabet.work(self) -> Map<Text, Int> {
  var known = Map<Text, Int>()
  loop {
    var found = Map<Text, Int>()
    for letter in Letter.all {
      children: Int? = match @declarations[Int(letter)] {
        :undeclared => none
        :empty | :anything | :mixed(_) => 0
        :elements(shape) => shape.least_work(known)
      }

      if children is some(work) {
        found["{letter}"] = min(1 + @required[Int(letter)] + work, 1_000_000)
      }
    }

    if found == known { return found }
    known = found
  }
}

fn Shape.least_work(self, known: Map<Text, Int>) -> Int? {
  match self {
    :letter(letter) => known.get("{letter}")
    :then(first, second) => (try first.least_work(known)) + (try second.least_work(known))
    :either(left, right) => [left, right].filter_map(side => side.least_work(known)).min()
    :maybe(_) | :star(_) => 0
    :plus(item) => item.least_work(known)
  }
}

// The children that an inserted element is given.
pub fn Alphabet.filling(self, name: Str) -> List<Text> {
  letter = Letter.from_name(name) else panic("it's a letter")
  if @declarations[Int(letter)] is :elements(shape) { shape.filling(@work()) } else { [] }
}

fn Shape.filling(self, known: Map<Text, Int>) -> List<Text> {
  match self {
    :letter(letter) => ["{letter}"]
    :then(first, second) => first.filling(known) + second.filling(known)
    :either(left, right) => if left.least_work(known) == @least_work(known) {
      left.filling(known)
    } else {
      right.filling(known)
    }
    :maybe(_) | :star(_) => []
    :plus(item) => item.filling(known)
  }
}

// What a repair is judged by, in order: its edits, its insertions of what can't be finished, its
// removals and the work of its other insertions.
pub type Score = (Int, Int, Int, Int)

pub const removal: Score = (1, 0, 1, 0)

pub fn insertion(name: Str, work: Map<Text, Int>) -> Score {
  if work.get(name) is some(amount) { (1, 0, 0, amount) } else { (1, 1, 0, 0) }
}

pub fn sum(a: Score, b: Score) -> Score { (a.0 + b.0, a.1 + b.1, a.2 + b.2, a.3 + b.3) }

pub fn Shape.best_score(self, children: [Text], work: Map<Text, Int>) -> Score {
  all_removed: List<Score> = List.filled_by(children.size + 1, count => (count, 0, count, 0))
  @scores(children, work, all_removed)[children.size]
}

// For each number of children, the best score of repairs that use them up by the end of this shape.
// `before` has the same for its beginning.
fn Shape.scores(self, children: [Text], work: Map<Text, Int>, before: List<Score>) -> List<Score> {
  match self {
    :letter(letter) => {
      var after = before.map(score => sum(score, insertion("{letter}", work)))
      for at, child in children {
        after[at + 1] = min(after[at + 1], sum(after[at], removal))
        if child == "{letter}" { after[at + 1] = min(after[at + 1], before[at]) }
      }

      after
    }
    :then(first, second) => second.scores(children, work, first.scores(children, work, before))
    :either(left, right) =>
      better(left.scores(children, work, before), right.scores(children, work, before))
    :maybe(item) => better(before, item.scores(children, work, before))
    :star(item) => better(before, Shape.plus(item).scores(children, work, before))
    :plus(item) => {
      var after = before
      loop {
        more = item.scores(children, work, better(before, after))
        if better(before, more) == better(before, after) { return more }
        after = more
      }
    }
  }
}

fn better(a: [Score], b: [Score]) -> List<Score> { List.filled_by(a.size, at => min(a[at], b[at])) }

// One way for children to begin: with this letter, and then with what fits `rest`, if there's any.
pub data Beginning { letter: Letter, rest: Shape? }

// In the order that they're written.
pub fn Shape.beginnings(self) -> List<Beginning> {
  match self {
    :letter(letter) => [Beginning { letter, rest: none }]
    :then(first, second) => followed_by(first.beginnings(), second)
      + if first.accepts([]) { second.beginnings() } else { [] }
    :either(left, right) => left.beginnings() + right.beginnings()
    :maybe(item) => item.beginnings()
    :star(item) | :plus(item) => followed_by(item.beginnings(), :star(item))
  }
}

fn followed_by(beginnings: [Beginning], next: Shape) -> List<Beginning> {
  beginnings.map(each => Beginning {
    letter: each.letter,
    rest: if each.rest is some(rest) { Shape.then(rest, next) } else { next },
  })
}
