import ./model { Letter, Shape, Word }
import ./patterns { Pattern }

// Every element is as much work as any other.
fn repair_of(pattern: Pattern, children: [Text]) -> List<Step> {
  work: WorkByElement =
    Map.of(["a", "b", "c", "title", "para", "list", "note"], name => ("{name}", 1))
  Repairer(Frozen.of(Automaton(pattern)), work).shortest(children)
}

fn kept_or_inserted(steps: [Step]) -> List<Text> {
  steps.filter_map(step => if step is :keep(name) | :insert(name) { some(name) } else { none })
}

// Tries every way of making up to `edits` insertions and removals.
fn can_mend(shape: Shape, children: [Text], edits: Int) -> Bool {
  if shape.accepts(children) { return true }
  if edits == 0 { return false }
  for at in 0..=children.size {
    if at < children.size and can_mend(shape, children[..at] + children[at + 1..], edits - 1) {
      return true
    }

    for name in model.names(Letter.all) {
      if can_mend(shape, children[..at] + [name] + children[at..], edits - 1) { return true }
    }
  }

  false
}

test "a repair fits, and a search finds no shorter one" (shape: Shape, word: Word) {
  children = model.names(word)
  steps = repair_of(shape.pattern(), children)
  expect shape.accepts(kept_or_inserted(steps))

  // The search takes exponential time, so it goes two edits deep. The proof covers the rest.
  edits = steps.count(step => step is not :keep(_))
  expect edits == 0 or not can_mend(shape, children, min(edits - 1, 2))
}

// Repairs children against (title, (para | list)+, note?), and marks the edits with + and -.
fn mend_chapter(children: Str) -> Text {
  body = patterns.sequence(
    patterns.one_or_more(patterns.one_of(["para", "list"])),
    patterns.optional(patterns.one_of(["note"])),
  )
  chapter = patterns.sequence(patterns.one_of(["title"]), body)
  repair_of(chapter, children.words().map(name => "{name}"))
    .map(step => match step {
      :keep(name) => "{name}"
      :remove(name) => "-{name}"
      :insert(name) => "+{name}"
    })
    .join(" ")
}

test mend_chapter {
  "title para list note"      => "title para list note"
  ""                          => "+title +para"
  "list"                      => "+title list"
  "title title para"          => "title -title para"
  "para title"                => "+title para -title"
  "title para note para para" => "title para -note para para"
  "title stray note"          => "title +para -stray note"
}
