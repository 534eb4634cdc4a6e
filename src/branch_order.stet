// The order of a choice's branches, which never changes what fits. There are two:
// - As they're offered. The plain names come first, and the declared ones first among those.
//   `allowed` lists them so, and of elements that are tied, a repair inserts the first.
// - As they're written. Of the branches that are tied for a child, a repair follows the first, and
//   an inserted element is filled from the first that's least work.
//
// One pattern serves for both. Its branches stay as they're written, and a summary of the plain
// names goes before them, so (b+ | a) becomes (a | b+ | a). Only this module can tell a summary
// from a branch, so other code gets the offered order unless it asks here for the written one.
import ./graph { State }
import ./groups { fits_group }
import ./patterns { Children, Names, Pattern, are_equivalent, fits }

// Names with no `?`, `*` or `+`, of which a child may have any one.
pub type PlainNames { pub readonly names: Names, is_summary: Bool = false }

pub fn PlainNames.new(take names: Names) -> PlainNames { PlainNames { names } }

// A summary has none, since its names are all in the branches after it.
pub fn PlainNames.as_written(self) -> [Text] {
  if @is_summary { [] } else { @names }
}

// Puts a summary of the plain names before the branches, unless those names come first already.
pub fn with_summary(take branches: List<Pattern>) -> List<Pattern> {
  claim every children: Children {
    fits_group(:choice, result, children.names) == fits_group(:choice, old branches, children.names)
  }

  if branches.find_last_where(branch => branch is :one_of(_)) is none | some(0) { return branches }
  var names = List<Text>()
  for branch in branches {
    if branch is :one_of(plain) { names.extend(plain.names) }
  }

  listed = Names.of(names) else panic("a branch is a plain name")
  branches.insert(0, :one_of(Frozen.of(PlainNames { names: listed, is_summary: true })))
  branches
}

// This has to wait until the whole DTD has been read.
pub fn with_declared_first<T>(pattern: Pattern, declared: Map<Text, T>) -> Pattern {
  claim are_equivalent(result, pattern)

  match pattern {
    :empty => :empty
    :one_of(plain) => {
      names = plain.names.sorted_by(name => not declared.has(name))
      :one_of(Frozen.of(PlainNames { names, is_summary: plain.is_summary }))
    }
    :sequence(a, b) =>
      patterns.sequence(with_declared_first(a, declared), with_declared_first(b, declared))
    :choice(a, b) =>
      patterns.choice(with_declared_first(a, declared), with_declared_first(b, declared))
    :one_or_more(item) => {
      repeated = patterns.one_or_more(with_declared_first(item, declared))
      prove every children: Children {
        fits(repeated, children.names) == fits(pattern, children.names)
      } by {
        patterns.same_repeats(repeated, pattern, children.names)
      }

      repeated
    }
  }
}

// `offered` is the first of the tied moves that takes some child. Returns the first as written that
// does the same.
pub fn written_move(
  states: [State],
  tied: [Size],
  offered: Size,
  does_the_same: fn(Size) -> Bool,
) -> Size {
  if not is_summary(states[offered]) { return offered }
  tied.first_where(move => not is_summary(states[move]) and does_the_same(move))
    else panic("each of a summary's names is in a branch")
}

fn is_summary(state: State) -> Bool { state.way is :move(plain, _) and plain.is_summary }
