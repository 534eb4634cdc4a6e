// Makes one pattern of a group's items, such as those of (a, b, c) or (a | b | c). It's proved to
// fit just the children that the group does as it's written. Runs of names are merged for speed,
// and branch_order.stet adds what a choice needs for ties and for `allowed`.
import ./branch_order
import ./patterns { Children, Names, Pattern, fits }

part proofs/groups

pub type Connector = sequence | choice

pub spec fn fits_group(connector: Connector, items: [Pattern], names: [Text]) -> Bool {
  match connector {
    :sequence => fits_in_order(items, names)
    :choice => any item in items { fits(item, names) }
  }
}

spec fn fits_in_order(items: [Pattern], names: [Text]) -> Bool {
  decreases items.size

  if items.size == 0 { return names.size == 0 }
  any cut in 0..=names.size {
    fits(items[0], names[..cut]) and fits_in_order(items[1..], names[cut..])
  }
}

pub fn pattern(connector: Connector, items: [Pattern]) -> Pattern {
  require items.size > 0
  claim every children: Children {
    fits(result, children.names) == fits_group(connector, items, children.names)
  }

  match connector {
    :sequence => balanced(connector, items)
    :choice => balanced(connector, branch_order.with_summary(with_names_merged(items)))
  }
}

// Real DTDs choose among a hundred names or more. As one `one_of`, each run of them makes a
// single move.
fn with_names_merged(choices: [Pattern]) -> List<Pattern> {
  claim every children: Children {
    fits_group(:choice, result, children.names) == fits_group(:choice, choices, children.names)
  }

  var names = List<Text>(), merged = List<Pattern>()
  for at, choice in choices {
    invariant every children: Children {
      fits_group(:choice, choices[..at], children.names)
        == (fits_group(:choice, merged, children.names)
          or (children.names.size == 1 and names.has(children.names[0])))
    }

    if choice is :one_of(plain) {
      names.extend(plain.names)
    } else {
      if Names.of(replace(edit names, [])) is some(run) { merged.push(patterns.one_of(run)) }
      merged.push(choice)
    }
  }

  if Names.of(names) is some(run) { merged.push(patterns.one_of(run)) }
  merged
}

// Joins the items into a tree that's shallow however many there are.
fn balanced(connector: Connector, items: [Pattern]) -> Pattern {
  require items.size > 0
  claim every children: Children {
    fits(result, children.names) == fits_group(connector, items, children.names)
  }

  if items.size == 1 { return items[0] }
  half = items.size / 2
  left = balanced(connector, items[..half])
  right = balanced(connector, items[half..])
  match connector {
    :sequence => {
      prove every children: Children {
        fits_in_order(items, children.names) == any cut in 0..=children.names.size {
          fits(left, children.names[..cut]) and fits(right, children.names[cut..])
        }
      } by {
        halves_in_order(items, half, left, right, children.names)
      }

      patterns.sequence(left, right)
    }
    :choice => patterns.choice(left, right)
  }
}
