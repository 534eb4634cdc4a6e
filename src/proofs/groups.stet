// Why a sequence can be split anywhere.
part of groups

spec fn splits_at(items: [Pattern], half: Int, names: [Text], cut: Int) -> Bool {
  0 <= half <= items.size
    and 0 <= cut <= names.size
    and fits_in_order(items[..half], names[..cut])
    and fits_in_order(items[half..], names[cut..])
}

proof fn join_halves(items: [Pattern], half: Int, names: [Text], cut: Int) {
  require splits_at(items, half, names, cut)
  claim fits_in_order(items, names)
  decreases half

  if half == 0 { return }
  prove every first in 0..=cut {
    if fits(items[0], names[..cut][..first])
        and fits_in_order(items[..half][1..], names[..cut][first..]) {
      fits_in_order(items, names)
    }
  } by {
    join_halves(items[1..], half - 1, names[first..], cut - first)
  }
}

proof fn split_halves(items: [Pattern], half: Int, names: [Text]) {
  require 0 <= half <= items.size, fits_in_order(items, names)
  claim any cut in 0..=names.size { splits_at(items, half, names, cut) }
  decreases half

  if half == 0 { return }

  prove every first in 0..=names.size {
    if fits(items[0], names[..first]) and fits_in_order(items[1..], names[first..]) {
      any cut in 0..=names.size { splits_at(items, half, names, cut) }
    }
  } by {
    split_halves(items[1..], half - 1, names[first..])
    prove every later in 0..=names.size - first {
      if splits_at(items[1..], half - 1, names[first..], later) {
        splits_at(items, half, names, first + later)
      }
    }
  }
}

proof fn halves_in_order(
  items: [Pattern],
  half: Int,
  left: Pattern,
  right: Pattern,
  names: [Text],
) {
  require 0 <= half <= items.size
  require every children: Children {
    fits(left, children.names) == fits_in_order(items[..half], children.names)
  }

  require every children: Children {
    fits(right, children.names) == fits_in_order(items[half..], children.names)
  }

  claim fits_in_order(items, names)
    == any cut in 0..=names.size { fits(left, names[..cut]) and fits(right, names[cut..]) }

  prove every cut in 0..=names.size {
    if splits_at(items, half, names, cut) { fits_in_order(items, names) }
  } by {
    join_halves(items, half, names, cut)
  }

  if fits_in_order(items, names) { split_halves(items, half, names) }
}
