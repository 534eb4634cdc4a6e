// Why mentions are found in the order of their elements.
part of attributes

proof fn stays_in_order(
  found: [Mention],
  more: [Mention],
  document: Document,
  done: Int,
  kinds: [Kind],
) {
  require 0 <= done < document.elements.size, is_in_order(found, document, done, kinds)
  require every mention: Mention {
    found.has(mention)
      == any i in 0..done { has_mention(document, document.elements[i], kinds, mention) }
  }

  require every mention: Mention {
    more.has(mention) == has_mention(document, document.elements[done], kinds, mention)
  }

  claim is_in_order(found + more, document, done + 1, kinds)

  prove every first: Mention {
    every second: Mention {
      if comes_before(first, second, found) or (found.has(first) and more.has(second)) {
        comes_before(first, second, found + more)
      }
    }
  } by {
    still_before(first, second, found, more)
  }
}

proof fn still_before(first: Mention, second: Mention, found: [Mention], more: [Mention]) {
  claim if comes_before(first, second, found) or (found.has(first) and more.has(second)) {
    comes_before(first, second, found + more)
  }
}
