// What the searches for referrers and for needed IDs keep true as they go.
part of references

spec fn are_first_referrers(
  found: Map<Frozen<Text>, Size>,
  document: Document,
  positions: [Size],
  count: Int,
) -> Bool {
  every at, index in positions {
    every mention: Mention {
      if at < count and is_reference_of(mention, document, index) {
        found.get(mention.name) is some(first) and first <= at
      }
    }
  }
}

spec fn is_default_reference(mention: Mention, rules: AttributeRules) -> Bool {
  rules.get(mention.attribute) is some(rule)
    and rule.kind is :reference | :references
    and rule.default_names.has(mention.name)
}

spec fn is_stack(stack: [Size], next: Int, count: Int) -> Bool {
  every upper, at in stack {
    next <= at < count and every lower in 0..upper { at < stack[lower] }
  }
}

// None of the first `count` elements needs a target that's been taken off the stack.
spec fn are_dropped_safely(
  stack: [Size],
  next: Int,
  ends: [Size],
  targets: [Target],
  count: Int,
) -> Bool {
  every at, target in targets {
    at < next
      or stack.has(at)
      or every i, end in ends { i >= count or not is_needed(target, i, end) }
  }
}
