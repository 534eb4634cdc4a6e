// Decides whether an entity may be expanded. All replacement text is let in through `enter`.

pub const default_limit = 10_000_000

// Each holds the chain of references, from the outermost to the one that was refused.
pub type Refused = recursive(List<Text>) | too_large(List<Text>, limit: Size)

// `chain` has the references that are being expanded, as written: `&name;` or `%name;`. `total` is
// the size of all the replacement text so far, counted again at each use. That includes the
// references in it, so even entities that expand to nothing can't keep the reader busy for long.
pub type Expansion {
  pub readonly limit: Size,
  pub readonly total: Size = 0,
  pub readonly chain: List<Text> = [],
  open: Set<Text> = Set(),
}
  claim @total <= @limit

  // No entity is ever expanded inside itself.
  claim every later in 0..@chain.size {
    every earlier in 0..later { @chain[earlier] != @chain[later] }
  }

  claim every reference: Text { @open.has(reference) == @chain.has(reference) }

pub fn Expansion.new(limit: Size) -> Expansion {
  claim result.limit == limit and result.total == 0 and result.chain.is_empty()

  Expansion { limit }
}

pub fn Expansion.room(self) -> Size { @limit - @total }

// Begins to expand an entity whose replacement text has `size` bytes.
pub fn Expansion.enter(edit self, reference: Text, size: Size) {
  claim @limit == old @limit
  claim if (old @chain).has(reference) {
    fails Refused.recursive(chain) and chain == old @chain + [reference]
  } else if old @total + size > @limit {
    fails Refused.too_large(chain, _) and chain == old @chain + [reference]
  } else {
    succeeds and @chain == old @chain + [reference] and @total == old @total + size
  }

  if @open.has(reference) { fail Refused.recursive(@chain + [reference]) }
  if size > @room() { fail @over_limit(reference) }
  @total += size
  @chain.push(reference)
  @open.add(reference)
}

pub fn Expansion.over_limit(self, reference: Text) -> Refused {
  :too_large(@chain + [reference], @limit)
}

// Ends the innermost expansion.
pub fn Expansion.leave(edit self) {
  require @chain.size > 0
  claim @chain == (old @chain)[..@chain.size] and @chain.size == old @chain.size - 1
  claim @limit == old @limit and @total == old @total

  reference = @chain.remove(@chain.size - 1)
  _ = @open.swap_remove(reference)
}

pub spec fn tells_of_recursion(message: Str, chain: [Text]) -> Bool {
  message.bytes == "an entity refers to itself: ".bytes + chain.join(" -> ")
}

pub spec fn tells_of_excess(message: Str, chain: [Text]) -> Bool {
  message.starts_with("entities expand beyond the limit")
    and message.bytes.ends_with(": ".bytes + chain.join(" -> "))
}

pub fn Refused.message(self) -> Text {
  claim match self {
    :recursive(chain) => tells_of_recursion(result, chain)
    :too_large(chain, _) => tells_of_excess(result, chain)
  }

  match self {
    :recursive(chain) => "an entity refers to itself: {chain.join(" -> ")}"
    :too_large(chain, limit) =>
      "entities expand beyond the limit of {limit.with_noun("byte", "bytes")}: {chain.join(" -> ")}"
  }
}
