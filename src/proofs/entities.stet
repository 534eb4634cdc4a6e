// Why the search for recursion misses none.
part of entities

spec fn Entities.is_settled(self, reference: Text, cleared: Set<Text>) -> Bool {
  cleared.has(reference) or @by_reference.get(reference)?.value is not some(:internal(_))
}

// None of these is recursive, and they lead only to each other.
spec fn Entities.is_clear(self, cleared: Set<Text>) -> Bool {
  every from in cleared {
    not @leads_to_itself(from) and every to: Text {
      if @refers(from, to) { @is_settled(to, cleared) }
    }
  }
}

proof fn stays_settled(entities: Entities, cleared: Set<Text>, chain: [Text], end: Int) {
  require entities.is_clear(cleared), entities.is_chain(chain), 1 <= end < chain.size
  require entities.is_settled(chain[1], cleared)
  claim entities.is_settled(chain[end], cleared)

  if end > 1 { stays_settled(entities, cleared, chain, end - 1) }
}

proof fn no_way_back(entities: Entities, from: Text, cleared: Set<Text>) {
  require entities.is_clear(cleared)
  require every to: Text {
    if entities.refers(from, to) { entities.is_settled(to, cleared) }
  }

  claim not entities.leads_to_itself(from)

  prove every chain: List<Text> {
    if chain.size > 1 and entities.is_chain(chain) and chain[0] == from {
      chain[chain.size - 1] != from
    }
  } by {
    stays_settled(entities, cleared, chain, chain.size - 1)
  }
}
