// What the proofs of merges keep track of.

part of pareto

// What's in play is what was before, and those of these items whose keys were unknown.
spec fn ReserveSet.has_gained_all(self, before: ReserveSet<Item, K>, items: [Item]) -> Bool {
  every x: Item {
    @is_in_play(x)
      == (before.is_in_play(x)
        or (holds(items, x)
          and not before.has_in_play(@key_of(x))
          and not @is_withdrawn(@key_of(x))))
  }
}

// A set whose functions act like ours is as good as one that was built with ours.
proof fn fits_our_functions<Item: Owned, K: Key + Ordered + Owned>(
  ours: ParetoSet<Item, K>,
  theirs: ParetoSet<Item, K>,
) {
  require theirs.is_valid(), ours.criteria.size == theirs.criteria.size, ours.acts_like(theirs)

  claim is_in_key_order(theirs.items, ours.key_of) and has_no_loser(ours.criteria, theirs.items)
}
