// What the proofs of merges keep track of.

part of pareto

// What's in play is what was before, and those of these items whose keys were unknown.
spec fn ReserveSet.has_gained_all(self, before: ReserveSet<Item, K>, items: [Item]) -> Bool {
  every x: Item {
    @is_in_play(x)
      == (before.is_in_play(x)
        or (holds(items, x)
          and not before.has_in_play(@key_of(x))
          and not @is_withdrawn(@key_of(x))))
  }
}

// A merge leaves this set `emptied` of what the other has withdrawn, and is `midway` when it has
// taken in the other's members. It's `after` when it has taken in the other's reserve too.
proof fn merging_loses_only_repeats<Item: Owned, K: Key + Ordered + Owned>(
  before: ReserveSet<Item, K>,
  given: ReserveSet<Item, K>,
  emptied: ReserveSet<Item, K>,
  midway: ReserveSet<Item, K>,
  after: ReserveSet<Item, K>,
) {
  spec spares = values_of(given.reserve)

  require before.fields_agree(), given.fields_agree(), emptied.fields_agree(), midway.fields_agree()
  require given.has_same_functions(before), emptied.has_same_functions(before)
  require midway.has_same_functions(before), after.has_same_functions(before)
  require midway.has_same_withdrawals(emptied), after.has_same_withdrawals(emptied)
  require emptied.has_lost_the_withdrawn(before)
  require if keys_agree(given.items, given.items, before.key_of) {
    midway.has_gained_all(emptied, given.items)
  }

  require if keys_agree(spares, spares, before.key_of) { after.has_gained_all(midway, spares) }

  claim every x: Item {
    after.is_in_play(x)
      == (not after.is_withdrawn(after.key_of(x))
        and (before.is_in_play(x)
          or (given.is_in_play(x) and not before.has_in_play(after.key_of(x)))))
  }

  prove every x: Item { holds(spares, x) == given.is_in_reserve(x) }

  // No key is both a member's and in their reserve, so only a key of ours makes one a repeat.
  keys_are_unique(given)
  keys_are_unique(before)
  keys_are_unique(emptied)
  keys_are_unique(midway)

  prove keys_agree(given.items, given.items, before.key_of)
  prove keys_agree(spares, spares, before.key_of)
  prove midway.has_gained_all(emptied, given.items)
  prove after.has_gained_all(midway, spares)
  prove every key: K {
    emptied.has_in_play(key) == (before.has_in_play(key) and not emptied.is_withdrawn(key))
  }

  prove every key: K {
    if midway.has_in_play(key) { emptied.has_in_play(key) or given.has_member(key) }
  }

  prove every x in spares {
    midway.has_in_play(before.key_of(x)) == emptied.has_in_play(before.key_of(x))
  }
}

// A set whose functions act like ours is as good as one that was built with ours.
proof fn fits_our_functions<Item: Owned, K: Key + Ordered + Owned>(
  ours: ParetoSet<Item, K>,
  theirs: ParetoSet<Item, K>,
) {
  require theirs.is_valid(), ours.criteria.size == theirs.criteria.size, ours.acts_like(theirs)

  claim is_in_key_order(theirs.items, ours.key_of) and has_no_loser(ours.criteria, theirs.items)
}
