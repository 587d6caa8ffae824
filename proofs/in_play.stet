// Definitions and lemmas that the proofs of several steps share.

part of pareto

// Each key that's stranded, and wasn't before, is waiting.
spec fn ReserveSet.has_stranded_only(self, before: ReserveSet<Item, K>, waiting: [K]) -> Bool {
  @is_valid_mid_call() and every key: K {
    not @is_stranded(key) or before.is_stranded(key) or waiting.has(key)
  }
}

// These members' lists are gone, and all that they listed is in `taken`. The others are as they
// were.
spec fn has_taken_lists<K: Key>(
  before: Map<K, List<K>>,
  after: Map<K, List<K>>,
  members: [K],
  taken: [K],
) -> Bool {
  (every member: K {
    after.has(member) == (before.has(member) and not members.has(member))
  })
    and every member: K {
      every key: K {
        if is_listed(before, member, key) {
          if members.has(member) { taken.has(key) } else { is_listed(after, member, key) }
        } else {
          not is_listed(after, member, key)
        }
      }
    }
}

// A key is in play exactly when an item with that key is, and then only one is.
proof fn keys_are_unique<Item: Owned, K: Key + Ordered + Owned>(set: ReserveSet<Item, K>) {
  require set.fields_agree()

  claim every key: K {
    set.has_in_play(key) == any x: Item { set.is_in_play(x) and set.key_of(x) == key }
  }

  claim every x: Item {
    every y: Item {
      if set.is_in_play(x) and set.is_in_play(y) and set.key_of(x) == set.key_of(y) {
        identical(x, y)
      }
    }
  }
}
