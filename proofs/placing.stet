// What the proofs in reserve/placing.stet keep track of.

part of pareto

// The same items are in play, none of these keys is stranded, and no other has become so.
spec fn ReserveSet.has_placed(self, before: ReserveSet<Item, K>, keys: [K]) -> Bool {
  @is_valid_mid_call()
    and (every key: K {
      not @is_stranded(key) or (before.is_stranded(key) and not keys.has(key))
    })
    and every x: Item { @is_in_play(x) == before.is_in_play(x) }
}

// No key is stranded that wasn't before.
spec fn ReserveSet.has_stranded_none(self, before: ReserveSet<Item, K>) -> Bool {
  every key: K { not @is_stranded(key) or before.is_stranded(key) }
}

// The fields agree, and the item's key is unknown.
spec fn ReserveSet.can_place(self, item: Item) -> Bool {
  @fields_agree() and not @has_in_play(@key_of(item)) and not @is_withdrawn(@key_of(item))
}

// Each of the keys is one of these members', or was in a list.
spec fn come_from<K: Key>(behind: Map<K, List<K>>, members: [K], keys: [K]) -> Bool {
  every key: K {
    if keys.has(key) {
      members.has(key) or any member: K { is_listed(behind, member, key) }
    }
  }
}

// Each of these items' keys now has one of them, and every other key has what it had.
spec fn has_stored<Item, K: Key>(
  before: Map<K, Item>,
  after: Map<K, Item>,
  items: [Item],
  key_of: fn(Item) -> K,
) -> Bool {
  every key: K {
    if has_key(items, key_of, key) {
      after.get(key) is some(item) and holds(items, item) and key_of(item) == key
    } else {
      identical(after.get(key), before.get(key))
    }
  }
}

// The newcomer has a list, of the displaced members and all that theirs had. No other has changed.
spec fn has_passed_on_lists<K: Key>(
  before: Map<K, List<K>>,
  after: Map<K, List<K>>,
  displaced: [K],
  newcomer: K,
) -> Bool {
  (every member: K {
    after.has(member) == (member == newcomer or (before.has(member) and not displaced.has(member)))
  })
    and (every key in displaced { is_listed(after, newcomer, key) })
    and (every member: K {
      every key: K {
        if is_listed(before, member, key) {
          is_listed(after, if displaced.has(member) { newcomer } else { member }, key)
        }
      }
    })
    and every member: K {
      every key: K {
        if is_listed(after, member, key) {
          displaced.has(key) or any earlier: K { is_listed(before, earlier, key) }
        }
      }
    }
}

// The `require` lines say what `place_item` does to each field when no member beats the newcomer.
proof fn displacing_keeps_the_rules<Item: Owned, K: Key + Ordered + Owned>(
  before: ReserveSet<Item, K>,
  after: ReserveSet<Item, K>,
  newcomer: Item,
  displaced: [K],
) {
  spec criteria = before.criteria
  spec key = before.key_of(newcomer)
  spec losers = before.items.filter(member => beats(criteria, newcomer, member))

  require before.can_place(newcomer), is_unbeaten(criteria, newcomer, before.items)
  require after.has_same_functions(before), after.has_same_withdrawals(before)
  require after.bears_out(before, newcomer, :added(displaced))
  require is_in_key_order(after.items, after.key_of)
  require has_stored(before.reserve, after.reserve, losers, before.key_of)
  require has_passed_on_lists(before.behind, after.behind, displaced, key)

  claim after.fields_agree()
  claim if before.has_forgotten_cleared_keys() { after.has_forgotten_cleared_keys() }
  claim after.has_gained(before, newcomer)
  claim after.has_stranded_none(before)

  // No member beats another, and no key is in two places.
  prove holds(after.items, newcomer)
  leaves_no_loser(criteria, before.items, after.items, newcomer)
  prove every k: K {
    displaced.has(k) == any member in before.items {
      after.key_of(member) == k and beats(criteria, newcomer, member)
    }
  }

  prove every k: K {
    after.has_member(k) == (k == key or (before.has_member(k) and not displaced.has(k)))
  }

  prove every k: K {
    after.reserve.has(k) == (before.reserve.has(k) or displaced.has(k))
  }

  prove after.fields_agree()

  // The losers are still in play.
  prove every member in before.items {
    after.is_in_reserve(member) == beats(criteria, newcomer, member)
  }

  prove every x: Item {
    if before.is_in_reserve(x) { after.is_in_reserve(x) }
  }

  // They and all that was behind them are behind the newcomer, so nothing is stranded.
  prove every member in before.items {
    if beats(criteria, newcomer, member) {
      is_listed(after.behind, key, after.key_of(member))
    } else {
      holds(after.items, member)
    }
  }

  prove every member in before.items {
    every k: K {
      if is_listed(before.behind, after.key_of(member), k) {
        is_listed(
          after.behind,
          if beats(criteria, newcomer, member) { key } else { after.key_of(member) },
          k,
        )
      }
    }
  }
}
