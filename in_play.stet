// The claims on a set with a reserve are written in terms of these definitions, which are never
// compiled.

part of pareto

pub spec fn ReserveSet.is_in_play(self, item: Item) -> Bool {
  holds(@items, item) or @is_in_reserve(item)
}

pub spec fn ReserveSet.is_in_reserve(self, item: Item) -> Bool {
  @reserve.get(@key_of(item)) is some(kept) and identical(kept, item)
}

pub spec fn ReserveSet.is_withdrawn(self, key: K) -> Bool {
  @withdrawn.has(key) or @is_below_cut_off(key)
}

pub spec fn ReserveSet.is_below_cut_off(self, key: K) -> Bool {
  @cut_off is some(cut_off) and key < cut_off
}

// The set has been cleared with this cut-off, or a higher one.
pub spec fn ReserveSet.is_cleared_up_to(self, key: K) -> Bool {
  @cut_off is some(cut_off) and key <= cut_off
}

pub spec fn ReserveSet.has_same_withdrawals(self, other: ReserveSet<Item, K>) -> Bool {
  identical(@withdrawn, other.withdrawn) and identical(@cut_off, other.cut_off)
}

pub spec fn ReserveSet.has_member(self, key: K) -> Bool { has_key(@items, @key_of, key) }

pub spec fn ReserveSet.has_in_play(self, key: K) -> Bool { @has_member(key) or @reserve.has(key) }

// The member with this key beats the item.
pub spec fn ReserveSet.is_beaten_by(self, item: Item, key: K) -> Bool {
  any member in @items { @key_of(member) == key and beats(@criteria, member, item) }
}

pub spec fn ReserveSet.has_same_functions(self, other: ReserveSet<Item, K>) -> Bool {
  identical(@key_of, other.key_of) and identical(@criteria, other.criteria)
}

pub spec fn ReserveSet.as_plain(self) -> ParetoSet<Item, K> {
  ParetoSet { key_of: @key_of, criteria: @criteria, items: @items }
}

// What's in play is what was before, and the newcomer.
pub spec fn ReserveSet.has_gained(self, before: ReserveSet<Item, K>, newcomer: Item) -> Bool {
  every x: Item {
    @is_in_play(x) == (before.is_in_play(x) or identical(x, newcomer))
  }
}

// An insertion's report is true. It names a member that beats the newcomer, or else the newcomer is
// a member, and it lists exactly those that no longer are.
pub spec fn ReserveSet.bears_out(
  self,
  before: ReserveSet<Item, K>,
  newcomer: Item,
  report: Placement<K>,
) -> Bool {
  match report {
    :added(displaced) => displaced
        == before.items.filter(member => beats(@criteria, newcomer, member)).map(x => @key_of(x))
      and every x: Item {
        holds(@items, x)
          == (identical(x, newcomer)
            or (holds(before.items, x) and not beats(@criteria, newcomer, x)))
      }
    :beaten_by(named) => identical(@items, before.items) and @is_beaten_by(newcomer, named)
    :repeated | :withdrawn => identical(@items, before.items)
  }
}

// These keys are in order, and are exactly those of the first set's members that aren't the
// second's.
pub spec fn lists_members_lost<Item: Owned, K: Key + Ordered + Owned>(
  keys: [K],
  first: ReserveSet<Item, K>,
  second: ReserveSet<Item, K>,
) -> Bool {
  is_rising(keys) and every key: K {
    keys.has(key) == (first.has_member(key) and not second.has_member(key))
  }
}

pub spec fn is_rising<K: Ordered>(keys: [K]) -> Bool {
  every j in 0..keys.size {
    every i in 0..j { keys[i] < keys[j] }
  }
}

// Every call keeps this true.
pub spec fn ReserveSet.is_valid(self) -> Bool {
  @is_tidy() and @is_lean() and every key: K { not @is_stranded(key) }
}

// No key below the cut-off is stored as withdrawn, or in a member's list.
pub spec fn ReserveSet.is_lean(self) -> Bool {
  every key: K {
    if @is_below_cut_off(key) {
      not @withdrawn.has(key) and every member: K { not is_listed(@behind, member, key) }
    }
  }
}

// One of the set's collections has this key, or an item with it.
pub spec fn ReserveSet.stores(self, key: K) -> Bool {
  @has_member(key)
    or @reserve.has(key)
    or @behind.has(key)
    or @withdrawn.has(key)
    or any member: K { is_listed(@behind, member, key) }
}

// The members are as a plain set's would be, and have a list each. No key is in two places.
pub spec fn ReserveSet.is_tidy(self) -> Bool {
  are_consistent(@criteria)
    and is_in_key_order(@items, @key_of)
    and has_no_loser(@criteria, @items)
    and (every key: K { @behind.has(key) == @has_member(key) })
    and (every key: K { not (@is_withdrawn(key) and @has_in_play(key)) })
    and every key: K {
      if @reserve.get(key) is some(item) { @key_of(item) == key and not @behind.has(key) }
    }
}

// The key is in reserve, but isn't listed behind a member that beats it. That's only so in the
// middle of a withdrawal, a clearing or a merge.
pub spec fn ReserveSet.is_stranded(self, key: K) -> Bool {
  @reserve.get(key) is some(item) and not any member in @items {
    beats(@criteria, member, item) and is_listed(@behind, @key_of(member), key)
  }
}

pub spec fn is_listed<K: Key>(behind: Map<K, List<K>>, member: K, key: K) -> Bool {
  behind.get(member) is some(keys) and keys.has(key)
}

pub spec fn has_key<Item, K: Equal>(items: [Item], key_of: fn(Item) -> K, key: K) -> Bool {
  any item in items { key_of(item) == key }
}

// The members are exactly what comparing every pair of the items in play would leave.
pub proof fn members_are_the_unbeaten<Item: Owned, K: Key + Ordered + Owned>(
  set: ReserveSet<Item, K>,
) {
  require set.is_valid()

  claim every x: Item {
    holds(set.items, x)
      == (set.is_in_play(x) and every rival: Item {
        not (set.is_in_play(rival) and beats(set.criteria, rival, x))
      })
  }
}

// Whatever calls follow a clearing, the set stores nothing for a key below the cut-off.
pub proof fn cleared_keys_are_forgotten<Item: Owned, K: Key + Ordered + Owned>(
  set: ReserveSet<Item, K>,
  cut_off: K,
) {
  require set.is_valid(), set.is_cleared_up_to(cut_off)

  claim every key: K {
    if key < cut_off { not set.stores(key) }
  }
}

// A key is in play exactly when an item with that key is, and then only one is.
proof fn keys_are_unique<Item: Owned, K: Key + Ordered + Owned>(set: ReserveSet<Item, K>) {
  require set.is_tidy()

  claim every key: K {
    set.has_in_play(key) == any x: Item { set.is_in_play(x) and set.key_of(x) == key }
  }

  claim every x: Item {
    every y: Item {
      if set.is_in_play(x) and set.is_in_play(y) and set.key_of(x) == set.key_of(y) {
        identical(x, y)
      }
    }
  }
}

// What's in play is what was before, and those of these items whose keys were unknown.
spec fn ReserveSet.has_gained_all(self, before: ReserveSet<Item, K>, items: [Item]) -> Bool {
  every x: Item {
    @is_in_play(x)
      == (before.is_in_play(x)
        or (holds(items, x)
          and not before.has_in_play(@key_of(x))
          and not @is_withdrawn(@key_of(x))))
  }
}

// The set is valid, except that keys may be stranded. Those that weren't before are all waiting.
spec fn ReserveSet.has_stranded_only(self, before: ReserveSet<Item, K>, waiting: [K]) -> Bool {
  @is_tidy() and @is_lean() and every key: K {
    not @is_stranded(key) or before.is_stranded(key) or waiting.has(key)
  }
}

// The same items are in play, none of these keys is stranded, and no other has become so.
spec fn ReserveSet.has_placed(self, before: ReserveSet<Item, K>, keys: [K]) -> Bool {
  @is_tidy()
    and @is_lean()
    and (every key: K {
      not @is_stranded(key) or (before.is_stranded(key) and not keys.has(key))
    })
    and every x: Item { @is_in_play(x) == before.is_in_play(x) }
}

// What's in play is what was before, less what's now withdrawn.
spec fn ReserveSet.has_lost_the_withdrawn(self, before: ReserveSet<Item, K>) -> Bool {
  every x: Item {
    @is_in_play(x) == (before.is_in_play(x) and not @is_withdrawn(@key_of(x)))
  }
}

// What's withdrawn has left play, nothing has come back, and the gap lists the members that left.
spec fn ReserveSet.has_gap(self, before: ReserveSet<Item, K>, gap: Gap<K>) -> Bool {
  @has_stranded_only(before, gap.waiting)
    and @has_lost_the_withdrawn(before)
    and (every key: K {
      @has_member(key) == (before.has_member(key) and not @is_withdrawn(key))
    })
    and lists_members_lost(gap.left, before, self)
}

// Nothing that comes back displaces a member, since both were in play before.
proof fn only_the_withdrawn_leave<Item: Owned, K: Key + Ordered + Owned>(
  before: ReserveSet<Item, K>,
  after: ReserveSet<Item, K>,
) {
  require before.is_valid(), after.is_valid(), after.has_same_functions(before)
  require after.has_lost_the_withdrawn(before)

  claim every key: K {
    if before.has_member(key) { after.has_member(key) == not after.is_withdrawn(key) }
  }
}

// These keys are withdrawn, and have left the reserve. All that was behind them is in `waiting`.
spec fn ReserveSet.has_struck_out(
  self,
  before: ReserveSet<Item, K>,
  keys: [K],
  waiting: [K],
) -> Bool {
  has_taken_lists(before.behind, @behind, keys, waiting)
    and identical(@cut_off, before.cut_off)
    and (every key: K {
      @withdrawn.has(key)
        == (before.withdrawn.has(key) or (keys.has(key) and not before.is_below_cut_off(key)))
    })
    and every key: K {
      if keys.has(key) {
        not @reserve.has(key)
      } else {
        identical(@reserve.get(key), before.reserve.get(key))
      }
    }
}

// These members' lists are gone, and all that they listed is in `taken`. The others are as they
// were.
spec fn has_taken_lists<K: Key>(
  before: Map<K, List<K>>,
  after: Map<K, List<K>>,
  members: [K],
  taken: [K],
) -> Bool {
  (every member: K {
    after.has(member) == (before.has(member) and not members.has(member))
  })
    and every member: K {
      every key: K {
        if is_listed(before, member, key) {
          if members.has(member) { taken.has(key) } else { is_listed(after, member, key) }
        } else {
          not is_listed(after, member, key)
        }
      }
    }
}

// Each of the keys is one of these members', or was in a list.
spec fn come_from<K: Key>(behind: Map<K, List<K>>, members: [K], keys: [K]) -> Bool {
  every key: K {
    if keys.has(key) {
      members.has(key) or any member: K { is_listed(behind, member, key) }
    }
  }
}

// Each of these items' keys now has one of them, and every other key has what it had.
spec fn has_stored<Item, K: Key>(
  before: Map<K, Item>,
  after: Map<K, Item>,
  items: [Item],
  key_of: fn(Item) -> K,
) -> Bool {
  every key: K {
    if has_key(items, key_of, key) {
      after.get(key) is some(item) and holds(items, item) and key_of(item) == key
    } else {
      identical(after.get(key), before.get(key))
    }
  }
}

// No member beats another once an unbeaten newcomer has displaced those that it beats.
proof fn leaves_no_loser<Item>(
  criteria: [Criterion<Item>],
  before: [Item],
  after: [Item],
  newcomer: Item,
) {
  require are_consistent(criteria), has_no_loser(criteria, before)
  require is_unbeaten(criteria, newcomer, before)
  require every x in after {
    identical(x, newcomer) or (holds(before, x) and not beats(criteria, newcomer, x))
  }

  claim has_no_loser(criteria, after)
}
