// The claims on the public calls of a set with a reserve are written in terms of these definitions,
// which are never compiled. states.stet has `is_valid`.

part of pareto

pub spec fn ReserveSet.is_in_play(self, item: Item) -> Bool {
  holds(@items, item) or @is_in_reserve(item)
}

pub spec fn ReserveSet.is_in_reserve(self, item: Item) -> Bool {
  @reserve.get(@key_of(item)) is some(kept) and identical(kept, item)
}

pub spec fn ReserveSet.is_withdrawn(self, key: K) -> Bool {
  @withdrawn.has(key) or @is_below_cut_off(key)
}

pub spec fn ReserveSet.is_below_cut_off(self, key: K) -> Bool {
  @cut_off is some(cut_off) and key < cut_off
}

// The set has been cleared with this cut-off, or a higher one.
pub spec fn ReserveSet.is_cleared_up_to(self, key: K) -> Bool {
  @cut_off is some(cut_off) and key <= cut_off
}

pub spec fn ReserveSet.has_same_withdrawals(self, other: ReserveSet<Item, K>) -> Bool {
  identical(@withdrawn, other.withdrawn) and identical(@cut_off, other.cut_off)
}

pub spec fn ReserveSet.has_member(self, key: K) -> Bool { has_key(@items, @key_of, key) }

pub spec fn ReserveSet.has_in_play(self, key: K) -> Bool { @has_member(key) or @reserve.has(key) }

// The member with this key beats the item.
pub spec fn ReserveSet.is_beaten_by(self, item: Item, key: K) -> Bool {
  any member in @items { @key_of(member) == key and beats(@criteria, member, item) }
}

pub spec fn ReserveSet.has_same_functions(self, other: ReserveSet<Item, K>) -> Bool {
  identical(@key_of, other.key_of) and identical(@criteria, other.criteria)
}

pub spec fn ReserveSet.as_plain(self) -> ParetoSet<Item, K> {
  ParetoSet { key_of: @key_of, criteria: @criteria, items: @items }
}

// What's in play is what was before, and the newcomer.
pub spec fn ReserveSet.has_gained(self, before: ReserveSet<Item, K>, newcomer: Item) -> Bool {
  every x: Item {
    @is_in_play(x) == (before.is_in_play(x) or identical(x, newcomer))
  }
}

// An insertion's report is true. It names a member that beats the newcomer, or else the newcomer is
// a member, and it lists exactly those that no longer are.
pub spec fn ReserveSet.bears_out(
  self,
  before: ReserveSet<Item, K>,
  newcomer: Item,
  report: Placement<K>,
) -> Bool {
  match report {
    :added(displaced) => displaced
        == before.items.filter(member => beats(@criteria, newcomer, member)).map(x => @key_of(x))
      and every x: Item {
        holds(@items, x)
          == (identical(x, newcomer)
            or (holds(before.items, x) and not beats(@criteria, newcomer, x)))
      }
    :beaten_by(named) => identical(@items, before.items) and @is_beaten_by(newcomer, named)
    :repeated | :withdrawn => identical(@items, before.items)
  }
}

// These keys are in order, and are exactly those of the first set's members that aren't the
// second's.
pub spec fn lists_members_lost<Item: Owned, K: Key + Ordered + Owned>(
  keys: [K],
  first: ReserveSet<Item, K>,
  second: ReserveSet<Item, K>,
) -> Bool {
  is_rising(keys) and every key: K {
    keys.has(key) == (first.has_member(key) and not second.has_member(key))
  }
}

pub spec fn is_rising<K: Ordered>(keys: [K]) -> Bool {
  every j in 0..keys.size {
    every i in 0..j { keys[i] < keys[j] }
  }
}

// One of the set's collections has this key, or an item with it.
pub spec fn ReserveSet.stores(self, key: K) -> Bool {
  @has_member(key)
    or @reserve.has(key)
    or @behind.has(key)
    or @withdrawn.has(key)
    or any member: K { is_listed(@behind, member, key) }
}

pub spec fn has_key<Item, K: Equal>(items: [Item], key_of: fn(Item) -> K, key: K) -> Bool {
  any item in items { key_of(item) == key }
}
