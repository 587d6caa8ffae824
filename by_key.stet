// Searches and edits a list that's in order of key, as both kinds of set keep their members.

part of pareto

// Up to this many members are added or removed one by one, which moves the later ones each time.
// Doing it in one go makes every member's key, which is only worth it for more.
const max_one_by_one = 32

// Returns the item with this key, from a list that's in order of key.
fn find_member<Item, K: Ordered>(items: [Item], key_of: fn(Item) -> K, key: K) -> read Item? {
  from items

  member = try items.get(position(items, key_of, key))
  if key_of(member) == key { member } else { none }
}

// Where an item with this key is, or would go, in a list that's in order of key.
fn position<Item, K: Ordered>(items: [Item], key_of: fn(Item) -> K, key: K) -> Size {
  claim result <= items.size
  claim if is_in_key_order(items, key_of) {
    every at, item in items { (key_of(item) < key) == (at < result) }
  }

  items.partition_point(item => key_of(item) < key)
}

// Joins two lists that are in order of key, and have no key in common.
fn interleave<Item, K: Ordered>(
  edit items: List<Item>,
  take more: List<Item>,
  key_of: fn(Item) -> K,
) {
  spec incoming = old more
  spec can_be_joined = is_in_key_order(old items, key_of)
    and is_in_key_order(incoming, key_of)
    and every a in old items {
      every b in incoming { key_of(a) != key_of(b) }
    }

  claim every x: Item {
    holds(items, x) == (holds(old items, x) or holds(incoming, x))
  }

  claim if can_be_joined { is_in_key_order(items, key_of) }

  if more.size > max_one_by_one {
    items.append(more)
    items.sort_by(key_of)
    return
  }

  for done, item in take more {
    invariant every x: Item {
      holds(items, x) == (holds(old items, x) or holds(incoming[..done], x))
    }

    prove if can_be_joined {
      every x in items { key_of(x) != key_of(item) }
    }

    items.insert(position(items, key_of, key_of(item)), item)
  }
}

// Removes the items with these keys from a list that's in order of key.
fn remove_each<Item, K: Ordered>(edit items: List<Item>, key_of: fn(Item) -> K, keys: [K]) {
  spec was_in_order = is_in_key_order(old items, key_of)

  claim if was_in_order { is_in_key_order(items, key_of) }
  claim if was_in_order {
    every x: Item {
      holds(items, x) == (holds(old items, x) and not keys.has(key_of(x)))
    }
  }

  for key in keys {
    at = position(items, key_of, key)
    if at < items.size and key_of(items[at]) == key { _ = items.remove(at) }
  }
}
