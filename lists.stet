// Helpers for lists, which know nothing about the sets.

part of pareto

// Moves the shorter list onto the longer, or a run of ever better items would take quadratic time.
fn join<K: Equal>(edit keys: List<K>, take more: List<K>) {
  claim every key: K {
    keys.has(key) == ((old keys).has(key) or (old more).has(key))
  }

  if more.size > keys.size { swap(edit keys, edit more) }
  keys.append(more)
}

fn sorted_without_repeats<K: Ordered + Owned>(take keys: List<K>) -> List<K> {
  claim is_rising(result) and every key: K { result.has(key) == (old keys).has(key) }

  keys.sort()
  keys.dedup()
  keys
}

fn into_values<K: Key + Owned, Item: Owned>(take map: Map<K, Item>) -> List<Item> {
  claim identical(result, values_of(old map))

  var values = List<Item>()
  for (_, value) in take map.into_list() { values.push(value) }
  values
}

spec fn values_of<K: Key + Owned, Item: Owned>(map: Map<K, Item>) -> [Item] {
  map.entry_list().map(entry => entry.value)
}
