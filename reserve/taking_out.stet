// The first half of a withdrawal, a clearing or a merge. It takes keys out of play, and leaves the
// items that were behind them waiting to be placed.

part of pareto

// The keys of the members that have left, in order, and those that were listed behind them.
data Gap<K> { left: List<K>, waiting: List<K> }

// Withdraws the keys, but brings nothing back yet.
fn ReserveSet.take_out(edit self, take keys: List<K>) -> Gap<K> {
  spec before = old self
  spec was_valid_mid_call = before.is_valid_mid_call()

  claim @has_same_functions(before) and identical(@cut_off, before.cut_off)
  claim every key: K {
    @is_withdrawn(key) == (before.is_withdrawn(key) or (old keys).has(key))
  }

  claim if was_valid_mid_call { @has_gap(before, result) }

  left = @members_among(keys)
  waiting = @strike_out(keys)
  if left.size <= max_one_by_one {
    remove_each(edit @items, @key_of, left)
  } else {
    @items.retain(member => not @withdrawn.has(@key_of(member)))
  }

  // Either way, just the withdrawn members are gone. So only the waiting keys can be stranded.
  prove if was_valid_mid_call { is_in_key_order(@items, @key_of) }
  prove if was_valid_mid_call {
    every x: Item {
      holds(@items, x) == (holds(before.items, x) and not (old keys).has(@key_of(x)))
    }
  }

  prove if was_valid_mid_call {
    every key: K {
      @has_member(key) == (before.has_member(key) and not @is_withdrawn(key))
    }
  }

  prove if was_valid_mid_call { @is_valid_mid_call() }
  prove if was_valid_mid_call { @has_stranded_only(before, waiting) }
  Gap { left, waiting }
}

// Returns those of the keys that are members', each once and in order.
fn ReserveSet.members_among(self, keys: [K]) -> List<K> {
  claim is_rising(result)
  claim if @fields_agree() {
    every key: K { result.has(key) == (keys.has(key) and @has_member(key)) }
  }

  // A key needn't be copyable, so it's made again from its member. The quick test spares the other
  // keys that search.
  var found = List<K>()
  for key in keys {
    if @is_member_key(key) and @get(key) is some(member) { found.push(@key_of(member)) }
  }

  sorted_without_repeats(found)
}

// Withdraws the keys from all but the list of members. Returns those that were listed behind them.
fn ReserveSet.strike_out(edit self, take keys: List<K>) -> List<K> {
  claim @has_same_functions(old self) and identical(@items, old @items)
  claim @has_struck_out(old self, old keys, result)

  var waiting = List<K>()
  for at, key in take keys {
    invariant @has_struck_out(old self, (old keys)[..at], waiting)

    join(edit waiting, @behind.swap_remove(key) else [])
    _ = @reserve.swap_remove(key)
    if not @is_cleared(key) { @withdrawn.put(key) }
  }

  waiting
}

// Clears below a higher cut-off than the set's, but brings nothing back yet.
fn ReserveSet.take_out_below(edit self, take cut_off: K) -> Gap<K> {
  proved require not @is_cleared_up_to(cut_off)
  spec before = old self
  spec was_valid_mid_call = before.is_valid_mid_call()

  claim @has_same_functions(before) and @cut_off == old cut_off
  claim every key: K {
    @is_withdrawn(key) == (before.is_withdrawn(key) or key < old cut_off)
  }

  claim if was_valid_mid_call { @has_gap(before, result) }

  gap = @take_out(@keys_in_play_below(cut_off))
  spec emptied = self
  prove if was_valid_mid_call {
    every key: K { not (@has_in_play(key) and key < cut_off) }
  } by {
    keys_are_unique(self)
  }

  @withdrawn.retain(key => key >= cut_off)
  forget_below(edit @behind, cut_off)
  @cut_off = cut_off

  // No key that was forgotten is in play, so none is stranded.
  prove if was_valid_mid_call { @fields_agree() }
  prove if was_valid_mid_call {
    every key: K { not @is_stranded(key) or emptied.is_stranded(key) }
  }

  gap
}

fn ReserveSet.keys_in_play_below(self, cut_off: K) -> List<K> {
  claim every key in result { key < cut_off }
  claim if @fields_agree() {
    every key: K { result.has(key) == (@has_in_play(key) and key < cut_off) }
  }

  // A key needn't be copyable, so it's made again from its item.
  var keys = @items[..position(@items, @key_of, cut_off)].map(member => @key_of(member))
  for key, item in @reserve {
    if key < cut_off { keys.push(@key_of(item)) }
  }

  // If the fields agree, this drops nothing. It's here so that the first claim needn't assume that,
  // and so `clear_below` is proved to withdraw no higher key even if comparisons are inconsistent.
  keys.into_filtered(key => key < cut_off)
}

// Takes the keys below the cut-off out of each member's list.
fn forget_below<K: Key + Ordered + Owned>(edit behind: Map<K, List<K>>, cut_off: K) {
  claim every member: K { behind.has(member) == (old behind).has(member) }
  claim every member: K {
    every key: K {
      is_listed(behind, member, key) == (is_listed(old behind, member, key) and key >= cut_off)
    }
  }

  for _, edit keys in behind {
    if keys.is_empty() { continue }
    keys.retain(key => key >= cut_off)

    // No other member could use this room, so each would otherwise keep the most that it ever had.
    keys.shrink_to_fit()
  }
}
