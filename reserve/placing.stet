// Finds an item its place, which is among the members or in the list of one that beats it.
//
// `place_item` places one item that isn't in the set. `place_in_given_order` takes keys out of the
// reserve and does that for each. `place_best_first` chooses a quick order for it first.

part of pareto

// Finds a place for each of these keys that's still in reserve, and returns those that became
// members, in order. The best go first, or a crowd could become members, each scanning the rest,
// only for a later item to displace them all.
fn ReserveSet.place_best_first(edit self, take keys: List<K>) -> List<K> {
  spec before = old self
  spec was_valid_mid_call = before.is_valid_mid_call()

  claim @has_same_functions(before) and @has_same_withdrawals(before)
  claim if was_valid_mid_call {
    @has_placed(before, old keys) and lists_members_lost(result, self, before)
  }

  contenders = @list_plainly_beaten(keys)
  @place_in_given_order(@sorted_best_first(contenders))
}

// Lists each item behind a member that beats it, if a few tries find one, and returns the other
// keys that are in reserve. Most items then needn't be sorted.
fn ReserveSet.list_plainly_beaten(edit self, take keys: List<K>) -> List<K> {
  spec before = old self
  spec was_valid_mid_call = before.is_valid_mid_call()

  claim identical(self, ReserveSet { ..before, behind: @behind, turn: @turn })
  claim if was_valid_mid_call { @is_valid_mid_call() }
  claim if was_valid_mid_call {
    every k: K {
      if @is_stranded(k) {
        before.is_stranded(k) and (result.has(k) or not (old keys).has(k))
      }
    }
  }

  var rest = List<K>()
  for done, key in take keys {
    invariant if was_valid_mid_call {
      every k: K {
        if @is_stranded(k) {
          before.is_stranded(k) and (rest.has(k) or not (old keys)[..done].has(k))
        }
      }
    }

    item = @reserve.get(key) else continue
    @turn = @next_turn()
    if beater_in_turn(@items, @turn, @criteria, item) is some(at) {
      @list_behind(@key_of(@items[at]), key)
    } else {
      rest.push(key)
    }
  }

  rest
}

// Returns those of the keys that are in reserve, with no item after one that it beats.
fn ReserveSet.sorted_best_first(self, keys: [K]) -> List<K> {
  claim if @fields_agree() {
    every key in keys { result.has(key) or not @reserve.has(key) }
  }

  // No answer shows this, but it's why nothing that comes back is displaced by the next.
  claim if @fields_agree() {
    every j in 0..result.size {
      every i in 0..j {
        @reserve.get(result[i]) is some(earlier)
          and @reserve.get(result[j]) is some(later)
          and not beats(@criteria, later, earlier)
      }
    }
  }

  var items = List<read Item>()
  for at, key in keys {
    invariant if @fields_agree() {
      every k in keys[..at] {
        not @reserve.has(k) or any item in items { @key_of(item) == k }
      }
    }

    invariant if @fields_agree() {
      every item in items { @is_in_reserve(item) }
    }

    if @reserve.get(key) is some(item) { items.push(item) }
  }

  sort_best_first(edit items, @criteria)
  items.map(item => @key_of(item))
}

// Places these keys of the reserve one by one, and returns those that became members, in order.
fn ReserveSet.place_in_given_order(edit self, take keys: List<K>) -> List<K> {
  spec before = old self
  spec was_valid_mid_call = before.is_valid_mid_call()

  claim @has_same_functions(before) and @has_same_withdrawals(before)
  claim if was_valid_mid_call {
    @has_placed(before, old keys) and lists_members_lost(result, self, before)
  }

  var added = List<K>()
  for at, key in take keys {
    invariant @has_same_functions(before) and @has_same_withdrawals(before)
    invariant if was_valid_mid_call { @has_placed(before, (old keys)[..at]) }
    invariant if was_valid_mid_call {
      every k in added { not before.has_member(k) }
    }

    invariant if was_valid_mid_call {
      every k: K { not @has_member(k) or before.has_member(k) or added.has(k) }
    }

    spec start = self
    item = @reserve.swap_remove(key) else continue
    prove if was_valid_mid_call { @fields_agree() }
    prove if was_valid_mid_call {
      every k: K { not @is_stranded(k) or (k != key and start.is_stranded(k)) }
    }

    prove if was_valid_mid_call { start.has_gained(self, item) }
    if @place_item(@key_of(item), item) is :added(_) {
      // No member beat it, so it was stranded from the start, and wasn't a member then.
      prove if was_valid_mid_call { start.is_stranded(key) }
      prove if was_valid_mid_call { not before.has_member(key) }
      prove if was_valid_mid_call {
        every k: K { not @has_member(k) or start.has_member(k) or k == key }
      }

      added.push(key)
    }
  }

  // If the comparisons are inconsistent, one that's added may be displaced by the next.
  added.retain(key => @is_member_key(key))
  sorted_without_repeats(added)
}

// Makes an item a member, or lists it behind one that beats it. Its key mustn't be in the set.
fn ReserveSet.place_item(edit self, take key: K, take item: Item) -> Placement<K> {
  spec newcomer = old item
  spec before = old self
  spec is_new = before.can_place(newcomer) and old key == before.key_of(newcomer)

  claim @has_same_functions(before) and @has_same_withdrawals(before)
  claim result is :added(_) | :beaten_by(_)
  claim if is_new { @fields_agree() }
  claim if is_new and before.has_forgotten_cleared_keys() { @has_forgotten_cleared_keys() }
  claim if is_new { @has_gained(before, newcomer) }
  claim if is_new { @bears_out(before, newcomer, result) }
  claim if is_new { @has_stranded_none(before) }

  @turn = @next_turn()
  outcome = match beater_in_turn(@items, @turn, @criteria, item) {
    some(at) => Outcome<Item>.lost_to(at)
    none => challenge(edit @items, @criteria, item)
  }

  match take outcome {
    :lost_to(at) => {
      (member, listed) = (@key_of(@items[at]), @key_of(item))
      _ = @reserve.put(key, item)
      prove if is_new { @fields_agree() and @has_gained(before, newcomer) }
      @list_behind(member, listed)
      :beaten_by(member)
    }
    :displaced(losers) => {
      displaced = losers.map(loser => @key_of(loser))

      // The newcomer beats the losers, and so beats all that was behind them.
      beaten = demote(losers, edit @reserve, edit @behind, @key_of)
      _ = @behind.put(@key_of(item), beaten)
      @items.insert(position(@items, @key_of, key), item)
      proof if is_new {
        displacing_keeps_the_rules(before, self, newcomer, displaced)
      }

      :added(displaced)
    }
  }
}

// Lists a key of the reserve behind a member. If that member beats its item, it's no longer
// stranded.
fn ReserveSet.list_behind(edit self, member: K, take key: K) {
  spec before = old self

  claim identical(self, ReserveSet { ..before, behind: @behind })
  claim @has_stranded_none(before)
  claim if before.fields_agree() { @fields_agree() }
  claim if before.is_valid_mid_call() and @reserve.has(old key) { @is_valid_mid_call() }
  claim if before.fields_agree()
      and @reserve.get(old key) is some(item)
      and @is_beaten_by(item, member) {
    not @is_stranded(old key)
  }

  if edit @behind.get(member) is some(listed) { listed.push(key) }

  // Every member has a list, so the key did join one.
  prove if before.fields_agree() and @has_member(member) { is_listed(@behind, member, old key) }

  // No key left a list, so none has become stranded.
  prove every m: K {
    every k: K {
      if is_listed(before.behind, m, k) { is_listed(@behind, m, k) }
    }
  }
}

// Moves former members to the reserve. Returns their keys, and those that were listed behind them.
fn demote<Item: Owned, K: Key + Ordered + Owned>(
  take losers: List<Item>,
  edit reserve: Map<K, Item>,
  edit behind: Map<K, List<K>>,
  key_of: fn(Item) -> K,
) -> List<K> {
  spec all = old losers

  claim has_taken_lists(old behind, behind, all.map(key_of), result)
  claim every loser in all { result.has(key_of(loser)) }
  claim come_from(old behind, all.map(key_of), result)
  claim has_stored(old reserve, reserve, all, key_of)

  var beaten = List<K>()
  for at, loser in take losers {
    invariant has_taken_lists(old behind, behind, all[..at].map(key_of), beaten)
    invariant every done in all[..at] { beaten.has(key_of(done)) }
    invariant come_from(old behind, all[..at].map(key_of), beaten)
    invariant has_stored(old reserve, reserve, all[..at], key_of)

    join(edit beaten, behind.swap_remove(key_of(loser)) else [])
    beaten.push(key_of(loser))
    _ = reserve.put(key_of(loser), loser)
  }

  beaten
}

fn ReserveSet.next_turn(self) -> Size {
  if @turn + 1 < @items.size { @turn + 1 } else { 0 }
}

// Returns the position of a member that beats the item, from the few whose turn it is.
//
// A scan from the start would list most of the reserve behind the member with the lowest key, and
// pass it all on to the next when that one's withdrawn. So a few others are tried first. It's only
// a few, since the scan may end at once where they'd all be in vain.
fn beater_in_turn<Item>(
  members: [Item],
  turn: Size,
  criteria: [Criterion<Item>],
  item: Item,
) -> Size? {
  claim if result is some(at) { at < members.size }
  claim if are_consistent(criteria) and result is some(at) { beats(criteria, members[at], item) }

  for at in turn..min(turn + tries_in_turn, members.size) {
    if winner(criteria, members[at], item) == :first { return at }
  }

  none
}

// This only affects speed, and which of the members that beat an item it's listed behind. More
// tries spread the reserve better, but are all wasted on an item that few members beat. In the
// middle load of test/heavy_use.stet, a withdrawal took about 2.5 ms with 1 try, 0.3 ms with 4, and
// 0.1 ms with either 8 or 16.
const tries_in_turn = 8
