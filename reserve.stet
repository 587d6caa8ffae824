// A set that keeps the items that are beaten, so that they can come back when others are withdrawn.
//
// An item is in play from its insertion until its key is withdrawn. The members are the items in
// play that nothing in play beats, and the rest wait in reserve. Clearing withdraws every key below
// a cut-off.

part of pareto

// This is a type of its own, so that a plain set pays nothing for it, and so that merging one kind
// with the other doesn't compile.
pub type ReserveSet<Item: Owned, K: Key + Ordered + Owned> {
  pub readonly key_of: fn(Item) -> K,
  pub readonly criteria: List<Criterion<Item>>,
  // The members, in order of key.
  pub readonly items: List<Item>,
  reserve: Map<K, Item> = Map(),
  // A list for each member's key. Each key in reserve is listed behind one member that beats it. It
  // can't come back while that member stays, so a withdrawal only looks behind the members that
  // leave. A key that's withdrawn from the reserve stays in its list until then, or until it's
  // cleared.
  behind: Map<K, List<K>> = Map(),
  withdrawn: Set<K> = Set(),
  // Every key below this is withdrawn too, even one that the set has never seen. None of them is
  // stored in the fields above.
  cut_off: K? = none,
  // The position of the first member that's offered the next item.
  turn: Size = 0,
}
  claim every pub method { @has_same_functions(old self) }

// What became of an item that was inserted in a set with a reserve.
pub type Placement<K> =
  | added(List<K>)  // It's now a member, and sent these to the reserve. They're in order of key.
  | beaten_by(K)    // It joined the reserve, since the member with this key beats it.
  | repeated        // Nothing changed, since its key is in play already.
  | withdrawn       // Nothing changed, since its key has been withdrawn.

// What a withdrawal did to the members. Both lists are in order of key.
pub data Withdrawal<K> { left: List<K>, came_back: List<K> }

// Where a key stands in a set with a reserve.
pub type Status<K> =
  | member
  | in_reserve(K)  // The member with this key beats it.
  | withdrawn
  | unknown

// Returns an empty set. key_of has to give each distinct item a key of its own.
pub fn ReserveSet.new(
  take key_of: fn(Item) -> K,
  take criteria: List<Criterion<Item>>,
) -> ReserveSet<Item, K> {
  claim result.is_valid() == are_consistent(old criteria)
  claim every key: K { not result.has_in_play(key) and not result.is_withdrawn(key) }
  claim identical(result.key_of, old key_of) and identical(result.criteria, old criteria)

  ReserveSet { key_of, criteria, items: [] }
}

// Returns the member that has this key, in O(log n) time. It never returns an item in reserve.
pub fn ReserveSet.get(self, key: K) -> read Item? {
  claim terminates
  claim if result is some(found) { holds(@items, found) and @key_of(found) == key }
  claim if @is_tidy() { (result is not none) == @has_member(key) }

  find_member(@items, @key_of, key)
}

pub fn ReserveSet.reserve_size(self) -> Size { @reserve.size }

// Says where a key stands. For one in reserve, this takes O(n) comparisons on each criterion.
pub fn ReserveSet.status(self, key: K) -> Status<K> {
  claim terminates
  claim if @is_valid() {
    match result {
      :member => @has_member(key)
      :in_reserve(named) => any item: Item {
        @key_of(item) == key and @is_in_reserve(item) and @is_beaten_by(item, named)
      }
      :withdrawn => @is_withdrawn(key)
      :unknown => not @has_in_play(key) and not @is_withdrawn(key)
    }
  }

  if @get(key) is not none { return :member }
  if @is_cleared(key) or @withdrawn.has(key) { return :withdrawn }
  item = @reserve.get(key) else return :unknown

  // Only inconsistent comparisons can leave no member that beats it. Even those mustn't cause a
  // panic, so the item is then named itself.
  beater = @items.first_where(member => winner(@criteria, member, item) == :first) else item
  :in_reserve(@key_of(beater))
}

// Puts an item in play unless its key is known. It takes O(n) comparisons on each criterion.
pub fn ReserveSet.insert(edit self, take item: Item) -> Placement<K> {
  spec newcomer = old item
  spec before = old self
  spec was_valid = before.is_valid()

  claim terminates
  claim if was_valid { @is_valid() }
  claim @has_same_withdrawals(before)

  // An item is turned away exactly when its key is known, and then changes nothing.
  claim (result is :withdrawn) == before.is_withdrawn(@key_of(newcomer))
  claim if was_valid {
    (result is :repeated) == before.has_in_play(@key_of(newcomer))
  }

  claim if result is :withdrawn | :repeated { identical(self, before) }

  // Any other is put in play, nothing is lost, and the report is true.
  claim if was_valid and result is :added(_) | :beaten_by(_) { @has_gained(before, newcomer) }
  claim if was_valid { @bears_out(before, newcomer, result) }

  key = @key_of(item)
  @refusal(key) else @place(key, item)
}

// Withdraws these keys for good, even those that the set has never seen, and brings back the items
// that nothing in play beats any more.
pub fn ReserveSet.withdraw(edit self, take keys: List<K>) -> Withdrawal<K> {
  spec before = old self
  spec was_valid = before.is_valid()

  claim terminates
  claim if was_valid { @is_valid() }
  claim identical(@cut_off, before.cut_off)

  // Just these keys are withdrawn, and no other item is lost.
  claim every key: K {
    @is_withdrawn(key) == (before.is_withdrawn(key) or (old keys).has(key))
  }

  claim if was_valid {
    every x: Item {
      @is_in_play(x) == (before.is_in_play(x) and not @is_withdrawn(@key_of(x)))
    }
  }

  // The report says exactly who left and who came back.
  claim if was_valid { lists_members_lost(result.left, before, self) }
  claim if was_valid { lists_members_lost(result.came_back, self, before) }

  Gap { left, waiting } = @take_out(keys)
  came_back = @place_again(waiting)
  proof if was_valid { only_the_withdrawn_leave(before, self) }
  Withdrawal { left, came_back }
}

// Withdraws every key below the cut-off, even those that the set has never seen, and stops
// spending memory on them. The cut-off itself stays. This looks at everything in the set.
pub fn ReserveSet.clear_below(edit self, take cut_off: K) -> Withdrawal<K> {
  spec before = old self
  spec was_valid = before.is_valid()

  claim terminates
  claim if was_valid { @is_valid() }

  // Just the keys below the cut-off are withdrawn, and no other item is lost.
  claim every key: K {
    @is_withdrawn(key) == (before.is_withdrawn(key) or key < old cut_off)
  }

  claim if was_valid {
    every x: Item {
      @is_in_play(x) == (before.is_in_play(x) and @key_of(x) >= old cut_off)
    }
  }

  // The report says exactly who left and who came back.
  claim if was_valid { lists_members_lost(result.left, before, self) }
  claim if was_valid { lists_members_lost(result.came_back, self, before) }

  // The highest cut-off counts, so clearing again with no higher one changes nothing.
  claim every key: K {
    @is_cleared_up_to(key) == (before.is_cleared_up_to(key) or key <= old cut_off)
  }

  claim if before.is_cleared_up_to(old cut_off) { identical(self, before) }

  if not @is_new_cut_off(cut_off) {
    // An earlier clearing has left nothing in play below this cut-off.
    prove if was_valid {
      every key: K { not (@has_in_play(key) and key < cut_off) }
    }

    prove every x: Item {
      if @is_in_play(x) { @has_in_play(@key_of(x)) }
    }

    return Withdrawal { left: [], came_back: [] }
  }

  Gap { left, waiting } = @take_out_below(cut_off)
  came_back = @place_again(waiting)
  proof if was_valid { only_the_withdrawn_leave(before, self) }
  Withdrawal { left, came_back }
}

// Leaves the set as if it had been given the other set's insertions, withdrawals and clearings too.
pub fn ReserveSet.merge(edit self, take other: ReserveSet<Item, K>) fails DifferentFunctions {
  spec before = old self
  spec given = old other
  spec was_valid = before.is_valid()
  spec is_fair = was_valid and given.is_valid() and before.has_same_functions(given)

  claim terminates
  claim if was_valid { @is_valid() }

  // It's refused exactly when a merge of plain sets with these members would be.
  claim if before.has_same_functions(given) { succeeds }
  claim if succeeds { before.as_plain().looks_like(given.as_plain()) }
  claim if was_valid and given.is_valid() {
    succeeds
      == (before.as_plain().looks_like(given.as_plain())
        and before.as_plain().acts_like(given.as_plain()))
  }

  claim if fails { identical(self, before) }

  // Either side's withdrawal wins. The rest stays in play, unless its key is a repeat.
  claim if succeeds {
    every key: K {
      @is_withdrawn(key) == (before.is_withdrawn(key) or given.is_withdrawn(key))
    }
  }

  claim if succeeds {
    every key: K {
      @is_cleared_up_to(key) == (before.is_cleared_up_to(key) or given.is_cleared_up_to(key))
    }
  }

  claim if is_fair {
    every x: Item {
      @is_in_play(x)
        == (not @is_withdrawn(@key_of(x))
          and (before.is_in_play(x)
            or (given.is_in_play(x) and not before.has_in_play(@key_of(x)))))
    }
  }

  // The members are lent to plain sets, so that the functions get the very same checks.
  ours = ParetoSet { key_of: @key_of, criteria: @criteria, items: @items.take() }
  theirs = ParetoSet { key_of: other.key_of, criteria: other.criteria, items: take other.items }
  is_match = ours.matches(theirs) and ours.agrees_with(theirs)
  @items = take ours.items
  if not is_match { fail DifferentFunctions {} }

  // Nothing comes back until all that will be in play is known. Otherwise a crowd could become
  // members, only to be withdrawn or displaced by the merge's next step.
  var waiting = List<K>()
  if take other.cut_off is some(cut_off) and @is_new_cut_off(cut_off) {
    waiting = @take_out_below(cut_off).waiting
  }

  join(edit waiting, @take_out((take other.withdrawn).into_list()).waiting)
  spec emptied = self
  prove if was_valid {
    @has_stranded_only(before, waiting) and @has_lost_the_withdrawn(before)
  }

  their_members = @take_in(take theirs.items)
  spec midway = self
  their_reserve = into_values(take other.reserve)
  spec spares = their_reserve
  prove if is_fair {
    every x: Item { holds(their_reserve, x) == given.is_in_reserve(x) }
  }

  // No key is both a member's and in their reserve, so only a key of ours makes one a repeat.
  proof if is_fair {
    keys_are_unique(given)
    keys_are_unique(before)
    keys_are_unique(emptied)
    keys_are_unique(midway)
  }

  prove if is_fair { keys_agree(given.items, given.items, @key_of) }
  prove if is_fair { keys_agree(spares, spares, @key_of) }
  join(edit waiting, @take_in(their_reserve))
  prove if is_fair { midway.has_gained_all(emptied, given.items) }
  prove if is_fair { @has_gained_all(midway, spares) }

  // Their members go first, since those usually beat most of their reserve.
  _ = @place_each(their_members)
  _ = @place_again(waiting)
}

// Puts the items whose keys are unknown in the reserve, and returns those keys, to be placed.
fn ReserveSet.take_in(edit self, take items: List<Item>) -> List<K> {
  spec before = old self
  spec all = old items
  spec is_fair = before.is_tidy() and before.is_lean()
  spec are_unique = is_fair and keys_agree(all, all, before.key_of)

  claim @has_same_functions(before) and @has_same_withdrawals(before)
  claim if is_fair { @has_stranded_only(before, result) }
  claim if are_unique { @has_gained_all(before, all) }

  var waiting = List<K>()
  for at, item in take items {
    invariant if is_fair { @has_stranded_only(before, waiting) }
    invariant if are_unique { @has_gained_all(before, all[..at]) }

    proof if is_fair {
      keys_are_unique(before)
      keys_are_unique(self)
    }

    spec start = self
    key = @key_of(item)
    if @refusal(key) is not none { continue }
    waiting.push(@key_of(item))
    _ = @reserve.put(key, item)
    prove if is_fair { @has_gained(start, all[at]) }
  }

  waiting
}

// Says why an item with this key would be turned away.
fn ReserveSet.refusal(self, key: K) -> Placement<K>? {
  if @is_cleared(key) or @withdrawn.has(key) { return :withdrawn }
  if @behind.has(key) or @reserve.has(key) { return :repeated }
  none
}

// The keys of the members that have left, in order, and those that were listed behind them.
data Gap<K> { left: List<K>, waiting: List<K> }

// Withdraws the keys, but brings nothing back yet.
fn ReserveSet.take_out(edit self, take keys: List<K>) -> Gap<K> {
  spec before = old self
  spec is_fair = before.is_tidy() and before.is_lean()

  claim @has_same_functions(before) and identical(@cut_off, before.cut_off)
  claim every key: K {
    @is_withdrawn(key) == (before.is_withdrawn(key) or (old keys).has(key))
  }

  claim if is_fair { @has_gap(before, result) }

  left = @members_among(keys)
  waiting = @strike_out(keys)
  if left.size <= max_one_by_one {
    remove_each(edit @items, @key_of, left)
  } else {
    @items.retain(member => not @withdrawn.has(@key_of(member)))
  }

  // Either way, just the withdrawn members are gone. So only the waiting keys can be stranded.
  prove if is_fair { is_in_key_order(@items, @key_of) }
  prove if is_fair {
    every x: Item {
      holds(@items, x) == (holds(before.items, x) and not (old keys).has(@key_of(x)))
    }
  }

  prove if is_fair {
    every key: K {
      @has_member(key) == (before.has_member(key) and not @is_withdrawn(key))
    }
  }

  prove if is_fair { @is_tidy() and @is_lean() }
  prove if is_fair { @has_stranded_only(before, waiting) }
  Gap { left, waiting }
}

// Returns those of the keys that are members', each once and in order.
fn ReserveSet.members_among(self, keys: [K]) -> List<K> {
  claim is_rising(result)
  claim if @is_tidy() {
    every key: K { result.has(key) == (keys.has(key) and @has_member(key)) }
  }

  var found = List<K>()
  for key in keys {
    if @behind.has(key) and @get(key) is some(member) { found.push(@key_of(member)) }
  }

  sorted_without_repeats(found)
}

// Clears below a higher cut-off than the set's, but brings nothing back yet.
fn ReserveSet.take_out_below(edit self, take cut_off: K) -> Gap<K> {
  proved require not @is_cleared_up_to(cut_off)
  spec before = old self
  spec is_fair = before.is_tidy() and before.is_lean()

  claim @has_same_functions(before) and @cut_off == old cut_off
  claim every key: K {
    @is_withdrawn(key) == (before.is_withdrawn(key) or key < old cut_off)
  }

  claim if is_fair { @has_gap(before, result) }

  gap = @take_out(@keys_in_play_below(cut_off))
  spec emptied = self
  prove if is_fair {
    every key: K { not (@has_in_play(key) and key < cut_off) }
  } by {
    keys_are_unique(self)
  }

  @withdrawn.retain(key => key >= cut_off)
  forget_below(edit @behind, cut_off)
  @cut_off = cut_off

  // No key that was forgotten is in play, so none is stranded.
  prove if is_fair { @is_tidy() }
  prove if is_fair {
    every key: K { not @is_stranded(key) or emptied.is_stranded(key) }
  }

  gap
}

fn ReserveSet.is_cleared(self, key: K) -> Bool { @cut_off is some(cut_off) and key < cut_off }

fn ReserveSet.is_new_cut_off(self, cut_off: K) -> Bool {
  not (@cut_off is some(highest) and cut_off <= highest)
}

fn ReserveSet.keys_in_play_below(self, cut_off: K) -> List<K> {
  claim every key in result { key < cut_off }
  claim if @is_tidy() {
    every key: K { result.has(key) == (@has_in_play(key) and key < cut_off) }
  }

  // A key needn't be copyable, so it's made again from its item.
  var keys = @items[..position(@items, @key_of, cut_off)].map(member => @key_of(member))
  for key, item in @reserve {
    if key < cut_off { keys.push(@key_of(item)) }
  }

  keys.into_filtered(key => key < cut_off)
}

// Withdraws the keys from all but the list of members. Returns those that were listed behind them.
fn ReserveSet.strike_out(edit self, take keys: List<K>) -> List<K> {
  claim @has_same_functions(old self) and identical(@items, old @items)
  claim @has_struck_out(old self, old keys, result)

  var waiting = List<K>()
  for at, key in take keys {
    invariant @has_struck_out(old self, (old keys)[..at], waiting)

    join(edit waiting, @behind.swap_remove(key) else [])
    _ = @reserve.swap_remove(key)
    if not @is_cleared(key) { @withdrawn.put(key) }
  }

  waiting
}

// Finds a place for each of these keys that's still in reserve, and returns those that became
// members, in order. The best go first, or a crowd could become members, each scanning the rest,
// only for a later item to displace them all.
fn ReserveSet.place_again(edit self, take keys: List<K>) -> List<K> {
  spec before = old self
  spec is_fair = before.is_tidy() and before.is_lean()

  claim @has_same_functions(before) and @has_same_withdrawals(before)
  claim if is_fair {
    @has_placed(before, old keys) and lists_members_lost(result, self, before)
  }

  contenders = @list_plainly_beaten(keys)
  @place_each(@best_first(contenders))
}

// Lists each item behind a member that beats it, if a few tries find one, and returns the other
// keys that are in reserve. Most items then needn't be sorted.
fn ReserveSet.list_plainly_beaten(edit self, take keys: List<K>) -> List<K> {
  spec before = old self
  spec is_fair = before.is_tidy() and before.is_lean()

  claim identical(self, ReserveSet { ..before, behind: @behind, turn: @turn })
  claim if is_fair { @is_tidy() and @is_lean() }
  claim if is_fair {
    every k: K {
      if @is_stranded(k) {
        before.is_stranded(k) and (result.has(k) or not (old keys).has(k))
      }
    }
  }

  var rest = List<K>()
  for done, key in take keys {
    invariant if is_fair { @is_tidy() and @is_lean() }
    invariant if is_fair {
      every k: K {
        if @is_stranded(k) {
          before.is_stranded(k) and (rest.has(k) or not (old keys)[..done].has(k))
        }
      }
    }

    spec start = self
    item = @reserve.get(key) else continue
    @turn = @next_turn()
    if beater_in_turn(@items, @turn, @criteria, item) is some(at) {
      if edit @behind.get(@key_of(@items[at])) is some(listed) { listed.push(key) }

      // Every member has a list, so the item did join one.
      prove if is_fair {
        is_listed(@behind, @key_of(@items[at]), (old keys)[done])
          and not @is_stranded((old keys)[done])
      }

      prove every m: K {
        every k: K {
          if is_listed(start.behind, m, k) { is_listed(@behind, m, k) }
        }
      }

      prove every k: K { not @is_stranded(k) or start.is_stranded(k) }
    } else {
      rest.push(key)
    }
  }

  rest
}

// Returns those of the keys that are in reserve, with no item after one that it beats.
fn ReserveSet.best_first(self, keys: [K]) -> List<K> {
  claim if @is_tidy() {
    every key in keys { result.has(key) or not @reserve.has(key) }
  }

  // No answer shows this, but it's why nothing that comes back is displaced by the next.
  claim if @is_tidy() {
    every j in 0..result.size {
      every i in 0..j {
        @reserve.get(result[i]) is some(earlier)
          and @reserve.get(result[j]) is some(later)
          and not beats(@criteria, later, earlier)
      }
    }
  }

  var items = List<read Item>()
  for at, key in keys {
    invariant if @is_tidy() {
      every k in keys[..at] {
        not @reserve.has(k) or any item in items { @key_of(item) == k }
      }
    }

    invariant if @is_tidy() {
      every item in items { @is_in_reserve(item) }
    }

    if @reserve.get(key) is some(item) { items.push(item) }
  }

  sort_best_first(edit items, @criteria)
  items.map(item => @key_of(item))
}

// Places these keys of the reserve one by one, and returns those that became members, in order.
fn ReserveSet.place_each(edit self, take keys: List<K>) -> List<K> {
  spec before = old self
  spec is_fair = before.is_tidy() and before.is_lean()

  claim @has_same_functions(before) and @has_same_withdrawals(before)
  claim if is_fair {
    @has_placed(before, old keys) and lists_members_lost(result, self, before)
  }

  var added = List<K>()
  for at, key in take keys {
    invariant @has_same_functions(before) and @has_same_withdrawals(before)
    invariant if is_fair { @has_placed(before, (old keys)[..at]) }
    invariant if is_fair {
      every k in added { not before.has_member(k) }
    }

    invariant if is_fair {
      every k: K { not @has_member(k) or before.has_member(k) or added.has(k) }
    }

    spec start = self
    item = @reserve.swap_remove(key) else continue
    prove if is_fair { @is_tidy() }
    prove if is_fair {
      every k: K { not @is_stranded(k) or (k != key and start.is_stranded(k)) }
    }

    prove if is_fair { start.has_gained(self, item) }
    if @place(@key_of(item), item) is :added(_) {
      // No member beat it, so it was stranded from the start, and wasn't a member then.
      prove if is_fair { start.is_stranded(key) }
      prove if is_fair { not before.has_member(key) }
      prove if is_fair {
        every k: K { not @has_member(k) or start.has_member(k) or k == key }
      }

      added.push(key)
    }
  }

  // If the comparisons are inconsistent, one that's added may be displaced by the next.
  added.retain(key => @behind.has(key))
  sorted_without_repeats(added)
}

// Makes an item a member, or lists it behind one that beats it. Its key mustn't be in the set.
fn ReserveSet.place(edit self, take key: K, take item: Item) -> Placement<K> {
  spec newcomer = old item
  spec before = old self
  spec is_fair = before.is_tidy()
    and old key == before.key_of(newcomer)
    and not before.has_in_play(old key)
    and not before.is_withdrawn(old key)

  claim @has_same_functions(before) and @has_same_withdrawals(before)
  claim result is :added(_) | :beaten_by(_)
  claim if is_fair { @is_tidy() }
  claim if is_fair and before.is_lean() { @is_lean() }
  claim if is_fair { @has_gained(before, newcomer) }
  claim if is_fair { @bears_out(before, newcomer, result) }
  claim if is_fair {
    every other: K { not @is_stranded(other) or before.is_stranded(other) }
  }

  @turn = @next_turn()
  match challenge_in_turn(edit @items, @turn, @criteria, item) {
    :lost_to(at) => {
      member = @key_of(@items[at])
      if edit @behind.get(member) is some(keys) { keys.push(@key_of(item)) }
      _ = @reserve.put(key, item)

      // Every member has a list, so the item did join one.
      prove if is_fair {
        is_listed(@behind, member, old key) and not @is_stranded(old key)
      }

      prove every m: K {
        every k: K {
          if is_listed(before.behind, m, k) { is_listed(@behind, m, k) }
        }
      }

      prove if is_fair {
        every other: K { not @is_stranded(other) or before.is_stranded(other) }
      }

      prove if is_fair { @is_tidy() }
      prove if is_fair { @has_gained(before, newcomer) }
      :beaten_by(member)
    }
    :displaced(losers) => {
      displaced = losers.map(loser => @key_of(loser))

      // The newcomer beats the losers, and so beats all that was behind them.
      beaten = demote(losers, edit @reserve, edit @behind, @key_of)
      _ = @behind.put(@key_of(item), beaten)
      @items.insert(position(@items, @key_of, key), item)

      // The members are in order, and no key is in two places.
      prove if is_fair { holds(@items, newcomer) }
      prove if is_fair { @bears_out(before, newcomer, :added(displaced)) }
      prove if is_fair { is_in_key_order(@items, @key_of) }
      proof if is_fair { leaves_no_loser(@criteria, before.items, @items, newcomer) }
      prove if is_fair {
        every k: K {
          displaced.has(k) == any member in before.items {
            @key_of(member) == k and beats(@criteria, newcomer, member)
          }
        }
      }

      prove if is_fair {
        every k: K {
          @has_member(k) == (k == old key or (before.has_member(k) and not displaced.has(k)))
        }
      }

      prove if is_fair {
        every k: K {
          @reserve.has(k) == (before.reserve.has(k) or displaced.has(k))
        }
      }

      prove if is_fair { @is_tidy() }

      // The losers are still in play.
      prove if is_fair {
        every member in before.items {
          @is_in_reserve(member) == beats(@criteria, newcomer, member)
        }
      }

      prove if is_fair {
        every x: Item {
          if before.is_in_reserve(x) { @is_in_reserve(x) }
        }
      }

      prove if is_fair {
        every x: Item {
          if @is_in_reserve(x) { before.is_in_reserve(x) or holds(before.items, x) }
        }
      }

      prove if is_fair {
        every x: Item {
          @is_in_reserve(x)
            == (before.is_in_reserve(x)
              or (holds(before.items, x) and beats(@criteria, newcomer, x)))
        }
      }

      prove if is_fair { @has_gained(before, newcomer) }

      // They and all that was behind them are behind the newcomer, so nothing is stranded.
      prove if is_fair {
        every member in before.items {
          if beats(@criteria, newcomer, member) {
            is_listed(@behind, old key, @key_of(member))
          } else {
            holds(@items, member)
          }
        }
      }

      prove if is_fair {
        every member in before.items {
          every k: K {
            if is_listed(before.behind, @key_of(member), k) {
              is_listed(
                @behind,
                if beats(@criteria, newcomer, member) { old key } else { @key_of(member) },
                k,
              )
            }
          }
        }
      }

      prove if is_fair {
        every other: K {
          if displaced.has(other) { not @is_stranded(other) }
        }
      }

      prove if is_fair {
        every other: K {
          displaced.has(other) or identical(@reserve.get(other), before.reserve.get(other))
        }
      }

      prove if is_fair {
        every other: K { not @is_stranded(other) or before.is_stranded(other) }
      }

      :added(displaced)
    }
  }
}

fn ReserveSet.next_turn(self) -> Size {
  if @turn + 1 < @items.size { @turn + 1 } else { 0 }
}

// Takes the keys below the cut-off out of each member's list.
fn forget_below<K: Key + Ordered + Owned>(edit behind: Map<K, List<K>>, cut_off: K) {
  claim every member: K { behind.has(member) == (old behind).has(member) }
  claim every member: K {
    every key: K {
      is_listed(behind, member, key) == (is_listed(old behind, member, key) and key >= cut_off)
    }
  }

  for _, edit keys in behind {
    if keys.is_empty() { continue }
    keys.retain(key => key >= cut_off)

    // No other member could use this room, so each would otherwise keep the most that it ever had.
    keys.shrink_to_fit()
  }
}

// Moves former members to the reserve. Returns their keys, and those that were listed behind them.
fn demote<Item: Owned, K: Key + Ordered + Owned>(
  take losers: List<Item>,
  edit reserve: Map<K, Item>,
  edit behind: Map<K, List<K>>,
  key_of: fn(Item) -> K,
) -> List<K> {
  spec all = old losers

  claim has_taken_lists(old behind, behind, all.map(key_of), result)
  claim every loser in all { result.has(key_of(loser)) }
  claim come_from(old behind, all.map(key_of), result)
  claim has_stored(old reserve, reserve, all, key_of)

  var beaten = List<K>()
  for at, loser in take losers {
    invariant has_taken_lists(old behind, behind, all[..at].map(key_of), beaten)
    invariant every done in all[..at] { beaten.has(key_of(done)) }
    invariant come_from(old behind, all[..at].map(key_of), beaten)
    invariant has_stored(old reserve, reserve, all[..at], key_of)

    join(edit beaten, behind.swap_remove(key_of(loser)) else [])
    beaten.push(key_of(loser))
    _ = reserve.put(key_of(loser), loser)
  }

  beaten
}

// A scan from the start would list most of the reserve behind the member with the lowest key, and
// pass it all on to the next when that one's withdrawn. So a few others are tried first. It's only
// a few, since the scan may end at once where they'd all be in vain.
fn challenge_in_turn<Item: Owned>(
  edit members: List<Item>,
  turn: Size,
  criteria: [Criterion<Item>],
  newcomer: Item,
) -> Outcome<Item> {
  spec before = old members

  // These are the claims of `challenge`.
  claim if result is :lost_to(at) { at < members.size }
  claim if result is :lost_to(_) { identical(members, before) }
  claim if are_consistent(criteria) and result is :lost_to(at) {
    beats(criteria, members[at], newcomer)
  }

  claim if are_consistent(criteria)
      and has_no_loser(criteria, before)
      and result is :displaced(losers) {
    is_unbeaten(criteria, newcomer, before)
      and identical(losers, before.filter(member => beats(criteria, newcomer, member)))
      and identical(members, before.filter(member => not beats(criteria, newcomer, member)))
  }

  if beater_in_turn(members, turn, criteria, newcomer) is some(at) { return :lost_to(at) }
  challenge(edit members, criteria, newcomer)
}

// Returns the position of a member that beats the item, from the few whose turn it is.
fn beater_in_turn<Item>(
  members: [Item],
  turn: Size,
  criteria: [Criterion<Item>],
  item: Item,
) -> Size? {
  claim if result is some(at) { at < members.size }
  claim if are_consistent(criteria) and result is some(at) { beats(criteria, members[at], item) }

  for at in turn..min(turn + tries_in_turn, members.size) {
    if winner(criteria, members[at], item) == :first { return at }
  }

  none
}

const tries_in_turn = 8
