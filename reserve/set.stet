// A set that keeps the items that are beaten, so that they can come back when others are withdrawn.
//
// An item is in play from its insertion until its key is withdrawn. The members are the items in
// play that nothing in play beats, and the rest wait in reserve. Clearing withdraws every key below
// a cut-off.

part of pareto

// This is a type of its own, so that a plain set pays nothing for it, and so that merging one kind
// with the other doesn't compile.
pub type ReserveSet<Item: Owned, K: Key + Ordered + Owned> {
  pub readonly key_of: fn(Item) -> K,
  pub readonly criteria: List<Criterion<Item>>,
  // The members, in order of key.
  pub readonly items: List<Item>,
  reserve: Map<K, Item> = Map(),
  // A list for each member's key. Each key in reserve is listed behind one member that beats it. It
  // can't come back while that member stays, so a withdrawal only looks behind the members that
  // leave. A key that's withdrawn from the reserve stays in its list until then, or until it's
  // cleared.
  behind: Map<K, List<K>> = Map(),
  withdrawn: Set<K> = Set(),
  // Every key below this is withdrawn too, even one that the set has never seen. None of them is
  // stored in the fields above.
  cut_off: K? = none,
  // The position of the first member that's offered the next item.
  turn: Size = 0,
}
  claim every pub method { @has_same_functions(old self) }

// What became of an item that was inserted in a set with a reserve.
pub type Placement<K> =
  | added(List<K>)  // It's now a member, and sent these to the reserve. They're in order of key.
  | beaten_by(K)    // It joined the reserve, since the member with this key beats it.
  | repeated        // Nothing changed, since its key is in play already.
  | withdrawn       // Nothing changed, since its key has been withdrawn.

// What a withdrawal did to the members. Both lists are in order of key.
pub data Withdrawal<K> { left: List<K>, came_back: List<K> }

// Where a key stands in a set with a reserve.
pub type Status<K> =
  | member
  | in_reserve(K)  // The member with this key beats it.
  | withdrawn
  | unknown

// Returns an empty set. key_of has to give each distinct item a key of its own.
pub fn ReserveSet.new(
  take key_of: fn(Item) -> K,
  take criteria: List<Criterion<Item>>,
) -> ReserveSet<Item, K> {
  claim result.is_valid() == are_consistent(old criteria)
  claim every key: K { not result.has_in_play(key) and not result.is_withdrawn(key) }
  claim identical(result.key_of, old key_of) and identical(result.criteria, old criteria)

  ReserveSet { key_of, criteria, items: [] }
}

// Returns the member that has this key, in O(log n) time. It never returns an item in reserve.
pub fn ReserveSet.get(self, key: K) -> read Item? {
  claim terminates
  claim if result is some(found) { holds(@items, found) and @key_of(found) == key }
  claim if @fields_agree() { (result is not none) == @has_member(key) }

  find_member(@items, @key_of, key)
}

pub fn ReserveSet.reserve_size(self) -> Size { @reserve.size }

// Says where a key stands. For one in reserve, this takes O(n) comparisons on each criterion.
pub fn ReserveSet.status(self, key: K) -> Status<K> {
  claim terminates
  claim if @is_valid() {
    match result {
      :member => @has_member(key)
      :in_reserve(named) => any item: Item {
        @key_of(item) == key and @is_in_reserve(item) and @is_beaten_by(item, named)
      }
      :withdrawn => @is_withdrawn(key)
      :unknown => not @has_in_play(key) and not @is_withdrawn(key)
    }
  }

  if @get(key) is not none { return :member }
  if @is_withdrawn_key(key) { return :withdrawn }
  item = @reserve.get(key) else return :unknown

  // Only inconsistent comparisons can leave no member that beats it. Even those mustn't cause a
  // panic, so the item is then named itself.
  beater = @items.first_where(member => winner(@criteria, member, item) == :first) else item
  :in_reserve(@key_of(beater))
}

// Puts an item in play unless its key is known. It takes O(n) comparisons on each criterion.
pub fn ReserveSet.insert(edit self, take item: Item) -> Placement<K> {
  spec newcomer = old item
  spec before = old self
  spec was_valid = before.is_valid()

  claim terminates
  claim if was_valid { @is_valid() }
  claim @has_same_withdrawals(before)

  // An item is turned away exactly when its key is known, and then changes nothing.
  claim (result is :withdrawn) == before.is_withdrawn(@key_of(newcomer))
  claim if was_valid {
    (result is :repeated) == before.has_in_play(@key_of(newcomer))
  }

  claim if result is :withdrawn | :repeated { identical(self, before) }

  // Any other is put in play, nothing is lost, and the report is true.
  claim if was_valid and result is :added(_) | :beaten_by(_) { @has_gained(before, newcomer) }
  claim if was_valid { @bears_out(before, newcomer, result) }

  key = @key_of(item)
  @refusal(key) else @place_item(key, item)
}

// Withdraws these keys for good, even those that the set has never seen, and brings back the items
// that nothing in play beats any more.
pub fn ReserveSet.withdraw(edit self, take keys: List<K>) -> Withdrawal<K> {
  spec before = old self
  spec was_valid = before.is_valid()

  claim terminates
  claim if was_valid { @is_valid() }
  claim identical(@cut_off, before.cut_off)

  // Just these keys are withdrawn, and no other item is lost.
  claim every key: K {
    @is_withdrawn(key) == (before.is_withdrawn(key) or (old keys).has(key))
  }

  claim if was_valid {
    every x: Item {
      @is_in_play(x) == (before.is_in_play(x) and not @is_withdrawn(@key_of(x)))
    }
  }

  // The report says exactly who left and who came back.
  claim if was_valid { lists_members_lost(result.left, before, self) }
  claim if was_valid { lists_members_lost(result.came_back, self, before) }

  Gap { left, waiting } = @take_out(keys)
  came_back = @place_best_first(waiting)
  proof if was_valid { only_the_withdrawn_leave(before, self) }
  Withdrawal { left, came_back }
}

// Withdraws every key below the cut-off, even those that the set has never seen, and stops
// spending memory on them. The cut-off itself stays. This looks at everything in the set.
pub fn ReserveSet.clear_below(edit self, take cut_off: K) -> Withdrawal<K> {
  spec before = old self
  spec was_valid = before.is_valid()

  claim terminates
  claim if was_valid { @is_valid() }

  // Just the keys below the cut-off are withdrawn, and no other item is lost.
  claim every key: K {
    @is_withdrawn(key) == (before.is_withdrawn(key) or key < old cut_off)
  }

  claim if was_valid {
    every x: Item {
      @is_in_play(x) == (before.is_in_play(x) and @key_of(x) >= old cut_off)
    }
  }

  // The report says exactly who left and who came back.
  claim if was_valid { lists_members_lost(result.left, before, self) }
  claim if was_valid { lists_members_lost(result.came_back, self, before) }

  // The highest cut-off counts, so clearing again with no higher one changes nothing.
  claim every key: K {
    @is_cleared_up_to(key) == (before.is_cleared_up_to(key) or key <= old cut_off)
  }

  claim if before.is_cleared_up_to(old cut_off) { identical(self, before) }

  if not @is_new_cut_off(cut_off) {
    // An earlier clearing has left nothing in play below this cut-off.
    prove if was_valid {
      every key: K { not (@has_in_play(key) and key < cut_off) }
    }

    prove every x: Item {
      if @is_in_play(x) { @has_in_play(@key_of(x)) }
    }

    return Withdrawal { left: [], came_back: [] }
  }

  Gap { left, waiting } = @take_out_below(cut_off)
  came_back = @place_best_first(waiting)
  proof if was_valid { only_the_withdrawn_leave(before, self) }
  Withdrawal { left, came_back }
}

// Leaves the set as if it had been given the other set's insertions, withdrawals and clearings too.
pub fn ReserveSet.merge(edit self, take other: ReserveSet<Item, K>) fails DifferentFunctions {
  spec before = old self
  spec given = old other
  spec was_valid = before.is_valid()
  spec are_compatible = was_valid and given.is_valid() and before.has_same_functions(given)

  claim terminates
  claim if was_valid { @is_valid() }

  // It's refused exactly when a merge of plain sets with these members would be.
  claim if before.has_same_functions(given) { succeeds }
  claim if succeeds { before.as_plain().looks_like(given.as_plain()) }
  claim if was_valid and given.is_valid() {
    succeeds
      == (before.as_plain().looks_like(given.as_plain())
        and before.as_plain().acts_like(given.as_plain()))
  }

  claim if fails { identical(self, before) }

  // Either side's withdrawal wins. The rest stays in play, unless its key is a repeat.
  claim if succeeds {
    every key: K {
      @is_withdrawn(key) == (before.is_withdrawn(key) or given.is_withdrawn(key))
    }
  }

  claim if succeeds {
    every key: K {
      @is_cleared_up_to(key) == (before.is_cleared_up_to(key) or given.is_cleared_up_to(key))
    }
  }

  claim if are_compatible {
    every x: Item {
      @is_in_play(x)
        == (not @is_withdrawn(@key_of(x))
          and (before.is_in_play(x)
            or (given.is_in_play(x) and not before.has_in_play(@key_of(x)))))
    }
  }

  @view().check_functions(other.view())

  // Nothing comes back until all that will be in play is known. Otherwise a crowd could become
  // members, only to be withdrawn or displaced by the merge's next step.
  var waiting = @take_out_theirs(take other.cut_off, take other.withdrawn)
  spec emptied = self
  their_members = @take_in(take other.items)
  spec midway = self
  join(edit waiting, @take_in(into_values(take other.reserve)))
  proof if are_compatible {
    merging_loses_only_repeats(before, given, emptied, midway, self)
  }

  // Their members go first, since those usually beat most of their reserve.
  _ = @place_in_given_order(their_members)
  _ = @place_best_first(waiting)
}

// Says why an item with this key would be turned away.
fn ReserveSet.refusal(self, key: K) -> Placement<K>? {
  if @is_withdrawn_key(key) { return :withdrawn }
  if @is_member_key(key) or @reserve.has(key) { return :repeated }
  none
}

// Each member has a list in `behind`, even if it's empty, and no other key has one. Looking there
// is quicker than searching the members, which makes a key at each step.
fn ReserveSet.is_member_key(self, key: K) -> Bool { @behind.has(key) }

// A key that's been cleared is withdrawn too, though it isn't stored.
fn ReserveSet.is_withdrawn_key(self, key: K) -> Bool { @is_cleared(key) or @withdrawn.has(key) }

fn ReserveSet.is_cleared(self, key: K) -> Bool { @cut_off is some(cut_off) and key < cut_off }

fn ReserveSet.is_new_cut_off(self, cut_off: K) -> Bool {
  not (@cut_off is some(highest) and cut_off <= highest)
}
