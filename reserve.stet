// A set that keeps the items that are beaten, so that they can come back when others are withdrawn.
//
// An item is in play from its insertion until its key is withdrawn. The members are the items in
// play that nothing in play beats, and the rest wait in reserve.

part of pareto

// This is a type of its own, so that a plain set pays nothing for it, and so that merging one kind
// with the other doesn't compile.
pub type ReserveSet<Item: Owned, K: Key + Ordered + Owned> {
  pub readonly key_of: fn(Item) -> K,
  pub readonly criteria: List<Criterion<Item>>,
  // The members, in order of key.
  pub readonly items: List<Item>,
  reserve: Map<K, Item> = Map(),
  // A list for each member's key. Each key in reserve is listed behind one member that beats it. It
  // can't come back while that member stays, so a withdrawal only looks behind the members that
  // leave. A key that's withdrawn from the reserve stays in its list until then.
  behind: Map<K, List<K>> = Map(),
  withdrawn: Set<K> = Set(),
  // The position of the first member that's offered the next item.
  turn: Size = 0,
}

// What became of an item that was inserted in a set with a reserve.
pub type Placement<K> =
  | added(List<K>)  // It's now a member, and sent these to the reserve. They're in order of key.
  | beaten_by(K)    // It joined the reserve, since the member with this key beats it.
  | repeated        // Nothing changed, since its key is in play already.
  | withdrawn       // Nothing changed, since its key has been withdrawn.

// What a withdrawal did to the members. Both lists are in order of key.
pub data Withdrawal<K> { left: List<K>, came_back: List<K> }

// Where a key stands in a set with a reserve.
pub type Status<K> =
  | member
  | in_reserve(K)  // The member with this key beats it.
  | withdrawn
  | unknown

// Returns an empty set. key_of has to give each distinct item a key of its own.
pub fn ReserveSet.new(
  take key_of: fn(Item) -> K,
  take criteria: List<Criterion<Item>>,
) -> ReserveSet<Item, K> {
  ReserveSet { key_of, criteria, items: [] }
}

// Returns the member that has this key, in O(log n) time. It never returns an item in reserve.
pub fn ReserveSet.get(self, key: K) -> read Item? { find_member(@items, @key_of, key) }

pub fn ReserveSet.reserve_size(self) -> Size { @reserve.size }

// Says where a key stands. For one in reserve, this takes O(n) comparisons on each criterion.
pub fn ReserveSet.status(self, key: K) -> Status<K> {
  if @get(key) is not none { return :member }
  if @withdrawn.has(key) { return :withdrawn }
  item = @reserve.get(key) else return :unknown

  // Only inconsistent comparisons can leave no member that beats it. Even those mustn't cause a
  // panic, so the item is then named itself.
  beater = @items.first_where(member => winner(@criteria, member, item) == :first) else item
  :in_reserve(@key_of(beater))
}

// Puts an item in play unless its key is known. It takes O(n) comparisons on each criterion.
pub fn ReserveSet.insert(edit self, take item: Item) -> Placement<K> {
  key = @key_of(item)
  if @withdrawn.has(key) { return :withdrawn }
  if @behind.has(key) or @reserve.has(key) { return :repeated }
  @place(key, item)
}

// Withdraws these keys for good, even those that the set has never seen, and brings back the items
// that nothing in play beats any more.
pub fn ReserveSet.withdraw(edit self, take keys: List<K>) -> Withdrawal<K> {
  has_member = keys.any(key => @behind.has(key))
  var waiting = List<K>()
  for key in take keys {
    join(edit waiting, @behind.swap_remove(key) else [])
    _ = @reserve.swap_remove(key)
    @withdrawn.put(key)
  }

  if not has_member { return Withdrawal { left: [], came_back: [] } }

  left = @member_keys().into_filtered(key => @withdrawn.has(key))
  @items.retain(member => not @withdrawn.has(@key_of(member)))
  var stayed = Set<K>()
  for member in @items { stayed.put(@key_of(member)) }

  for key in take waiting {
    if @reserve.swap_remove(key) is some(item) { _ = @place(key, item) }
  }

  // One that's placed may be displaced by the next, so only the end tells which came back.
  came_back = @member_keys().into_filtered(key => not stayed.has(key))
  Withdrawal { left, came_back }
}

// Leaves the set as if it had been given the other set's insertions and withdrawals too. It takes
// about as long as making those calls.
pub fn ReserveSet.merge(edit self, take other: ReserveSet<Item, K>) fails DifferentFunctions {
  // The members are lent to plain sets, so that the functions get the very same checks.
  ours = ParetoSet { key_of: @key_of, criteria: @criteria, items: @items.take() }
  theirs = ParetoSet { key_of: other.key_of, criteria: other.criteria, items: take other.items }
  is_match = ours.matches(theirs) and ours.agrees_with(theirs)
  @items = take ours.items
  if not is_match { fail DifferentFunctions {} }

  _ = @withdraw((take other.withdrawn).into_list())
  for item in take theirs.items { _ = @insert(item) }
  for (_, item) in take (take other.reserve).into_list() { _ = @insert(item) }
}

fn ReserveSet.member_keys(self) -> List<K> { @items.map(member => @key_of(member)) }

// Makes an item a member, or lists it behind one that beats it. Its key mustn't be in the set.
fn ReserveSet.place(edit self, take key: K, take item: Item) -> Placement<K> {
  @turn = if @turn + 1 < @items.size { @turn + 1 } else { 0 }
  match challenge_in_turn(edit @items, @turn, @criteria, item) {
    :lost_to(at) => {
      member = @key_of(@items[at])
      if edit @behind.get(member) is some(keys) { keys.push(@key_of(item)) }
      _ = @reserve.put(key, item)
      :beaten_by(member)
    }
    :displaced(losers) => {
      displaced = losers.map(loser => @key_of(loser))

      // The newcomer beats the losers, and so beats all that was behind them.
      var beaten = List<K>()
      for loser in take losers {
        join(edit beaten, @behind.swap_remove(@key_of(loser)) else [])
        beaten.push(@key_of(loser))
        _ = @reserve.put(@key_of(loser), loser)
      }

      _ = @behind.put(@key_of(item), beaten)
      @items.insert(position(@items, @key_of, key), item)
      :added(displaced)
    }
  }
}

// A scan from the start would list most of the reserve behind the member with the lowest key, and
// pass it all on to the next when that one's withdrawn. So a few others are tried first. It's only
// a few, since the scan may end at once where they'd all be in vain.
fn challenge_in_turn<Item: Owned>(
  edit members: List<Item>,
  turn: Size,
  criteria: [Criterion<Item>],
  newcomer: Item,
) -> Outcome<Item> {
  for at in turn..min(turn + tries_in_turn, members.size) {
    if winner(criteria, members[at], newcomer) == :first { return :lost_to(at) }
  }

  challenge(edit members, criteria, newcomer)
}

const tries_in_turn = 8

// Moves the shorter list onto the longer, or a run of ever better items would take quadratic time.
fn join<K>(edit keys: List<K>, take more: List<K>) {
  if more.size > keys.size { swap(edit keys, edit more) }
  keys.append(more)
}
