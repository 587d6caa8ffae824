// A set that keeps the items that are beaten, so that they can come back when others are withdrawn.
//
// An item is in play from its insertion until its key is withdrawn. The members are the items in
// play that nothing in play beats, and the rest wait in reserve.

part of pareto

// This is a type of its own, so that a plain set pays nothing for it, and so that merging one kind
// with the other doesn't compile.
pub type ReserveSet<Item: Owned, K: Key + Ordered + Owned> {
  pub readonly key_of: fn(Item) -> K,
  pub readonly criteria: List<Criterion<Item>>,
  // The members, in order of key.
  pub readonly items: List<Item>,
  reserve: Map<K, Item> = Map(),
}

// What became of an item that was inserted in a set with a reserve.
pub type Placement<K> =
  | added(List<K>)  // It's now a member, and sent these to the reserve. They're in order of key.
  | beaten_by(K)    // It joined the reserve, since the member with this key beats it.
  | repeated        // Nothing changed, since its key is in play already.

// Where a key stands in a set with a reserve.
pub type Status<K> =
  | member
  | in_reserve(K)  // The member with this key beats it.
  | unknown

// Returns an empty set. key_of has to give each distinct item a key of its own.
pub fn ReserveSet.new(
  take key_of: fn(Item) -> K,
  take criteria: List<Criterion<Item>>,
) -> ReserveSet<Item, K> {
  ReserveSet { key_of, criteria, items: [] }
}

// Returns the member that has this key, in O(log n) time. It never returns an item in reserve.
pub fn ReserveSet.get(self, key: K) -> read Item? { find_member(@items, @key_of, key) }

pub fn ReserveSet.reserve_size(self) -> Size { @reserve.size }

// Says where a key stands. For one in reserve, this takes O(n) comparisons on each criterion.
pub fn ReserveSet.status(self, key: K) -> Status<K> {
  if @get(key) is not none { return :member }
  item = @reserve.get(key) else return :unknown

  // Only inconsistent comparisons can leave no member that beats it. Even those mustn't cause a
  // panic, so the item is then named itself.
  beater = @items.first_where(member => winner(@criteria, member, item) == :first) else item
  :in_reserve(@key_of(beater))
}

// Puts an item in play unless its key is known. It takes O(n) comparisons on each criterion.
pub fn ReserveSet.insert(edit self, take item: Item) -> Placement<K> {
  key = @key_of(item)
  if @reserve.has(key) or @get(key) is not none { return :repeated }

  match challenge(edit @items, @criteria, item) {
    :lost_to(at) => {
      _ = @reserve.put(key, item)
      :beaten_by(@key_of(@items[at]))
    }
    :displaced(losers) => {
      displaced = losers.map(loser => @key_of(loser))
      for loser in take losers { _ = @reserve.put(@key_of(loser), loser) }
      @items.insert(position(@items, @key_of, key), item)
      :added(displaced)
    }
  }
}
