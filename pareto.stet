// Keeps the best trade-offs among items that are judged on several criteria.
//
// One item beats another if it's at least as good on every criterion and better on one. A set holds
// exactly the items that nothing it was given beats, whatever order they came in.

pub module

// How one item fares against another on a single criterion.
pub type Comparison = better | tied | worse

// Says how its first argument fares against its second. It has to be consistent, which means that
// it puts all items in one order, where ties are allowed.
pub type Criterion<Item> = fn(Item, Item) -> Comparison

pub type ParetoSet<Item: Owned, K: Key + Ordered + Owned> {
  pub readonly key_of: fn(Item) -> K,
  pub readonly criteria: List<Criterion<Item>>,
  // The members, in order of key, so that sets with the same members are equal.
  pub readonly items: List<Item>,
}

// What became of an item that was inserted.
pub type Insertion<Item, K> =
  | added(List<Item>)  // It's now a member, and displaced these, which are in order of key.
  | beaten_by(K)       // Nothing changed, since the member with this key beats it.
  | repeated           // Nothing changed, since it's a member already.

// Two sets can only be merged if they have the same key function and the same list of criteria.
// Otherwise each may have discarded items that the other would keep.
pub data DifferentFunctions {}

DifferentFunctions is Shown {
  fn text(self) -> Text {
    "can't merge Pareto sets that have different keys or criteria"
  }
}

// Returns an empty set. key_of has to give each distinct item a key of its own.
pub fn ParetoSet.new(
  take key_of: fn(Item) -> K,
  take criteria: List<Criterion<Item>>,
) -> ParetoSet<Item, K> {
  ParetoSet { key_of, criteria, items: [] }
}

// Returns the member that has this key, in O(log n) time.
pub fn ParetoSet.get(self, key: K) -> read Item? {
  member = try @items.get(position(@items, @key_of, key))
  if @key_of(member) == key { member } else { none }
}

// Adds an item unless it's repeated or beaten, and removes the members that it beats. It takes O(n)
// comparisons on each criterion.
pub fn ParetoSet.insert(edit self, take item: Item) -> Insertion<Item, K> {
  key = @key_of(item)
  if @get(key) is not none { return :repeated }

  match challenge(edit @items, @criteria, item) {
    :lost_to(at) => :beaten_by(@key_of(@items[at]))
    :displaced(losers) => {
      @items.insert(position(@items, @key_of, key), item)
      :added(losers)
    }
  }
}

// Leaves the set as if it had been given the other set's items too. Members of one set never beat
// each other, so only pairs from different sets are compared, which takes O(n × m) comparisons.
pub fn ParetoSet.merge(edit self, take other: ParetoSet<Item, K>) fails DifferentFunctions {
  if other.key_of != @key_of or other.criteria != @criteria { fail DifferentFunctions {} }

  var newcomers = List<Item>()
  for item in take other.items {
    if @get(@key_of(item)) is not none { continue }
    if challenge(edit @items, @criteria, item) is :displaced(_) { newcomers.push(item) }
  }

  @items.append(newcomers)
  @items.sort_by(@key_of)
}

// Where an item with this key is, or would go, in a list that's in order of key.
fn position<Item, K: Ordered>(items: [Item], key_of: fn(Item) -> K, key: K) -> Size {
  items.partition_point(item => key_of(item) < key)
}

type Outcome<Item> = lost_to(Size) | displaced(List<Item>)

// Finds a member that beats the newcomer, or else removes the members that the newcomer beats.
fn challenge<Item: Owned>(
  edit members: List<Item>,
  criteria: [Criterion<Item>],
  newcomer: Item,
) -> Outcome<Item> {
  // The first member that wins or loses decides. If the newcomer beats that one then no other
  // member beats the newcomer, or it would beat that one too.
  at = members.find_where(member => winner(criteria, member, newcomer) != :neither)
    else return :displaced([])

  if winner(criteria, members[at], newcomer) == :first { return :lost_to(at) }
  :displaced(remove_beaten(edit members, at, criteria, newcomer))
}

// Moves out the items from `start` on that the newcomer beats. Both lists keep their order.
fn remove_beaten<Item: Owned>(
  edit items: List<Item>,
  start: Size,
  criteria: [Criterion<Item>],
  newcomer: Item,
) -> List<Item> {
  require start <= items.size

  var beaten = List<Item>()
  rest = items.split_off(start)
  for item in take rest {
    if winner(criteria, item, newcomer) == :second { beaten.push(item) } else { items.push(item) }
  }

  beaten
}

// Compares two scores where less is better, such as fares. A NaN is worse than any number, and ties
// with another NaN. If it tied with everything, as `<` would have it, the order would be
// inconsistent.
pub fn prefer_lower<Score: Ordered>(a: Score, b: Score) -> Comparison {
  if is_nan(a) or is_nan(b) { return prefer_number(a, b) }
  if a < b { :better } else if b < a { :worse } else { :tied }
}

// Compares two scores where more is better, such as ratings. A NaN is the worst score here too.
pub fn prefer_higher<Score: Ordered>(a: Score, b: Score) -> Comparison {
  if is_nan(a) or is_nan(b) { prefer_number(a, b) } else { prefer_lower(b, a) }
}

// Compares two scores of which at least one is a NaN.
fn prefer_number<Score: Ordered>(a: Score, b: Score) -> Comparison {
  if not is_nan(a) { :better } else if not is_nan(b) { :worse } else { :tied }
}

// Only a NaN, or a tuple or list that holds one, differs from itself.
fn is_nan<Score: Ordered>(score: Score) -> Bool { score != score }

// Which of two items beats the other. Neither does if they tie on everything, or if each is better
// on some criterion.
type Winner = first | second | neither

// Settles both directions in one pass, so that no criterion is asked twice about a pair.
fn winner<Item>(criteria: [Criterion<Item>], first: Item, second: Item) -> Winner {
  var leader = Winner.neither
  for criterion in criteria {
    match criterion(first, second) {
      :better => if leader == :second { return :neither } else { leader = :first }
      :worse => if leader == :first { return :neither } else { leader = :second }
      :tied => {}
    }
  }

  leader
}
