// Keeps the best trade-offs among items that are judged on several criteria.
//
// One item beats another if it's at least as good on every criterion and better on one. A set holds
// exactly the items that nothing it was given beats, whatever order they came in.

pub module

// This doesn't cover the functions that a user brings.
must not panic

part matching, reserve, in_play, best_first

// How one item fares against another on a single criterion.
pub type Comparison = better | tied | worse

// Says how its first argument fares against its second. It has to be consistent, which means that
// it puts all items in one order, where ties are allowed.
pub type Criterion<Item> = fn(Item, Item) -> Comparison

pub type ParetoSet<Item: Owned, K: Key + Ordered + Owned> {
  pub readonly key_of: fn(Item) -> K,
  pub readonly criteria: List<Criterion<Item>>,
  // The members, in order of key, so that sets with the same members are equal.
  pub readonly items: List<Item>,
}
  claim every pub method { @has_same_functions(old self) }

// What became of an item that was inserted.
pub type Insertion<Item, K> =
  | added(List<Item>)  // It's now a member, and displaced these, which are in order of key.
  | beaten_by(K)       // Nothing changed, since the member with this key beats it.
  | repeated           // Nothing changed, since it's a member already.

// Two sets can only be merged if they have the same key function and the same list of criteria.
// Otherwise each may have discarded items that the other would keep.
pub data DifferentFunctions {}

DifferentFunctions is Shown {
  fn text(self) -> Text {
    "can't merge Pareto sets that have different keys or criteria"
  }
}

// Returns an empty set. key_of has to give each distinct item a key of its own.
pub fn ParetoSet.new(
  take key_of: fn(Item) -> K,
  take criteria: List<Criterion<Item>>,
) -> ParetoSet<Item, K> {
  claim result.items.is_empty() and result.is_valid() == are_consistent(old criteria)
  claim identical(result.key_of, old key_of) and identical(result.criteria, old criteria)

  ParetoSet { key_of, criteria, items: [] }
}

// Returns the member that has this key, in O(log n) time.
pub fn ParetoSet.get(self, key: K) -> read Item? {
  claim terminates
  claim if result is some(found) { holds(@items, found) and @key_of(found) == key }
  claim if @is_valid() and result is none {
    every member in @items { @key_of(member) != key }
  }

  find_member(@items, @key_of, key)
}

// Adds an item unless it's repeated or beaten, and removes the members that it beats. It takes O(n)
// comparisons on each criterion.
pub fn ParetoSet.insert(edit self, take item: Item) -> Insertion<Item, K> {
  spec newcomer = old item
  spec before = old @items
  spec was_valid = (old self).is_valid()

  claim terminates
  claim if was_valid { @is_valid() }
  claim if was_valid {
    (result is :repeated) == any member in before { @key_of(member) == @key_of(newcomer) }
  }

  // A beaten or repeated item changes nothing.
  claim if result is not :added(_) { identical(self, old self) }

  // The member that's named does beat the item.
  claim if was_valid and result is :beaten_by(named) {
    any member in before {
      @key_of(member) == named and beats(@criteria, member, newcomer)
    }
  }

  // An item only gets in if no member beats it, and it displaces exactly those that it beats.
  claim if was_valid and result is :added(displaced) {
    is_unbeaten(@criteria, newcomer, before)
      and identical(displaced, before.filter(member => beats(@criteria, newcomer, member)))
      and every x: Item {
        holds(@items, x)
          == (identical(x, newcomer) or (holds(before, x) and not beats(@criteria, newcomer, x)))
      }
  }

  key = @key_of(item)
  if @get(key) is not none { return :repeated }

  match challenge(edit @items, @criteria, item) {
    :lost_to(at) => :beaten_by(@key_of(@items[at]))
    :displaced(losers) => {
      @items.insert(position(@items, @key_of, key), item)
      :added(losers)
    }
  }
}

// Leaves the set as if it had been given the other set's items too. Members of one set never beat
// each other, so only pairs from different sets are compared, which takes O(n × m) comparisons.
pub fn ParetoSet.merge(edit self, take other: ParetoSet<Item, K>) fails DifferentFunctions {
  spec ours = old @items
  spec theirs = old other.items
  spec were_valid = (old self).is_valid() and (old other).is_valid()

  claim terminates
  claim if (old self).has_same_functions(old other) { succeeds }
  claim if succeeds { (old self).looks_like(old other) }
  claim if were_valid {
    succeeds == ((old self).looks_like(old other) and (old self).acts_like(old other))
  }

  claim if fails { identical(self, old self) }

  // Even if the other set's functions differ, no member is left beaten or out of order.
  claim if were_valid { @is_valid() }

  // What's left is exactly what comparing every pair of the two sets' members would leave.
  claim if succeeds and were_valid and keys_agree(ours, theirs, @key_of) {
    every x: Item {
      holds(@items, x)
        == ((holds(ours, x) or holds(theirs, x))
          and is_unbeaten(@criteria, x, ours)
          and is_unbeaten(@criteria, x, theirs))
    }
  }

  if not @matches(other) or not @agrees_with(other) { fail DifferentFunctions {} }
  proof if were_valid { fits_our_functions(self, other) }

  var newcomers = List<Item>()
  for at, item in take other.items {
    invariant if were_valid { @is_valid() }
    invariant if were_valid { is_in_key_order(newcomers, @key_of) }
    invariant every newcomer in newcomers { holds(theirs[..at], newcomer) }
    invariant if were_valid {
      every member in @items { holds(ours, member) }
    }

    invariant if were_valid {
      every newcomer in newcomers {
        every member in @items {
          @key_of(member) != @key_of(newcomer)
            and not beats(@criteria, member, newcomer)
            and not beats(@criteria, newcomer, member)
        }
      }
    }

    // A member is only gone if one of their items beats it.
    invariant if were_valid and keys_agree(ours, theirs, @key_of) {
      every x in ours { holds(@items, x) == is_unbeaten(@criteria, x, theirs[..at]) }
    }

    // One of their items is only turned away if it's one of ours, or one of ours beats it.
    invariant if were_valid and keys_agree(ours, theirs, @key_of) {
      every x in theirs[..at] {
        holds(newcomers, x) or holds(ours, x) or not is_unbeaten(@criteria, x, ours)
      }
    }

    if @get(@key_of(item)) is not none { continue }
    if challenge(edit @items, @criteria, item) is :displaced(_) { newcomers.push(item) }
  }

  interleave(edit @items, newcomers, @key_of)
}

// Joins two lists that are in order of key, and have no key in common.
fn interleave<Item, K: Ordered>(
  edit items: List<Item>,
  take more: List<Item>,
  key_of: fn(Item) -> K,
) {
  spec incoming = old more
  spec is_fair = is_in_key_order(old items, key_of)
    and is_in_key_order(incoming, key_of)
    and every a in old items {
      every b in incoming { key_of(a) != key_of(b) }
    }

  claim every x: Item {
    holds(items, x) == (holds(old items, x) or holds(incoming, x))
  }

  claim if is_fair { is_in_key_order(items, key_of) }

  if more.size > max_one_by_one {
    items.append(more)
    items.sort_by(key_of)
    return
  }

  for done, item in take more {
    invariant every x: Item {
      holds(items, x) == (holds(old items, x) or holds(incoming[..done], x))
    }

    prove if is_fair {
      every x in items { key_of(x) != key_of(item) }
    }

    items.insert(position(items, key_of, key_of(item)), item)
  }
}

// Up to this many members are added or removed one by one, which moves the later ones each time.
// Doing it in one go makes every member's key, which is only worth it for more.
const max_one_by_one = 32

// Returns the item with this key, from a list that's in order of key.
fn find_member<Item, K: Ordered>(items: [Item], key_of: fn(Item) -> K, key: K) -> read Item? {
  from items

  member = try items.get(position(items, key_of, key))
  if key_of(member) == key { member } else { none }
}

// Where an item with this key is, or would go, in a list that's in order of key.
fn position<Item, K: Ordered>(items: [Item], key_of: fn(Item) -> K, key: K) -> Size {
  claim result <= items.size
  claim if is_in_key_order(items, key_of) {
    every at, item in items { (key_of(item) < key) == (at < result) }
  }

  items.partition_point(item => key_of(item) < key)
}

type Outcome<Item> = lost_to(Size) | displaced(List<Item>)

// Finds a member that beats the newcomer, or else removes the members that the newcomer beats.
fn challenge<Item: Owned>(
  edit members: List<Item>,
  criteria: [Criterion<Item>],
  newcomer: Item,
) -> Outcome<Item> {
  spec before = old members

  // This stands alone so that it's short enough to remove insert's guard in a user's build.
  claim if result is :lost_to(at) { at < members.size }

  claim if result is :lost_to(_) { identical(members, before) }
  claim if are_consistent(criteria) and result is :lost_to(at) {
    beats(criteria, members[at], newcomer)
  }

  claim if are_consistent(criteria)
      and has_no_loser(criteria, before)
      and result is :displaced(losers) {
    is_unbeaten(criteria, newcomer, before)
      and identical(losers, before.filter(member => beats(criteria, newcomer, member)))
      and identical(members, before.filter(member => not beats(criteria, newcomer, member)))
  }

  // The first member that wins or loses decides. If the newcomer beats that one then no other
  // member beats the newcomer, or it would beat that one too.
  at = members.find_where(member => winner(criteria, member, newcomer) != :neither)
    else return :displaced([])

  if winner(criteria, members[at], newcomer) == :first { return :lost_to(at) }
  proof if are_consistent(criteria) and has_no_loser(criteria, before) {
    filter_none(before[..at], member => beats(criteria, newcomer, member))
    filter_all(before[..at], member => not beats(criteria, newcomer, member))
    filter_same(
      before[at..],
      member => beats(criteria, newcomer, member),
      member => winner(criteria, member, newcomer) == :second,
    )
  }

  :displaced(remove_beaten(edit members, at, criteria, newcomer))
}

// Moves out the items from `start` on that the newcomer beats. Both lists keep their order.
fn remove_beaten<Item: Owned>(
  edit items: List<Item>,
  start: Size,
  criteria: [Criterion<Item>],
  newcomer: Item,
) -> List<Item> {
  require start <= items.size
  spec tail = (old items)[start..]

  claim identical(result, tail.filter(item => winner(criteria, item, newcomer) == :second))
  claim identical(
    items,
    (old items)[..start] + tail.filter(item => winner(criteria, item, newcomer) != :second),
  )

  var beaten = List<Item>()
  rest = items.split_off(start)
  for item in take rest {
    if winner(criteria, item, newcomer) == :second { beaten.push(item) } else { items.push(item) }
  }

  beaten
}

// Compares two scores where less is better, such as fares. A NaN is worse than any number, and ties
// with another NaN. If it tied with everything, as `<` would have it, the order would be
// inconsistent.
pub fn prefer_lower<Score: Ordered>(a: Score, b: Score) -> Comparison {
  if has_nan(a) or has_nan(b) { return prefer_number(a, b) }
  if a < b { :better } else if b < a { :worse } else { :tied }
}

// Compares two scores where more is better, such as ratings. A NaN is the worst score here too.
pub fn prefer_higher<Score: Ordered>(a: Score, b: Score) -> Comparison {
  if has_nan(a) or has_nan(b) { prefer_number(a, b) } else { prefer_lower(b, a) }
}

// Compares two scores of which at least one has a NaN.
fn prefer_number<Score: Ordered>(a: Score, b: Score) -> Comparison {
  if not has_nan(a) { :better } else if not has_nan(b) { :worse } else { :tied }
}

// Only a NaN, or a value that holds one, differs from itself.
fn has_nan<T: Equal>(value: T) -> Bool { value != value }

// Which of two items beats the other. Neither does if they tie on everything, or if each is better
// on some criterion.
type Winner = first | second | neither

// Settles both directions in one pass, so that no criterion is asked twice about a pair.
fn winner<Item>(criteria: [Criterion<Item>], first: Item, second: Item) -> Winner {
  claim if are_consistent(criteria) {
    (result == :first) == beats(criteria, first, second)
      and (result == :second) == beats(criteria, second, first)
  }

  var leader = Winner.neither
  for at, criterion in criteria {
    invariant (leader == :first)
      == any i in 0..at { verdict(criteria, i, first, second) == :better }
    invariant (leader == :second)
      == any i in 0..at { verdict(criteria, i, first, second) == :worse }

    prove verdict(criteria, at, first, second) == criterion(first, second)
    match criterion(first, second) {
      :better => if leader == :second { return :neither } else { leader = :first }
      :worse => if leader == :first { return :neither } else { leader = :second }
      :tied => {}
    }
  }

  leader
}

// The claims are written in terms of these definitions, which are never compiled.

// The criteria are consistent, no key is there twice, and no member beats another.
pub spec fn ParetoSet.is_valid(self) -> Bool {
  are_consistent(@criteria) and is_in_key_order(@items, @key_of) and has_no_loser(@criteria, @items)
}

// This is stricter than what merge can test, since `==` ignores a zero's sign and a Set's order.
pub spec fn ParetoSet.has_same_functions(self, other: ParetoSet<Item, K>) -> Bool {
  identical(@key_of, other.key_of) and identical(@criteria, other.criteria)
}

// What one criterion says of two items. The definitions go through this, by position, because the
// prover can't otherwise tell that equal positions give equal answers in a caller's program.
pub spec fn verdict<Item>(criteria: [Criterion<Item>], at: Int, a: Item, b: Item) -> Comparison {
  opaque

  if 0 <= at < criteria.size { criteria[at](a, b) } else { :tied }
}

// The spec's rule: at least as good on every criterion, and better on one.
pub spec fn beats<Item>(criteria: [Criterion<Item>], a: Item, b: Item) -> Bool {
  opaque

  (every i in 0..criteria.size { verdict(criteria, i, a, b) != :worse })
    and any i in 0..criteria.size { verdict(criteria, i, a, b) == :better }
}

// On each criterion, swapping two items swaps better and worse, and "no worse" is transitive.
pub spec fn are_consistent<Item>(criteria: [Criterion<Item>]) -> Bool {
  every i in 0..criteria.size {
    every a: Item {
      every b: Item {
        (verdict(criteria, i, a, b) == :better) == (verdict(criteria, i, b, a) == :worse)
          and every c: Item {
            if verdict(criteria, i, a, b) != :worse and verdict(criteria, i, b, c) != :worse {
              verdict(criteria, i, a, c) != :worse
            }
          }
      }
    }
  }
}

pub spec fn is_unbeaten<Item>(criteria: [Criterion<Item>], item: Item, rivals: [Item]) -> Bool {
  every rival in rivals { not beats(criteria, rival, item) }
}

pub spec fn has_no_loser<Item>(criteria: [Criterion<Item>], items: [Item]) -> Bool {
  every item in items { is_unbeaten(criteria, item, items) }
}

// Like `has`, but an Item needn't have `==`.
pub spec fn holds<Item>(items: [Item], wanted: Item) -> Bool {
  any item in items { identical(item, wanted) }
}

// A key that's in both lists stands for the same item in each.
pub spec fn keys_agree<Item, K: Equal>(xs: [Item], ys: [Item], key_of: fn(Item) -> K) -> Bool {
  every x in xs {
    every y in ys {
      if key_of(x) == key_of(y) { identical(x, y) }
    }
  }
}

pub spec fn is_in_key_order<Item, K: Ordered>(items: [Item], key_of: fn(Item) -> K) -> Bool {
  every j in 0..items.size {
    every i in 0..j { key_of(items[i]) < key_of(items[j]) }
  }
}

// The scan in `challenge` and the shortcuts in `merge` both rest on this.
proof fn beating_is_transitive<Item>(criteria: [Criterion<Item>], a: Item, b: Item, c: Item) {
  require are_consistent(criteria)

  about beats(criteria, a, b), beats(criteria, b, c)
  claim if beats(criteria, a, b) and beats(criteria, b, c) { beats(criteria, a, c) }
}

// The demo and each script in test/ only make some of the calls, and the prover tries the others
// there with Ints for items and keys. It can't do that unless the program has a key function and a
// criterion for Ints, so this supplies them. Nothing calls it.
fn set_of_ints() -> ParetoSet<Int, Int> {
  claim result.items.is_empty()

  ParetoSet.new(int_itself, [by_value])
}

fn int_itself(n: Int) -> Int { n }
fn by_value(a: Int, b: Int) -> Comparison { prefer_lower(a, b) }
