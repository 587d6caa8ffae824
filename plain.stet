// The plain set, which drops each item that's beaten.

part of pareto

pub type ParetoSet<Item: Owned, K: Key + Ordered + Owned> {
  pub readonly key_of: fn(Item) -> K,
  pub readonly criteria: List<Criterion<Item>>,
  // The members, in order of key, so that sets with the same members are equal.
  pub readonly items: List<Item>,
}
  claim every pub method { @has_same_functions(old self) }

// What became of an item that was inserted.
pub type Insertion<Item, K> =
  | added(List<Item>)  // It's now a member, and displaced these, which are in order of key.
  | beaten_by(K)       // Nothing changed, since the member with this key beats it.
  | repeated           // Nothing changed, since it's a member already.

// Returns an empty set. key_of has to give each distinct item a key of its own.
pub fn ParetoSet.new(
  take key_of: fn(Item) -> K,
  take criteria: List<Criterion<Item>>,
) -> ParetoSet<Item, K> {
  claim result.items.is_empty() and result.is_valid() == are_consistent(old criteria)
  claim identical(result.key_of, old key_of) and identical(result.criteria, old criteria)

  ParetoSet { key_of, criteria, items: [] }
}

// Returns the member that has this key, in O(log n) time.
pub fn ParetoSet.get(self, key: K) -> read Item? {
  claim terminates
  claim if result is some(found) { holds(@items, found) and @key_of(found) == key }
  claim if @is_valid() and result is none {
    every member in @items { @key_of(member) != key }
  }

  find_member(@items, @key_of, key)
}

// Adds an item unless it's repeated or beaten, and removes the members that it beats. It takes O(n)
// comparisons on each criterion.
pub fn ParetoSet.insert(edit self, take item: Item) -> Insertion<Item, K> {
  spec newcomer = old item
  spec before = old @items
  spec was_valid = (old self).is_valid()

  claim terminates
  claim if was_valid { @is_valid() }
  claim if was_valid {
    (result is :repeated) == any member in before { @key_of(member) == @key_of(newcomer) }
  }

  // A beaten or repeated item changes nothing.
  claim if result is not :added(_) { identical(self, old self) }

  // The member that's named does beat the item.
  claim if was_valid and result is :beaten_by(named) {
    any member in before {
      @key_of(member) == named and beats(@criteria, member, newcomer)
    }
  }

  // An item only gets in if no member beats it, and it displaces exactly those that it beats.
  claim if was_valid and result is :added(displaced) {
    is_unbeaten(@criteria, newcomer, before)
      and identical(displaced, before.filter(member => beats(@criteria, newcomer, member)))
      and every x: Item {
        holds(@items, x)
          == (identical(x, newcomer) or (holds(before, x) and not beats(@criteria, newcomer, x)))
      }
  }

  key = @key_of(item)
  if @get(key) is not none { return :repeated }

  match challenge(edit @items, @criteria, item) {
    :lost_to(at) => :beaten_by(@key_of(@items[at]))
    :displaced(losers) => {
      @items.insert(position(@items, @key_of, key), item)
      :added(losers)
    }
  }
}

// Leaves the set as if it had been given the other set's items too. Members of one set never beat
// each other, so only pairs from different sets are compared, which takes O(n × m) comparisons.
pub fn ParetoSet.merge(edit self, take other: ParetoSet<Item, K>) fails DifferentFunctions {
  spec ours = old @items
  spec theirs = old other.items
  spec were_valid = (old self).is_valid() and (old other).is_valid()

  claim terminates
  claim if (old self).has_same_functions(old other) { succeeds }
  claim if succeeds { (old self).looks_like(old other) }
  claim if were_valid {
    succeeds == ((old self).looks_like(old other) and (old self).acts_like(old other))
  }

  claim if fails { identical(self, old self) }

  // Even if the other set's functions differ, no member is left beaten or out of order.
  claim if were_valid { @is_valid() }

  // What's left is exactly what comparing every pair of the two sets' members would leave.
  claim if succeeds and were_valid and keys_agree(ours, theirs, @key_of) {
    every x: Item {
      holds(@items, x)
        == ((holds(ours, x) or holds(theirs, x))
          and is_unbeaten(@criteria, x, ours)
          and is_unbeaten(@criteria, x, theirs))
    }
  }

  @view().check_functions(other.view())
  proof if were_valid { fits_our_functions(self, other) }

  var newcomers = List<Item>()
  for at, item in take other.items {
    invariant if were_valid { @is_valid() }
    invariant if were_valid { is_in_key_order(newcomers, @key_of) }
    invariant every newcomer in newcomers { holds(theirs[..at], newcomer) }
    invariant if were_valid {
      every member in @items { holds(ours, member) }
    }

    invariant if were_valid {
      every newcomer in newcomers {
        every member in @items {
          @key_of(member) != @key_of(newcomer)
            and not beats(@criteria, member, newcomer)
            and not beats(@criteria, newcomer, member)
        }
      }
    }

    // A member is only gone if one of their items beats it.
    invariant if were_valid and keys_agree(ours, theirs, @key_of) {
      every x in ours { holds(@items, x) == is_unbeaten(@criteria, x, theirs[..at]) }
    }

    // One of their items is only turned away if it's one of ours, or one of ours beats it.
    invariant if were_valid and keys_agree(ours, theirs, @key_of) {
      every x in theirs[..at] {
        holds(newcomers, x) or holds(ours, x) or not is_unbeaten(@criteria, x, ours)
      }
    }

    if @get(@key_of(item)) is not none { continue }
    if challenge(edit @items, @criteria, item) is :displaced(_) { newcomers.push(item) }
  }

  interleave(edit @items, newcomers, @key_of)
}

// The claims above are written in terms of these, and of those in definitions.stet.

// The criteria are consistent, no key is there twice, and no member beats another.
pub spec fn ParetoSet.is_valid(self) -> Bool {
  are_consistent(@criteria) and is_in_key_order(@items, @key_of) and has_no_loser(@criteria, @items)
}

// This is stricter than what merge can test, since `==` ignores a zero's sign and a Set's order.
pub spec fn ParetoSet.has_same_functions(self, other: ParetoSet<Item, K>) -> Bool {
  identical(@key_of, other.key_of) and identical(@criteria, other.criteria)
}
