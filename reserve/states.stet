// The states that a set with a reserve can be in.
//
// Between calls it `is_valid`, and each key in reserve is listed behind a member that beats it. In
// the middle of a withdrawal, a clearing or a merge it only `is_valid_mid_call`. Some keys are then
// stranded, and the call places each of those before it returns.

part of pareto

// Every public call keeps this true.
pub spec fn ReserveSet.is_valid(self) -> Bool {
  @is_valid_mid_call() and every key: K { not @is_stranded(key) }
}

// All that's missing is that stranded keys have yet to be placed. Each step of a call keeps this.
pub spec fn ReserveSet.is_valid_mid_call(self) -> Bool {
  @fields_agree() and @has_forgotten_cleared_keys()
}

// The members are as a plain set's would be, and have a list each. No key is in two places.
pub spec fn ReserveSet.fields_agree(self) -> Bool {
  are_consistent(@criteria)
    and is_in_key_order(@items, @key_of)
    and has_no_loser(@criteria, @items)
    and (every key: K { @behind.has(key) == @has_member(key) })
    and (every key: K { not (@is_withdrawn(key) and @has_in_play(key)) })
    and every key: K {
      if @reserve.get(key) is some(item) { @key_of(item) == key and not @behind.has(key) }
    }
}

// No key below the cut-off is stored as withdrawn, or in a member's list.
pub spec fn ReserveSet.has_forgotten_cleared_keys(self) -> Bool {
  every key: K {
    if @is_below_cut_off(key) {
      not @withdrawn.has(key) and every member: K { not is_listed(@behind, member, key) }
    }
  }
}

// The key is in reserve, but isn't listed behind a member that beats it.
pub spec fn ReserveSet.is_stranded(self, key: K) -> Bool {
  @reserve.get(key) is some(item) and not any member in @items {
    beats(@criteria, member, item) and is_listed(@behind, @key_of(member), key)
  }
}

pub spec fn is_listed<K: Key>(behind: Map<K, List<K>>, member: K, key: K) -> Bool {
  behind.get(member) is some(keys) and keys.has(key)
}

// These follow from `is_valid`, so they hold after any calls.

// The members are exactly what comparing every pair of the items in play would leave.
pub proof fn members_are_the_unbeaten<Item: Owned, K: Key + Ordered + Owned>(
  set: ReserveSet<Item, K>,
) {
  require set.is_valid()

  claim every x: Item {
    holds(set.items, x)
      == (set.is_in_play(x) and every rival: Item {
        not (set.is_in_play(rival) and beats(set.criteria, rival, x))
      })
  }
}

// Whatever calls follow a clearing, the set stores nothing for a key below the cut-off.
pub proof fn cleared_keys_are_forgotten<Item: Owned, K: Key + Ordered + Owned>(
  set: ReserveSet<Item, K>,
  cut_off: K,
) {
  require set.is_valid(), set.is_cleared_up_to(cut_off)

  claim every key: K {
    if key < cut_off { not set.stores(key) }
  }
}
