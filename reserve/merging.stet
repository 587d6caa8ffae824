// The steps that only a merge takes.

part of pareto

// Takes out what another set has cleared and withdrawn. Returns the keys that wait to be placed.
fn ReserveSet.take_out_theirs(edit self, take cut_off: K?, take withdrawn: Set<K>) -> List<K> {
  spec before = old self

  claim @has_same_functions(before)
  claim every key: K {
    @is_cleared_up_to(key)
      == (before.is_cleared_up_to(key) or (old cut_off is some(theirs) and key <= theirs))
  }

  claim every key: K {
    @is_withdrawn(key)
      == (before.is_withdrawn(key)
        or (old withdrawn).has(key)
        or (old cut_off is some(theirs) and key < theirs))
  }

  claim if before.is_valid_mid_call() {
    @has_stranded_only(before, result) and @has_lost_the_withdrawn(before)
  }

  var waiting = List<K>()
  if take cut_off is some(theirs) and @is_new_cut_off(theirs) {
    waiting = @take_out_below(theirs).waiting
  }

  join(edit waiting, @take_out(withdrawn.into_list()).waiting)
  waiting
}

// Puts the items whose keys are unknown in the reserve, and returns those keys, to be placed.
fn ReserveSet.take_in(edit self, take items: List<Item>) -> List<K> {
  spec before = old self
  spec all = old items
  spec was_valid_mid_call = before.is_valid_mid_call()
  spec are_unique = was_valid_mid_call and keys_agree(all, all, before.key_of)

  claim @has_same_functions(before) and @has_same_withdrawals(before)
  claim if was_valid_mid_call { @has_stranded_only(before, result) }
  claim if are_unique { @has_gained_all(before, all) }

  var waiting = List<K>()
  for at, item in take items {
    invariant if was_valid_mid_call { @has_stranded_only(before, waiting) }
    invariant if are_unique { @has_gained_all(before, all[..at]) }

    proof if was_valid_mid_call {
      keys_are_unique(before)
      keys_are_unique(self)
    }

    spec start = self
    key = @key_of(item)
    if @refusal(key) is not none { continue }
    waiting.push(@key_of(item))
    _ = @reserve.put(key, item)
    prove if was_valid_mid_call { @has_gained(start, all[at]) }
  }

  waiting
}
