// The steps that only a merge takes.

part of pareto

// Puts the items whose keys are unknown in the reserve, and returns those keys, to be placed.
fn ReserveSet.take_in(edit self, take items: List<Item>) -> List<K> {
  spec before = old self
  spec all = old items
  spec was_valid_mid_call = before.is_valid_mid_call()
  spec are_unique = was_valid_mid_call and keys_agree(all, all, before.key_of)

  claim @has_same_functions(before) and @has_same_withdrawals(before)
  claim if was_valid_mid_call { @has_stranded_only(before, result) }
  claim if are_unique { @has_gained_all(before, all) }

  var waiting = List<K>()
  for at, item in take items {
    invariant if was_valid_mid_call { @has_stranded_only(before, waiting) }
    invariant if are_unique { @has_gained_all(before, all[..at]) }

    proof if was_valid_mid_call {
      keys_are_unique(before)
      keys_are_unique(self)
    }

    spec start = self
    key = @key_of(item)
    if @refusal(key) is not none { continue }
    waiting.push(@key_of(item))
    _ = @reserve.put(key, item)
    prove if was_valid_mid_call { @has_gained(start, all[at]) }
  }

  waiting
}
