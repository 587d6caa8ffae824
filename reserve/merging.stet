// The steps that only a merge takes.

part of pareto

// Puts the items whose keys are unknown in the reserve, and returns those keys, to be placed.
fn ReserveSet.take_in(edit self, take items: List<Item>) -> List<K> {
  spec before = old self
  spec all = old items
  spec is_fair = before.is_tidy() and before.is_lean()
  spec are_unique = is_fair and keys_agree(all, all, before.key_of)

  claim @has_same_functions(before) and @has_same_withdrawals(before)
  claim if is_fair { @has_stranded_only(before, result) }
  claim if are_unique { @has_gained_all(before, all) }

  var waiting = List<K>()
  for at, item in take items {
    invariant if is_fair { @has_stranded_only(before, waiting) }
    invariant if are_unique { @has_gained_all(before, all[..at]) }

    proof if is_fair {
      keys_are_unique(before)
      keys_are_unique(self)
    }

    spec start = self
    key = @key_of(item)
    if @refusal(key) is not none { continue }
    waiting.push(@key_of(item))
    _ = @reserve.put(key, item)
    prove if is_fair { @has_gained(start, all[at]) }
  }

  waiting
}
