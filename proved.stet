// The laws that span several calls. Each is proved of the real calls, for any key function and any
// consistent criteria, with Ints standing for the items and their keys. Users can't import this.
import ./pareto { Criterion, ParetoSet, are_consistent, beats, holds, is_unbeaten, keys_agree }

pub type Best = ParetoSet<Int, Int>

// Whatever is inserted, the set holds exactly the items that comparing every pair would leave.
pub fn search(empty: Best, items: [Int]) -> Best {
  spec is_fair =
    empty.is_valid() and empty.items.is_empty() and keys_agree(items, items, empty.key_of)

  claim result.has_same_functions(empty)
  claim if is_fair { result.is_valid() }
  claim if is_fair {
    every x: Int {
      holds(result.items, x) == (holds(items, x) and is_unbeaten(empty.criteria, x, items))
    }
  }

  // Nothing is thrown away unless a member that's still there beats it.
  claim if is_fair { covers(result, items) }

  var set = copy empty
  for at, item in items {
    invariant set.has_same_functions(empty)
    invariant if is_fair { set.is_valid() }
    invariant if is_fair {
      every member in set.items { holds(items[..at], member) }
    }

    invariant if is_fair { covers(set, items[..at]) }

    _ = set.insert(item)
  }

  set
}

// Two searches that are given the same items, in any order and with any repeats, end up the same.
pub fn order_is_ignored(empty: Best, xs: [Int], ys: [Int]) -> Bool {
  proved require empty.is_valid() and empty.items.is_empty() and keys_agree(xs, xs, empty.key_of)
  proved require every x: Int { holds(xs, x) == holds(ys, x) }
  claim result

  (a, b) = (search(empty, xs), search(empty, ys))
  proof same_members(a, b)
  a.items == b.items
}

// Each item is a member, or is beaten by one.
pub spec fn covers(set: Best, items: [Int]) -> Bool {
  every x in items {
    holds(set.items, x) or not is_unbeaten(set.criteria, x, set.items)
  }
}

// Members are kept in order of key, so there's only one way to hold them.
proof fn same_members(a: Best, b: Best) {
  require a.is_valid(), b.is_valid(), a.has_same_functions(b)
  require every x: Int { holds(a.items, x) == holds(b.items, x) }

  claim identical(a, b)

  same_members_sorted(a.items, b.items, (x, y) => a.key_of(x) < a.key_of(y))
}
