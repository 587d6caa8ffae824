// Decides whether two sets have the same functions, which a merge has to know first.
//
// Each `decide_x` works out the definition `x`, which is at the end of this file.

part of pareto

type KeyOf<Item, K> = fn(Item) -> K

// All that the check reads, borrowed from a set of either kind.
data SetView<Item: Owned, K: Key + Ordered + Owned> {
  key_of: read KeyOf<Item, K>,
  criteria: [Criterion<Item>],
  items: [Item],
}

fn ParetoSet.view(self) -> SetView<Item, K> {
  SetView { key_of: @key_of, criteria: @criteria, items: @items }
}

fn ReserveSet.view(self) -> SetView<Item, K> {
  SetView { key_of: @key_of, criteria: @criteria, items: @items }
}

spec fn SetView.as_plain(self) -> ParetoSet<Item, K> {
  ParetoSet { key_of: @key_of, criteria: @criteria, items: @items }
}

fn SetView.check_functions(self, other: SetView<Item, K>) fails DifferentFunctions {
  if not @decide_looks_like(other) or not @decide_acts_like(other) { fail DifferentFunctions {} }
}

// Compares the functions one by one, since a NaN in any of them would make whole lists unequal.
fn SetView.decide_looks_like(self, other: SetView<Item, K>) -> Bool {
  claim if result { @criteria.size == other.criteria.size }
  claim result == @as_plain().looks_like(other.as_plain())
  claim if @as_plain().has_same_functions(other.as_plain()) { result }

  if not decide_look_alike(@key_of, other.key_of) or @criteria.size != other.criteria.size {
    return false
  }

  for at, criterion in @criteria {
    prove look_alike_at(@criteria, other.criteria, at) == look_alike(criterion, other.criteria[at])
    prove look_alike_at(@criteria, @criteria, at)
    if not decide_look_alike(criterion, other.criteria[at]) { return false }
  }

  true
}

// A function that stores a NaN isn't even equal to itself, so two of those are compared by name.
fn decide_look_alike<F: Equal + Shown>(a: F, b: F) -> Bool {
  claim result == look_alike(a, b)

  if a == b { return true }
  has_nan(a) and has_nan(b) and "{a}" == "{b}"
}

// Functions that look alike may still give different answers. Two that store a NaN were only
// compared by name, so they're tried on both sets' members. Two that are equal may tell equal
// arguments apart, as by a Set's order. Those are tried on the other set's members alone, which is
// all that a merge relies on, so that adding a small set to a large one doesn't sort the large one.
fn SetView.decide_acts_like(self, other: SetView<Item, K>) -> Bool {
  require @criteria.size == other.criteria.size
  spec our_set = @as_plain()
  spec their_set = other.as_plain()

  claim if our_set.acts_like(their_set) { result }
  claim if result and our_set.is_valid() and their_set.is_valid() { our_set.acts_like(their_set) }

  prove identical(our_set.criteria, @criteria) and identical(their_set.criteria, other.criteria)
  prove identical(our_set.items, @items) and identical(their_set.items, other.items)
  if other.items.any(item => @key_of(item) != other.key_of(item)) { return false }
  if @key_of != other.key_of and @items.any(item => @key_of(item) != other.key_of(item)) {
    return false
  }

  for at, criterion in @criteria {
    invariant if our_set.is_valid() and their_set.is_valid() {
      every i in 0..at {
        rank_alike(@criteria, other.criteria, i, other.items)
          and (are_equal_at(@criteria, other.criteria, i)
            or rank_alike(@criteria, other.criteria, i, @items + other.items))
      }
    }

    prove are_equal_at(@criteria, other.criteria, at) == (criterion == other.criteria[at])
    ours = if criterion == other.criteria[at] { @items[..0] } else { @items[..] }
    if not @decide_rank_alike(other, at, ours) { return false }
  }

  true
}

// Whether the two criteria at this position put `ours` and the other set's members in the same
// order. Once those are sorted, it's enough to ask about neighbors, so this takes O(n log n)
// comparisons.
fn SetView.decide_rank_alike(self, other: SetView<Item, K>, at: Size, ours: [Item]) -> Bool {
  require at < @criteria.size, at < other.criteria.size
  spec both = ours + other.items
  spec are_both_consistent = are_consistent(@criteria) and are_consistent(other.criteria)

  claim if rank_alike(@criteria, other.criteria, at, both) { result }
  claim if result and are_both_consistent { rank_alike(@criteria, other.criteria, at, both) }

  var members = List<read Item>()
  for item in ours { members.push(item) }
  for item in other.items { members.push(item) }
  prove members.size == both.size and every i in 0..both.size { identical(members[i], both[i]) }

  // A consistent criterion is an order that the sort can follow.
  prove if are_both_consistent {
    is_strict_weak_order(members, (a, b) => verdict(@criteria, at, a, b) == :better)
  }

  prove if are_both_consistent {
    is_strict_weak_order(members, (a, b) => ask(@criteria, at, a, b) == :better)
  }

  members.sort_with((a, b) => ask(@criteria, at, a, b) == :better)
  prove if are_both_consistent {
    members.sorted((a, b) => ask(@criteria, at, a, b) == :better)
  }

  prove if are_both_consistent {
    every j in 0..members.size {
      every i in 0..j { verdict(@criteria, at, members[j], members[i]) != :better }
    }
  }

  prove every x in both {
    any member in members { identical(member, x) }
  }

  prove if are_both_consistent {
    every j in 0..members.size {
      every i in 0..j { verdict(@criteria, at, members[i], members[j]) != :worse }
    }
  }

  for i in 1..members.size {
    // Both criteria are transitive, so what they say of neighbors settles every other pair.
    invariant if are_both_consistent {
      every k in 0..min(i, members.size) {
        every j in 0..k {
          verdict(@criteria, at, members[j], members[k])
            == verdict(other.criteria, at, members[j], members[k])
        }
      }
    }

    (a, b) = (members[i - 1], members[i])
    if ask(@criteria, at, a, b) != ask(other.criteria, at, a, b) { return false }
  }

  true
}

// The claims on a merge are written in terms of these definitions, which are never compiled.

// The sets have equally many criteria, and each function looks like its counterpart.
pub spec fn ParetoSet.looks_like(self, other: ParetoSet<Item, K>) -> Bool {
  look_alike(@key_of, other.key_of)
    and @criteria.size == other.criteria.size
    and every i in 0..@criteria.size { look_alike_at(@criteria, other.criteria, i) }
}

// Two functions are equal, or else both store a NaN and they have the same name.
pub spec fn look_alike<F: Equal + Shown>(a: F, b: F) -> Bool {
  a == b or (a != a and b != b and "{a}" == "{b}")
}

// This goes by position for the same reason as `verdict`.
pub spec fn look_alike_at<Item>(xs: [Criterion<Item>], ys: [Criterion<Item>], at: Int) -> Bool {
  opaque

  0 <= at < xs.size and at < ys.size and look_alike(xs[at], ys[at])
}

// The sets' functions give the same answers about the other set's members, and those that aren't
// equal do about the members of both.
pub spec fn ParetoSet.acts_like(self, other: ParetoSet<Item, K>) -> Bool {
  both = @items + other.items
  (every item in other.items { @key_of(item) == other.key_of(item) })
    and (@key_of == other.key_of or every item in both { @key_of(item) == other.key_of(item) })
    and every i in 0..@criteria.size {
      rank_alike(@criteria, other.criteria, i, other.items)
        and (are_equal_at(@criteria, other.criteria, i)
          or rank_alike(@criteria, other.criteria, i, both))
    }
}

pub spec fn rank_alike<Item>(
  xs: [Criterion<Item>],
  ys: [Criterion<Item>],
  at: Int,
  items: [Item],
) -> Bool {
  every a in items {
    every b in items { verdict(xs, at, a, b) == verdict(ys, at, a, b) }
  }
}

pub spec fn are_equal_at<Item>(xs: [Criterion<Item>], ys: [Criterion<Item>], at: Int) -> Bool {
  opaque

  0 <= at < xs.size and at < ys.size and xs[at] == ys[at]
}
