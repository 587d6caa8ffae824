// Keeps the best trade-offs among items that are judged on several criteria.
//
// One item beats another if it's at least as good on every criterion and better on one. A set holds
// exactly the items that nothing it was given beats, whatever order they came in.

pub module

// This doesn't cover the functions that a user brings.
must not panic

// The two kinds of set.
part plain, reserve/set

// The steps that a set with a reserve takes.
part reserve/taking_out, reserve/placing, reserve/merging

// What they're built from.
part scores, scan, by_key, best_first, matching, lists

// What the public claims' words mean.
part definitions, reserve/definitions, reserve/states

// What only the prover needs.
part proofs/beating, proofs/in_play, proofs/taking_out, proofs/placing, proofs/merging
part proofs/instances

// How one item fares against another on a single criterion.
pub type Comparison = better | tied | worse

// Says how its first argument fares against its second. It has to be consistent, which means that
// it puts all items in one order, where ties are allowed.
pub type Criterion<Item> = fn(Item, Item) -> Comparison

// What the criterion at this position says of two items.
fn ask<Item>(criteria: [Criterion<Item>], at: Size, a: Item, b: Item) -> Comparison {
  require at < criteria.size
  claim result == verdict(criteria, at, a, b)

  criteria[at](a, b)
}

// Two sets can only be merged if they have the same key function and the same list of criteria.
// Otherwise each may have discarded items that the other would keep.
pub data DifferentFunctions {}

DifferentFunctions is Shown {
  fn text(self) -> Text {
    "can't merge Pareto sets that have different keys or criteria"
  }
}
