// The claims on both kinds of set are written in terms of these definitions, which are never
// compiled.

part of pareto

// What one criterion says of two items. The definitions go through this, by position, because the
// prover can't otherwise tell that equal positions give equal answers in a caller's program.
pub spec fn verdict<Item>(criteria: [Criterion<Item>], at: Int, a: Item, b: Item) -> Comparison {
  opaque

  if 0 <= at < criteria.size { criteria[at](a, b) } else { :tied }
}

// The spec's rule: at least as good on every criterion, and better on one.
pub spec fn beats<Item>(criteria: [Criterion<Item>], a: Item, b: Item) -> Bool {
  opaque

  (every i in 0..criteria.size { verdict(criteria, i, a, b) != :worse })
    and any i in 0..criteria.size { verdict(criteria, i, a, b) == :better }
}

// On each criterion, swapping two items swaps better and worse, and "no worse" is transitive.
pub spec fn are_consistent<Item>(criteria: [Criterion<Item>]) -> Bool {
  every i in 0..criteria.size {
    every a: Item {
      every b: Item {
        (verdict(criteria, i, a, b) == :better) == (verdict(criteria, i, b, a) == :worse)
          and every c: Item {
            if verdict(criteria, i, a, b) != :worse and verdict(criteria, i, b, c) != :worse {
              verdict(criteria, i, a, c) != :worse
            }
          }
      }
    }
  }
}

pub spec fn is_unbeaten<Item>(criteria: [Criterion<Item>], item: Item, rivals: [Item]) -> Bool {
  every rival in rivals { not beats(criteria, rival, item) }
}

pub spec fn has_no_loser<Item>(criteria: [Criterion<Item>], items: [Item]) -> Bool {
  every item in items { is_unbeaten(criteria, item, items) }
}

// Like `has`, but an Item needn't have `==`.
pub spec fn holds<Item>(items: [Item], wanted: Item) -> Bool {
  any item in items { identical(item, wanted) }
}

// A key that's in both lists stands for the same item in each.
pub spec fn keys_agree<Item, K: Equal>(xs: [Item], ys: [Item], key_of: fn(Item) -> K) -> Bool {
  every x in xs {
    every y in ys {
      if key_of(x) == key_of(y) { identical(x, y) }
    }
  }
}

pub spec fn is_in_key_order<Item, K: Ordered>(items: [Item], key_of: fn(Item) -> K) -> Bool {
  every j in 0..items.size {
    every i in 0..j { key_of(items[i]) < key_of(items[j]) }
  }
}
