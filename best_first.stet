// Sorts items by the first criterion, those that tie by the second, and so on.

part of pareto

fn sort_best_first<Item>(edit items: List<read Item>, criteria: [Criterion<Item>]) {
  claim every x: Item {
    (any item in items { identical(item, x) }) == any item in old items { identical(item, x) }
  }

  // No item comes after one that it beats.
  claim if are_consistent(criteria) {
    every j in 0..items.size {
      every i in 0..j { not beats(criteria, items[j], items[i]) }
    }
  }

  proof if are_consistent(criteria) { first_verdict_is_an_order(criteria, criteria.size) }

  items.sort_with((a, b) => first_difference(criteria, a, b) == :better)
  prove if are_consistent(criteria) {
    items.sorted((a, b) => first_difference(criteria, a, b) == :better)
  }
}

// What the first criterion that tells two items apart says of them.
fn first_difference<Item>(criteria: [Criterion<Item>], a: Item, b: Item) -> Comparison {
  claim result == first_verdict(criteria, criteria.size, a, b)

  for at in 0..criteria.size {
    comparison = ask(criteria, at, a, b)
    if comparison != :tied { return comparison }
  }

  :tied
}

// The same, of just the first `count` criteria.
spec fn first_verdict<Item>(
  criteria: [Criterion<Item>],
  count: Int,
  a: Item,
  b: Item,
) -> Comparison {
  if count <= 0 { return :tied }
  earlier = first_verdict(criteria, count - 1, a, b)
  if earlier == :tied { verdict(criteria, count - 1, a, b) } else { earlier }
}

// It's consistent, as a sort needs, and puts an item before any that it beats.
proof fn first_verdict_is_an_order<Item>(criteria: [Criterion<Item>], count: Int) {
  require are_consistent(criteria), 0 <= count <= criteria.size

  claim every a: Item {
    every b: Item {
      (first_verdict(criteria, count, a, b) == :better)
        == (first_verdict(criteria, count, b, a) == :worse)
    }
  }

  claim every a: Item {
    every b: Item {
      every c: Item {
        if first_verdict(criteria, count, a, b) != :worse
            and first_verdict(criteria, count, b, c) != :worse {
          first_verdict(criteria, count, a, c) != :worse
        }
      }
    }
  }

  claim every a: Item {
    every b: Item {
      match first_verdict(criteria, count, a, b) {
        :tied => every i in 0..count { verdict(criteria, i, a, b) == :tied }
        :worse => any i in 0..count { verdict(criteria, i, a, b) == :worse }
        :better => true
      }
    }
  }

  if count > 0 { first_verdict_is_an_order(criteria, count - 1) }
}
