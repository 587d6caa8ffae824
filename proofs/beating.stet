// Lemmas about one item beating another.

part of pareto

// The scan in `challenge` and the shortcuts in `merge` both rest on this.
proof fn beating_is_transitive<Item>(criteria: [Criterion<Item>], a: Item, b: Item, c: Item) {
  require are_consistent(criteria)

  about beats(criteria, a, b), beats(criteria, b, c)
  claim if beats(criteria, a, b) and beats(criteria, b, c) { beats(criteria, a, c) }
}

// No member beats another once an unbeaten newcomer has displaced those that it beats.
proof fn leaves_no_loser<Item>(
  criteria: [Criterion<Item>],
  before: [Item],
  after: [Item],
  newcomer: Item,
) {
  require are_consistent(criteria), has_no_loser(criteria, before)
  require is_unbeaten(criteria, newcomer, before)
  require every x in after {
    identical(x, newcomer) or (holds(before, x) and not beats(criteria, newcomer, x))
  }

  claim has_no_loser(criteria, after)
}
