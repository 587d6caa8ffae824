// Lemmas about one item beating another.

part of pareto

// The scan in `challenge` and the shortcuts in `merge` both rest on this.
proof fn beating_is_transitive<Item>(criteria: [Criterion<Item>], a: Item, b: Item, c: Item) {
  require are_consistent(criteria)

  about beats(criteria, a, b), beats(criteria, b, c)
  claim if beats(criteria, a, b) and beats(criteria, b, c) { beats(criteria, a, c) }
}
