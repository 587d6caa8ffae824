// Only the prover needs this.

part of pareto

// The demo and each script in test/ only make some of the calls, and the prover tries the others
// there with Ints for items and keys. It can't do that unless the program has a key function and a
// criterion for Ints, so this supplies them. Nothing calls it.
fn set_of_ints() -> ParetoSet<Int, Int> {
  claim result.items.is_empty()

  ParetoSet.new(int_itself, [by_value])
}

fn int_itself(n: Int) -> Int { n }
fn by_value(a: Int, b: Int) -> Comparison { prefer_lower(a, b) }
