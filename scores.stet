// Ready-made comparisons of scores, for use in a criterion.

part of pareto

// Compares two scores where less is better, such as fares. A NaN is worse than any number, and ties
// with another NaN. If it tied with everything, as `<` would have it, the order would be
// inconsistent.
pub fn prefer_lower<Score: Ordered>(a: Score, b: Score) -> Comparison {
  if has_nan(a) or has_nan(b) { return prefer_number(a, b) }
  if a < b { :better } else if b < a { :worse } else { :tied }
}

// Compares two scores where more is better, such as ratings. A NaN is the worst score here too.
pub fn prefer_higher<Score: Ordered>(a: Score, b: Score) -> Comparison {
  if has_nan(a) or has_nan(b) { prefer_number(a, b) } else { prefer_lower(b, a) }
}

// Compares two scores of which at least one has a NaN.
fn prefer_number<Score: Ordered>(a: Score, b: Score) -> Comparison {
  if not has_nan(a) { :better } else if not has_nan(b) { :worse } else { :tied }
}

// Only a NaN, or a value that holds one, differs from itself.
fn has_nan<T: Equal>(value: T) -> Bool { value != value }
