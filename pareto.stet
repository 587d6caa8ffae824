// Keeps the best trade-offs among items that are judged on several criteria.

pub module

// How one item fares against another on a single criterion.
pub type Comparison = better | tied | worse

// Says how its first argument fares against its second. It has to be consistent, which means that
// it puts all items in one order, where ties are allowed.
pub type Criterion<Item> = fn(Item, Item) -> Comparison

// Compares two scores where less is better, such as fares. A NaN is worse than any number, and ties
// with another NaN. If it tied with everything, as `<` would have it, the order would be
// inconsistent.
pub fn prefer_lower<Score: Ordered>(a: Score, b: Score) -> Comparison {
  if is_nan(a) or is_nan(b) { return prefer_number(a, b) }
  if a < b { :better } else if b < a { :worse } else { :tied }
}

// Compares two scores where more is better, such as ratings. A NaN is the worst score here too.
pub fn prefer_higher<Score: Ordered>(a: Score, b: Score) -> Comparison {
  if is_nan(a) or is_nan(b) { prefer_number(a, b) } else { prefer_lower(b, a) }
}

// Compares two scores of which at least one is a NaN.
fn prefer_number<Score: Ordered>(a: Score, b: Score) -> Comparison {
  if not is_nan(a) { :better } else if not is_nan(b) { :worse } else { :tied }
}

// Only a NaN, or a tuple or list that holds one, differs from itself.
fn is_nan<Score: Ordered>(score: Score) -> Bool { score != score }

// Which of two items beats the other. Neither does if they tie on everything, or if each is better
// on some criterion.
type Winner = first | second | neither

// Settles both directions in one pass, so that no criterion is asked twice about a pair.
fn winner<Item>(criteria: [Criterion<Item>], first: Item, second: Item) -> Winner {
  var leader = Winner.neither
  for criterion in criteria {
    match criterion(first, second) {
      :better => if leader == :second { return :neither } else { leader = :first }
      :worse => if leader == :first { return :neither } else { leader = :second }
      :tied => {}
    }
  }

  leader
}
