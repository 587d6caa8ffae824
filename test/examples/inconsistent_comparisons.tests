// Comparisons that are inconsistent may leave the wrong members, but must do no other harm.
import pareto { Comparison, ReserveSet, Withdrawal }

fn itself(id: Int) -> Int { id }

// As in rock, paper, scissors, each of 0, 1 and 2 is better than the one before it.
fn in_a_circle(a: Int, b: Int) -> Comparison {
  if a == b { :tied } else if a == (b + 1) % 3 { :better } else { :worse }
}

test "inconsistent comparisons neither cause a panic nor lose an item" {
  var set = ReserveSet.new(itself, [in_a_circle])
  for id in 0..3 { _ = set.insert(id) }
  expect set.items == [2] and set.reserve_size() == 2
  expect set.status(1) == :in_reserve(2) and set.status(0) == :in_reserve(0)
  _ = set.withdraw([2])
  expect set.items == [1] and set.status(0) == :in_reserve(1)
}

test "nor do they when the set is cleared" {
  var set = ReserveSet.new(itself, [in_a_circle])
  for id in [2, 0, 1] { _ = set.insert(id) }
  expect set.items == [1] and set.status(2) == :in_reserve(2)
  expect set.clear_below(2) == Withdrawal { left: [1], came_back: [2] }
  expect set.reserve_size() == 0
}
