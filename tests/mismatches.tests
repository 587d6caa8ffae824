// Merges of sets whose functions store a NaN. Such a function isn't equal to anything, even itself,
// so `==` can't say whether the sets match.
import pareto { Comparison, DifferentFunctions, ParetoSet, prefer_higher, prefer_lower }

const nan = 0.0 / 0.0
const costs: List<F64> = [nan, 5.0, 6.0]

fn itself(id: Int) -> Int { id }
fn lower(a: Int, b: Int, scores: [F64]) -> Comparison { prefer_lower(scores[a], scores[b]) }
fn higher(a: Int, b: Int, scores: [F64]) -> Comparison { prefer_higher(scores[a], scores[b]) }

fn filled(take set: ParetoSet<Int, Int>, ids: [Int]) -> ParetoSet<Int, Int> {
  for id in ids { _ = set.insert(id) }
  set
}

fn check_refused(take set: ParetoSet<Int, Int>, other: ParetoSet<Int, Int>) {
  before = copy set.items
  expect set.merge(other) fails DifferentFunctions {}
  expect set.items == before
}

fn check_refused_both_ways(a: ParetoSet<Int, Int>, b: ParetoSet<Int, Int>) {
  check_refused(a, b)
  check_refused(b, a)
}

test "a NaN doesn't hide an extra criterion" {
  cheapest = ParetoSet.new(itself, [lower(_, _, costs)])
  extremes = filled(ParetoSet.new(itself, [lower(_, _, costs), higher(_, _, costs)]), [1, 2])
  expect extremes.items == [1, 2]
  check_refused_both_ways(cheapest, extremes)
}

test "a NaN in one criterion doesn't hide a difference in another" {
  check_refused_both_ways(
    ParetoSet.new(itself, [lower(_, _, costs), lower(_, _, [1.0, 2.0, 3.0])]),
    ParetoSet.new(itself, [lower(_, _, costs), lower(_, _, [1.0, 2.0, each(4.0, nan)])]),
  )
}

test "a NaN doesn't hide which function a criterion calls" {
  check_refused_both_ways(
    ParetoSet.new(itself, [lower(_, _, costs), higher(_, _, costs)]),
    ParetoSet.new(itself, [higher(_, _, costs), lower(_, _, costs)]),
  )
}

fn rank(id: Int, scores: [F64]) -> Int { scores.count(score => score < scores[id]) * 10 + id }
fn shifted(id: Int, scores: [F64]) -> Int { id + scores.size }

test "a NaN doesn't hide which function gives the keys" {
  check_refused_both_ways(ParetoSet.new(rank(_, costs), []), ParetoSet.new(shifted(_, costs), []))
}

test "a key function that stores a NaN doesn't stop a merge" {
  var set = filled(ParetoSet.new(rank(_, costs), []), [2])
  set.merge(filled(ParetoSet.new(rank(_, costs), []), [0, 1]))
  expect set.items == [0, 1, 2]
}
