// Merges of sets whose functions may differ.
import pareto { Comparison, DifferentFunctions, ParetoSet, ReserveSet, prefer_higher, prefer_lower }
import ../support/journeys { Journey, by_duration, by_fare, key_of, named, plain_set_of }

type Journeys = ParetoSet<Journey<Text>, Text>

fn shouted_name(journey: Journey<Text>) -> Text { journey.key.upper_ascii() }

test "sets with different functions can't be merged" {
  bus = named("bus", 15, 300)
  var best = plain_set_of([bus])
  var other = each(
    Journeys.new(key_of, [by_fare]),
    Journeys.new(key_of, [by_duration, by_fare]),
    Journeys.new(shouted_name, [by_fare, by_duration]),
  )

  _ = other.insert(named("train", 40, 120))
  expect best.merge(other) fails DifferentFunctions {}
  expect best.items == [bus]
}

test "the failure says what's wrong" {
  expect "{DifferentFunctions {}}" == "can't merge Pareto sets that have different keys or criteria"
}

// In the rest, `==` can't say whether the functions match. One that stores a NaN isn't equal to
// anything, even itself, and two that are equal may still give different answers.

const nan = 0.0 / 0.0
const costs: List<F64> = [nan, 5.0, 6.0]

fn itself(id: Int) -> Int { id }
fn lower(a: Int, b: Int, scores: [F64]) -> Comparison { prefer_lower(scores[a], scores[b]) }
fn higher(a: Int, b: Int, scores: [F64]) -> Comparison { prefer_higher(scores[a], scores[b]) }

fn filled(take set: ParetoSet<Int, Int>, ids: [Int]) -> ParetoSet<Int, Int> {
  for id in ids { _ = set.insert(id) }
  set
}

fn check_refused(take set: ParetoSet<Int, Int>, other: ParetoSet<Int, Int>) {
  before = copy set.items
  expect set.merge(other) fails DifferentFunctions {}
  expect set.items == before

  var reserved = with_reserve(set)
  expect reserved.merge(with_reserve(other)) fails DifferentFunctions {}
  expect reserved.items == before
}

fn with_reserve(plain: ParetoSet<Int, Int>) -> ReserveSet<Int, Int> {
  var set = ReserveSet.new(plain.key_of, plain.criteria)
  for id in plain.items { _ = set.insert(id) }
  set
}

fn check_refused_both_ways(a: ParetoSet<Int, Int>, b: ParetoSet<Int, Int>) {
  check_refused(a, b)
  check_refused(b, a)
}

test "a criterion that stores a NaN doesn't stop a merge" {
  var best = ParetoSet.new(itself, [lower(_, _, [nan, 5.0])])
  var other = copy best
  _ = best.insert(0)
  _ = other.insert(1)
  best.merge(other)
  expect best.items == [1]

  mismatched = ParetoSet.new(itself, [lower(_, _, [1.0, 5.0])])
  expect best.merge(mismatched) fails DifferentFunctions {}
}

test "a NaN doesn't hide an extra criterion" {
  cheapest = ParetoSet.new(itself, [lower(_, _, costs)])
  extremes = filled(ParetoSet.new(itself, [lower(_, _, costs), higher(_, _, costs)]), [1, 2])
  expect extremes.items == [1, 2]
  check_refused_both_ways(cheapest, extremes)
}

test "a NaN in one criterion doesn't hide a difference in another" {
  check_refused_both_ways(
    ParetoSet.new(itself, [lower(_, _, costs), lower(_, _, [1.0, 2.0, 3.0])]),
    ParetoSet.new(itself, [lower(_, _, costs), lower(_, _, [1.0, 2.0, each(4.0, nan)])]),
  )
}

test "a NaN doesn't hide which function a criterion calls" {
  check_refused_both_ways(
    ParetoSet.new(itself, [lower(_, _, costs), higher(_, _, costs)]),
    ParetoSet.new(itself, [higher(_, _, costs), lower(_, _, costs)]),
  )
}

fn rank(id: Int, scores: [F64]) -> Int { scores.count(score => score < scores[id]) * 10 + id }
fn shifted(id: Int, scores: [F64]) -> Int { id + scores.size }

test "a NaN doesn't hide which function gives the keys" {
  check_refused_both_ways(ParetoSet.new(rank(_, costs), []), ParetoSet.new(shifted(_, costs), []))
}

test "a key function that stores a NaN doesn't stop a merge" {
  var set = filled(ParetoSet.new(rank(_, costs), []), [2])
  set.merge(filled(ParetoSet.new(rank(_, costs), []), [0, 1]))
  expect set.items == [0, 1, 2]
}

fn toward(a: Int, b: Int, scores: [F64], is_high: Bool) -> Comparison {
  if is_high { higher(a, b, scores) } else { lower(a, b, scores) }
}

test "a NaN doesn't hide a difference in a criterion's other arguments" {
  cheapest = ParetoSet.new(itself, [toward(_, _, costs, false), toward(_, _, costs, false)])
  extremes = ParetoSet.new(itself, [toward(_, _, costs, false), toward(_, _, costs, true)])
  check_refused_both_ways(cheapest, filled(extremes, [1, 2]))
  check_refused_both_ways(filled(cheapest, [1]), filled(extremes, [2]))
}

test "a NaN doesn't hide a difference in a key function's arguments" {
  check_refused_both_ways(
    ParetoSet.new(rank(_, costs), []),
    filled(ParetoSet.new(rank(_, [nan, 6.0, 5.0]), []), [1]),
  )
}

type Id = Int where 0 <= it <= 4
type Level = Int where 0 <= it <= 2

// Item 0 has a NaN for its score, and the others have these.
fn table_of(levels: [Level; 4]) -> List<F64> { [nan] + levels.map(level => F64(level)) }

// The second criterion favors high ids, so that a set often has several members.
fn by_id(a: Int, b: Int) -> Comparison { prefer_higher(a, b) }

fn search(levels: [Level; 4], ids: [Id]) -> ParetoSet<Int, Int> {
  filled(ParetoSet.new(itself, [lower(_, _, table_of(levels)), by_id]), ids.map(id => Int(id)))
}

test "sets merge exactly when their tables rank all their members alike" (
  ours: [Level; 4],
  changed: Id,
  level: Level,
  our_ids: List<Id>,
  their_ids: List<Id>,
) {
  var theirs = ours
  if changed > 0 { theirs[changed - 1] = level }
  var set = search(ours, our_ids)
  other = search(theirs, their_ids)
  members = set.items + other.items
  (our_table, their_table) = (table_of(ours), table_of(theirs))

  if members.all(a => members.all(b => lower(a, b, our_table) == lower(a, b, their_table))) {
    expected = filled(set, other.items)
    var reserved = with_reserve(set)
    set.merge(other)
    reserved.merge(with_reserve(other))
    expect set.items == expected.items and reserved.items == expected.items
  } else {
    check_refused_both_ways(set, other)
  }
}

test "one swap in a long table is found, wherever it is" {
  scores = [nan] + List.filled_by(60, id => F64(id))
  evens = List.filled_by(30, at => 2 * at + 2)
  odds = List.filled_by(30, at => 2 * at + 1)
  var set = filled(ParetoSet.new(itself, [lower(_, _, scores), by_id]), evens)

  for at in 1..60 {
    var swapped = copy scores
    swapped.swap(at, at + 1)
    check_refused_both_ways(set, filled(ParetoSet.new(itself, [lower(_, _, swapped), by_id]), odds))
  }

  set.merge(filled(ParetoSet.new(itself, [lower(_, _, scores), by_id]), odds))
  expect set.items == (evens + odds).sorted()
}

test "a merge that goes ahead judges the other set's reserve by this set's criteria" {
  var a = ReserveSet.new(itself, [lower(_, _, [nan, 1.0, 2.0, 3.0])])
  var b = ReserveSet.new(itself, [lower(_, _, [nan, 1.0, 3.0, 2.0])])
  for id in 1..=3 { _ = b.insert(id) }

  a.merge(b)
  expect a.items == [1]
  expect a.withdraw([1]).came_back == [2] and b.withdraw([1]).came_back == [3]
}

// Two Sets are equal whatever their order, so a stored ranking is equal to its reverse.
fn place_in(id: Int, ranking: Set<Int>) -> Int { ranking.position(id) else ranking.size }

fn by_place(a: Int, b: Int, ranking: Set<Int>) -> Comparison {
  prefer_lower(place_in(a, ranking), place_in(b, ranking))
}

test "criteria that are equal but rank differently don't let a beaten item in" {
  ours = ParetoSet.new(itself, [by_id, by_place(_, _, Set.of([2, 1]))])
  theirs = filled(ParetoSet.new(itself, [by_id, by_place(_, _, Set.of([1, 2]))]), [1, 2])
  expect ours.criteria == theirs.criteria and filled(ours, theirs.items).items == [2]
  check_refused(ours, theirs)
}

fn by_ratio(a: Int, b: Int, divisor: F64) -> Comparison {
  prefer_lower(F64(a) / divisor, F64(b) / divisor)
}

test "nor do criteria that tell a stored 0.0 from -0.0" {
  ours = ParetoSet.new(itself, [by_id, by_ratio(_, _, -0.0)])
  theirs = filled(ParetoSet.new(itself, [by_id, by_ratio(_, _, 0.0)]), [-1, 1])
  expect ours.criteria == theirs.criteria and filled(ours, theirs.items).items == [1]
  check_refused(ours, theirs)
}

test "key functions that are equal but give different keys are refused" {
  ours = ParetoSet.new(place_in(_, Set.of([2, 1])), [])
  theirs = filled(ParetoSet.new(place_in(_, Set.of([1, 2])), []), [1, 2])
  expect ours.key_of == theirs.key_of
  check_refused(ours, theirs)
}
