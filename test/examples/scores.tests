// The ready-made comparisons of scores.
import pareto { Comparison, ReserveSet, Withdrawal, prefer_higher, prefer_lower }

test "scores are compared in either direction" {
  expect prefer_lower(1, 2) == :better and prefer_lower(2, 1) == :worse
  expect prefer_higher(1, 2) == :worse and prefer_higher(2, 1) == :better
  expect prefer_lower(2, 2) == :tied and prefer_higher(2, 2) == :tied
  expect prefer_lower(Int.min_value(), Int.max_value()) == :better
  expect prefer_lower("a", "b") == :better and prefer_higher((1, 2), (1, 1)) == :better
  expect prefer_lower(-0.0, 0.0) == :tied
}

test "a NaN is the worst score in both directions" {
  nan = 0.0 / 0.0
  number = each(-F64.infinity(), 0.0, F64.infinity())
  expect prefer_lower(number, nan) == :better and prefer_lower(nan, number) == :worse
  expect prefer_higher(number, nan) == :better and prefer_higher(nan, number) == :worse
  expect prefer_lower(nan, nan) == :tied and prefer_higher(nan, nan) == :tied
  expect prefer_lower((0.0, nan), (number, 1.0)) == :worse
}

test "scores with several parts are compared by their first difference" {
  scores = [(-1.0, 9.0), (0.0, -1.0), (0.0, 2.0), (F64.infinity(), 0.0)]
  spoiled = each((0.0 / 0.0, 0.0), (-1.0, 0.0 / 0.0))
  for at, low in scores {
    for high in scores[at + 1..] {
      expect prefer_lower(low, high) == :better and prefer_lower(high, low) == :worse
      expect prefer_higher(low, high) == :worse and prefer_higher(high, low) == :better
    }

    expect prefer_lower(low, spoiled) == :better and prefer_lower(spoiled, low) == :worse
    expect prefer_higher(low, spoiled) == :better and prefer_higher(spoiled, low) == :worse
  }

  expect prefer_lower(spoiled, (5.0, 0.0 / 0.0)) == :tied
  expect prefer_higher(spoiled, (5.0, 0.0 / 0.0)) == :tied
}

data Offer { id: Int, scores: [F64; 2] }

fn id_of(offer: Offer) -> Int { offer.id }

fn by_score(a: Offer, b: Offer, which: Int) -> Comparison {
  prefer_lower(a.scores[which], b.scores[which])
}

test "an item whose score is a NaN comes back like any other" {
  nan = 0.0 / 0.0
  var set = ReserveSet.new(id_of, [by_score(_, _, 0), by_score(_, _, 1)])
  for at, scores in [[10.0, 60.0], [nan, 90.0], [nan, 70.0], [20.0, 80.0], [nan, 70.0]] {
    _ = set.insert(Offer { id: at + 1, scores })
  }

  expect set.withdraw([1]) == Withdrawal { left: [1], came_back: [3, 4, 5] }
  expect set.status(2) is :in_reserve(_) and set.reserve_size() == 1
}
