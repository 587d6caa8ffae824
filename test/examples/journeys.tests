// Examples of what a user sees.
import pareto { Comparison, DifferentFunctions, ParetoSet, prefer_higher, prefer_lower }
import ../support/journeys { Journey, by_duration, by_fare, key_of, named, plain_set_of }

const bus = named("bus", 15, 300)
const coach = named("coach", 25, 240)
const plane = named("plane", 120, 60)
const train = named("train", 40, 120)

test "trade-offs are all kept, in order of key" {
  var best = plain_set_of<Text>([])
  for journey in [train, bus, plane] { expect best.insert(journey) == :added([]) }
  expect best.items == [bus, plane, train]
}

test "a member is found by its key" {
  best = plain_set_of([train, bus])
  expect best.get("bus") == bus and best.get("train") == train
  expect best.get(each("", "coach", "walk")) is none
  expect plain_set_of<Text>([]).get("bus") is none
}

test "a newcomer hands back the members that it displaces" {
  var best = plain_set_of([train, plane, coach, bus])
  express = named("express", 25, 120)
  expect best.insert(express) == :added([coach, train])
  expect best.items == [bus, express, plane]
  expect best.insert(train) == :beaten_by("express")
}

test "a beaten item changes nothing, and the member that beats it is named" {
  var best = plain_set_of([bus, train, plane])
  expect best.insert(named("taxi", 90, 120)) == :beaten_by("train")
  expect best == plain_set_of([bus, train, plane])
}

test "a repeated item changes nothing" {
  var best = plain_set_of([bus, train])
  expect best.insert(train) == :repeated
  expect best == plain_set_of([bus, train])
}

test "an item with a member's key is taken for that member" {
  var best = plain_set_of([bus, train])
  expect best.insert(Journey { ..train, fare: each(1, 999) }) == :repeated
  expect best.items == [bus, train]
}

test "items that tie on everything are kept together, and displaced together" {
  var best = plain_set_of([train])
  tram = Journey { ..train, key: "tram" }
  expect best.insert(tram) == :added([])
  expect best.items == [train, tram]
  expect best.insert(Journey { ..train, key: "saver", fare: 39 }) == :added([train, tram])
}

test "with no criteria, everything is kept" {
  var all = ParetoSet<Journey<Text>, Text>.new(key_of, [])
  for journey in [train, bus, train] { _ = all.insert(journey) }
  expect all.items == [bus, train]
}

test "a merge keeps the best of both sets, and a shared member once" {
  express = named("express", 40, 100)
  minibus = named("minibus", 30, 240)
  var best = plain_set_of([bus, coach, train])
  best.merge(plain_set_of([bus, express, minibus, plane]))
  expect best.items == [bus, coach, express, plane]
}

test "a merge keeps items from different sets that tie" {
  tram = Journey { ..train, key: "tram" }
  var best = plain_set_of([tram])
  best.merge(plain_set_of([train]))
  expect best.items == [train, tram]
}

fn shouted_name(journey: Journey<Text>) -> Text { journey.key.upper_ascii() }

test "sets with different functions can't be merged" {
  var best = plain_set_of([bus])
  var other = each(
    ParetoSet<Journey<Text>, Text>.new(key_of, [by_fare]),
    ParetoSet<Journey<Text>, Text>.new(key_of, [by_duration, by_fare]),
    ParetoSet.new(shouted_name, [by_fare, by_duration]),
  )

  _ = other.insert(train)
  expect best.merge(other) fails DifferentFunctions {}
  expect best.items == [bus]
}

unique type Circuit { id: Int, scores: [F64; 2] }

fn id_of(circuit: Circuit) -> Int { circuit.id }

fn by_score(a: Circuit, b: Circuit, which: Int) -> Comparison {
  prefer_higher(a.scores[which], b.scores[which])
}

test "items needn't be copyable, and criteria can be made at run time" {
  var best = ParetoSet.new(id_of, List.filled_by(2, which => by_score(_, _, which)))
  _ = best.insert(Circuit { id: 1, scores: [0.0 / 0.0, 2.0] })
  outcome = best.insert(Circuit { id: 2, scores: [-1.0, 2.0] })
  expect outcome is :added(displaced) and displaced.map(id_of) == [1]
  expect best.items.map(id_of) == [2]
}

fn itself(id: Int) -> Int { id }
fn by_cost(a: Int, b: Int, costs: [F64]) -> Comparison { prefer_lower(costs[a], costs[b]) }

test "a criterion that stores a NaN doesn't stop a merge" {
  var best = ParetoSet.new(itself, [by_cost(_, _, [0.0 / 0.0, 5.0])])
  var other = copy best
  _ = best.insert(0)
  _ = other.insert(1)
  best.merge(other)
  expect best.items == [1]

  mismatched = ParetoSet.new(itself, [by_cost(_, _, [1.0, 5.0])])
  expect best.merge(mismatched) fails DifferentFunctions {}
}
