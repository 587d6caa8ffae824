// Examples of what a user sees.
import pareto { Comparison, DifferentFunctions, ParetoSet, prefer_higher, prefer_lower }

data Journey { name: Text, fare: Int, minutes: Int }

fn name_of(journey: Journey) -> Text { journey.name }
fn by_fare(a: Journey, b: Journey) -> Comparison { prefer_lower(a.fare, b.fare) }
fn by_duration(a: Journey, b: Journey) -> Comparison { prefer_lower(a.minutes, b.minutes) }

const bus = Journey { name: "bus", fare: 15, minutes: 300 }
const coach = Journey { name: "coach", fare: 25, minutes: 240 }
const plane = Journey { name: "plane", fare: 120, minutes: 60 }
const train = Journey { name: "train", fare: 40, minutes: 120 }

fn best_of(journeys: [Journey]) -> ParetoSet<Journey, Text> {
  var best = ParetoSet.new(name_of, [by_fare, by_duration])
  for journey in journeys { _ = best.insert(journey) }
  best
}

test "trade-offs are all kept, in order of key" {
  var best = best_of([])
  for journey in [train, bus, plane] { expect best.insert(journey) == :added([]) }
  expect best.items == [bus, plane, train]
}

test "a member is found by its key" {
  best = best_of([train, bus])
  expect best.get("bus") == bus and best.get("train") == train
  expect best.get(each("", "coach", "walk")) is none
  expect best_of([]).get("bus") is none
}

test "a newcomer hands back the members that it displaces" {
  var best = best_of([train, plane, coach, bus])
  express = Journey { name: "express", fare: 25, minutes: 120 }
  expect best.insert(express) == :added([coach, train])
  expect best.items == [bus, express, plane]
  expect best.insert(train) == :beaten_by("express")
}

test "a beaten item changes nothing, and the member that beats it is named" {
  var best = best_of([bus, train, plane])
  expect best.insert(Journey { name: "taxi", fare: 90, minutes: 120 }) == :beaten_by("train")
  expect best == best_of([bus, train, plane])
}

test "a repeated item changes nothing" {
  var best = best_of([bus, train])
  expect best.insert(train) == :repeated
  expect best == best_of([bus, train])
}

test "an item with a member's key is taken for that member" {
  var best = best_of([bus, train])
  expect best.insert(Journey { ..train, fare: each(1, 999) }) == :repeated
  expect best.items == [bus, train]
}

test "items that tie on everything are kept together, and displaced together" {
  var best = best_of([train])
  tram = Journey { ..train, name: "tram" }
  expect best.insert(tram) == :added([])
  expect best.items == [train, tram]
  expect best.insert(Journey { ..train, name: "saver", fare: 39 }) == :added([train, tram])
}

test "with no criteria, everything is kept" {
  var all = ParetoSet.new(name_of, [])
  for journey in [train, bus, train] { _ = all.insert(journey) }
  expect all.items == [bus, train]
}

test "a merge keeps the best of both sets, and a shared member once" {
  express = Journey { name: "express", fare: 40, minutes: 100 }
  minibus = Journey { name: "minibus", fare: 30, minutes: 240 }
  var best = best_of([bus, coach, train])
  best.merge(best_of([bus, express, minibus, plane]))
  expect best.items == [bus, coach, express, plane]
}

test "a merge keeps items from different sets that tie" {
  tram = Journey { ..train, name: "tram" }
  var best = best_of([tram])
  best.merge(best_of([train]))
  expect best.items == [train, tram]
}

fn shouted_name(journey: Journey) -> Text { journey.name.upper_ascii() }

test "sets with different functions can't be merged" {
  var best = best_of([bus])
  var other = each(
    ParetoSet.new(name_of, [by_fare]),
    ParetoSet.new(name_of, [by_duration, by_fare]),
    ParetoSet.new(shouted_name, [by_fare, by_duration]),
  )

  _ = other.insert(train)
  expect best.merge(other) fails DifferentFunctions {}
  expect best.items == [bus]
}

unique type Circuit { id: Int, scores: [F64; 2] }

fn id_of(circuit: Circuit) -> Int { circuit.id }

fn by_score(a: Circuit, b: Circuit, which: Int) -> Comparison {
  prefer_higher(a.scores[which], b.scores[which])
}

test "items needn't be copyable, and criteria can be made at run time" {
  var best = ParetoSet.new(id_of, List.filled_by(2, which => by_score(_, _, which)))
  _ = best.insert(Circuit { id: 1, scores: [0.0 / 0.0, 2.0] })
  outcome = best.insert(Circuit { id: 2, scores: [-1.0, 2.0] })
  expect outcome is :added(displaced) and displaced.map(id_of) == [1]
  expect best.items.map(id_of) == [2]
}

fn itself(id: Int) -> Int { id }
fn by_cost(a: Int, b: Int, costs: [F64]) -> Comparison { prefer_lower(costs[a], costs[b]) }

test "a criterion that stores a NaN doesn't stop a merge" {
  var best = ParetoSet.new(itself, [by_cost(_, _, [0.0 / 0.0, 5.0])])
  var other = copy best
  _ = best.insert(0)
  _ = other.insert(1)
  best.merge(other)
  expect best.items == [1]

  mismatched = ParetoSet.new(itself, [by_cost(_, _, [1.0, 5.0])])
  expect best.merge(mismatched) fails DifferentFunctions {}
}
