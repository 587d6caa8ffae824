// Inserting, looking up and merging, in a plain set.
import pareto { ParetoSet }
import ../support/journeys { Journey, journey, key_of, named, plain_set_of }

const bus = named("bus", 15, 300)
const coach = named("coach", 25, 240)
const plane = named("plane", 120, 60)
const train = named("train", 40, 120)

test "trade-offs are all kept, in order of key" {
  var best = plain_set_of<Text>([])
  for one in [train, bus, plane] { expect best.insert(one) == :added([]) }
  expect best.items == [bus, plane, train]
}

test "a member is found by its key" {
  best = plain_set_of([train, bus])
  expect best.get("bus") == bus and best.get("train") == train
  expect best.get(each("", "coach", "walk")) is none
  expect plain_set_of<Text>([]).get("bus") is none
}

test "a newcomer hands back the members that it displaces" {
  var best = plain_set_of([train, plane, coach, bus])
  express = named("express", 25, 120)
  expect best.insert(express) == :added([coach, train])
  expect best.items == [bus, express, plane]
  expect best.insert(train) == :beaten_by("express")
}

test "a beaten item changes nothing, and the member that beats it is named" {
  var best = plain_set_of([bus, train, plane])
  expect best.insert(named("taxi", 90, 120)) == :beaten_by("train")
  expect best == plain_set_of([bus, train, plane])
}

test "a repeated item changes nothing" {
  var best = plain_set_of([bus, train])
  expect best.insert(train) == :repeated
  expect best == plain_set_of([bus, train])
}

test "an item with a member's key is taken for that member" {
  var best = plain_set_of([bus, train])
  expect best.insert(Journey { ..train, fare: each(1, 999) }) == :repeated
  expect best.items == [bus, train]
}

test "a displaced member's key can be used again" {
  var best = plain_set_of([journey(1, 25, 240), journey(2, 25, 120)])
  expect best.insert(journey(1, 10, 300)) == :added([])
  expect best.items.map(key_of) == [1, 2]
}

test "items that tie on everything are kept together, and displaced together" {
  var best = plain_set_of([train])
  tram = Journey { ..train, key: "tram" }
  expect best.insert(tram) == :added([])
  expect best.items == [train, tram]
  expect best.insert(Journey { ..train, key: "saver", fare: 39 }) == :added([train, tram])
}

test "with no criteria, everything is kept" {
  var all = ParetoSet<Journey<Text>, Text>.new(key_of, [])
  for one in [train, bus, train] { _ = all.insert(one) }
  expect all.items == [bus, train]
}

test "a merge keeps the best of both sets, and a shared member once" {
  express = named("express", 40, 100)
  minibus = named("minibus", 30, 240)
  var best = plain_set_of([bus, coach, train])
  best.merge(plain_set_of([bus, express, minibus, plane]))
  expect best.items == [bus, coach, express, plane]
}

test "a merge keeps items from different sets that tie" {
  tram = Journey { ..train, key: "tram" }
  var best = plain_set_of([tram])
  best.merge(plain_set_of([train]))
  expect best.items == [train, tram]
}

// Up to 32 newcomers are put in place one by one, and more are sorted in.
test "a merge leaves the members in order of key, however many it adds" {
  all = List.filled_by(each(64, 66), key => journey(key, key, 100 - key))
  var best = plain_set_of(all.filter(one => one.key % 2 == 0))
  best.merge(plain_set_of(all.filter(one => one.key % 2 == 1)))
  expect best.items == all and all.all(one => best.get(one.key) == one)
}

test "a merge takes the other set's item for a repeat if it has a member's key" {
  var best = plain_set_of([journey(1, 50, 120)])
  best.merge(plain_set_of([journey(1, 10, 60)]))
  expect best.items == [journey(1, 50, 120)]
}
