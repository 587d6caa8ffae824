// Examples of what a user of a set with a reserve sees.
import pareto { Comparison, ReserveSet, prefer_lower }

data Journey { name: Text, fare: Int, minutes: Int }

type Journeys = ReserveSet<Journey, Text>

fn name_of(journey: Journey) -> Text { journey.name }
fn by_fare(a: Journey, b: Journey) -> Comparison { prefer_lower(a.fare, b.fare) }
fn by_duration(a: Journey, b: Journey) -> Comparison { prefer_lower(a.minutes, b.minutes) }

const slow = Journey { name: "slow", fare: 30, minutes: 260 }
const coach = Journey { name: "coach", fare: 25, minutes: 240 }
const minibus = Journey { name: "minibus", fare: 25, minutes: 240 }
const train = Journey { name: "train", fare: 25, minutes: 120 }
const bus = Journey { name: "bus", fare: 20, minutes: 300 }
const plane = Journey { name: "plane", fare: 120, minutes: 60 }
const taxi = Journey { name: "taxi", fare: 90, minutes: 150 }

fn set_of(journeys: [Journey]) -> Journeys {
  var set = ReserveSet.new(name_of, [by_fare, by_duration])
  for journey in journeys { _ = set.insert(journey) }
  set
}

fn timetable() -> Journeys { set_of([slow, coach, minibus, train, bus, plane]) }

test "displaced members join the reserve, which a lookup doesn't show" {
  var set = set_of([])
  expect set.insert(slow) == :added([])
  expect set.insert(coach) == :added(["slow"])
  expect set.insert(minibus) == :added([])
  expect set.insert(train) == :added(["coach", "minibus"])
  expect set.insert(bus) == :added([])
  expect set.insert(plane) == :added([])

  expect set.items == [bus, plane, train] and set.reserve_size() == 3
  expect set.status("train") == :member and set.get("train") == train
  expect set.status("slow") == :in_reserve("train") and set.get("slow") is none
  expect set.status("ferry") == :unknown
}

test "a key in play is a repeat whatever its scores, and a beaten newcomer joins the reserve" {
  var set = timetable()
  expect set.insert(Journey { name: each("coach", "train"), fare: 1, minutes: 1 }) == :repeated
  expect set.items == [bus, plane, train] and set.reserve_size() == 3

  expect set.insert(taxi) == :beaten_by("train")
  expect set.items == [bus, plane, train] and set.reserve_size() == 4
}

fn itself(id: Int) -> Int { id }

// As in rock, paper, scissors, each of 0, 1 and 2 is better than the one before it.
fn in_a_circle(a: Int, b: Int) -> Comparison {
  if a == b { :tied } else if a == (b + 1) % 3 { :better } else { :worse }
}

test "inconsistent comparisons neither cause a panic nor lose an item" {
  var set = ReserveSet.new(itself, [in_a_circle])
  for id in 0..3 { _ = set.insert(id) }
  expect set.items == [2] and set.reserve_size() == 2
  expect set.status(1) == :in_reserve(2) and set.status(0) == :in_reserve(0)
}
