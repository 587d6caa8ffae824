// A journey planner that weighs fare against duration. Two searches run apart, and then combine
// what they found. Then a planner that keeps a reserve copes with a cancellation, and another
// clears out the journeys that have left.
import pareto { Comparison, ParetoSet, ReserveSet, prefer_lower }

data Journey { name: Text, fare: Int, minutes: Int }

fn name_of(journey: Journey) -> Text { journey.name }
fn by_fare(a: Journey, b: Journey) -> Comparison { prefer_lower(a.fare, b.fare) }
fn by_duration(a: Journey, b: Journey) -> Comparison { prefer_lower(a.minutes, b.minutes) }

fn search(journeys: [Journey]) -> ParetoSet<Journey, Text> {
  var best = ParetoSet.new(name_of, [by_fare, by_duration])
  for journey in journeys {
    Console.print(match best.insert(journey) {
      :added([]) => "{journey.name} is kept"
      :added(displaced) => "{journey.name} displaces {displaced.map(name_of).join(" and ")}"
      :beaten_by(name) => "{journey.name} is beaten by {name}"
      :repeated => "{journey.name} was found already"
    })
  }

  best
}

fn cancel_the_express() {
  var planned = ReserveSet.new(name_of, [by_fare, by_duration])
  _ = planned.insert(Journey { name: "express", fare: 60, minutes: 90 })
  _ = planned.insert(Journey { name: "taxi", fare: 200, minutes: 180 })

  var by_road = ReserveSet.new(name_of, [by_fare, by_duration])
  _ = by_road.insert(Journey { name: "hire car", fare: 80, minutes: 170 })
  planned.merge(by_road)

  report = planned.withdraw(["express"])
  Console.print("\nCancelling the express brings back: {report.came_back.join(", ")}")
  if planned.status("taxi") is :in_reserve(name) { Console.print("taxi is still beaten by {name}") }
}

// Each name starts with the time of departure, so the journeys that have left come first.
fn clear_the_morning() {
  var planned = ReserveSet.new(name_of, [by_fare, by_duration])
  _ = planned.insert(Journey { name: "06:00 train", fare: 25, minutes: 120 })
  _ = planned.insert(Journey { name: "09:30 coach", fare: 25, minutes: 240 })
  _ = planned.insert(Journey { name: "14:15 coach", fare: 30, minutes: 260 })

  report = planned.clear_below("12:00")
  Console.print("\nClearing out the morning brings back: {report.came_back.join(", ")}")
}

fn main() {
  var best = search([
    Journey { name: "bus", fare: 15, minutes: 300 },
    Journey { name: "coach", fare: 25, minutes: 240 },
    Journey { name: "car share", fare: 25, minutes: 180 },
    Journey { name: "taxi", fare: 200, minutes: 180 },
    Journey { name: "bus", fare: 15, minutes: 300 },
  ])

  best.merge(search([
    Journey { name: "slow train", fare: 30, minutes: 200 },
    Journey { name: "express", fare: 60, minutes: 90 },
  ]))

  Console.print("\nThe best trade-offs:")
  for journey in best.items.sorted_by(journey => journey.fare) {
    Console.print("  {journey.name}: ${journey.fare}, {journey.minutes} minutes")
  }

  cancel_the_express()
  clear_the_morning()
}
