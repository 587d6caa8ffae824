// Checks that calls on large sets give the right answers in good time. It counts processor time,
// since the scripts run side by side.
import pareto { Comparison, ReserveSet, Withdrawal, prefer_lower }
import unix { Process }

data Journey<K> { key: K, fare: Int, minutes: Int }

type Numbered = Journey<Int>

fn journey(key: Int, fare: Int, minutes: Int) -> Numbered { Journey { key, fare, minutes } }

fn key_of<K: Copy + Owned>(journey: Journey<K>) -> K { journey.key }
fn by_fare<K>(a: Journey<K>, b: Journey<K>) -> Comparison { prefer_lower(a.fare, b.fare) }
fn by_duration<K>(a: Journey<K>, b: Journey<K>) -> Comparison { prefer_lower(a.minutes, b.minutes) }

fn planner_of<K: Key + Ordered + Owned + Copy>(
  journeys: [Journey<K>],
) -> ReserveSet<Journey<K>, K> {
  var set = ReserveSet<Journey<K>, K>.new(key_of, [by_fare, by_duration])
  for journey in journeys { _ = set.insert(journey) }
  set
}

data CheckFailed { rule: Text }

fn check(holds: Bool, rule: Str) {
  if not holds { fail CheckFailed { rule } }
}

fn processor_ms() -> Int {
  :ok(user, system, _) = Process.resource_usage() else fail CheckFailed { rule: "time is measured" }
  (user + system) / 1000
}

fn in_time<E>(job: Str, limit_ms: Int, work: fn() fails E) {
  start = processor_ms()
  work()
  spent = processor_ms() - start
  Console.print("{job}: {spent} ms, of {limit_ms} allowed")
  check(spent <= limit_ms, "{job} doesn't stall")
}

const crowd_size = 200_000
const crowd_limit_ms = 1000

// None of these beats another.
fn crowd() -> List<Numbered> {
  List.filled_by(crowd_size, at => journey(at + 1, at + 2, crowd_size + 1 - at))
}

// Key 0 beats all the others, and is withdrawn from one set and cleared from another.
fn check_comeback(job: Str, journeys: [Numbered], came_back: List<Int>) {
  for is_cleared in [false, true] {
    var set = planner_of(journeys)
    in_time("{if is_cleared { "clearing" } else { "withdrawing" }} {job}", crowd_limit_ms, () => {
      report = if is_cleared { set.clear_below(1) } else { set.withdraw([0]) }
      check(report == Withdrawal { left: [0], came_back }, "the report is true")
    })

    check(set.items.map(key_of) == came_back, "just those are members")
    check(set.reserve_size() == crowd_size, "the rest are in reserve")
  }
}

fn check_comebacks() {
  for at in [crowd_size, crowd_size / 2, 0] {
    var journeys = [journey(0, 0, 0)] + crowd()
    journeys.insert(1 + at, journey(200_001, 1, 1))
    check_comeback("with the next best after {at} others", journeys, [200_001])
  }

  pair = [journey(200_001, 1, 100_001), journey(200_002, 100_001, 1)]
  check_comeback("with two next best", [journey(0, 0, 0)] + crowd() + pair, [200_001, 200_002])

  ties = List.filled_by(crowd_size, at => journey(at + 1, 25, 120))
  check_comeback("with ties", [journey(0, 10, 60)] + ties + [journey(200_001, 20, 100)], [200_001])
}

fn main() { check_comebacks() }
