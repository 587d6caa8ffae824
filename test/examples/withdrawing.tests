// Inserting in a set with a reserve, withdrawing from it, and merging those withdrawals.
import pareto { DifferentFunctions, ReserveSet, Withdrawal }
import random
import ../support/journeys { Journey, by_fare, journey, key_of, named, reserve_set_of }

type Journeys = ReserveSet<Journey<Text>, Text>

const slow = named("slow", 30, 260)
const coach = named("coach", 25, 240)
const minibus = named("minibus", 25, 240)
const train = named("train", 25, 120)
const bus = named("bus", 20, 300)
const plane = named("plane", 120, 60)
const ferry = named("ferry", 10, 30)
const taxi = named("taxi", 90, 150)

fn timetable() -> Journeys { reserve_set_of([slow, coach, minibus, train, bus, plane]) }

test "displaced members join the reserve, which a lookup doesn't show" {
  var set = reserve_set_of<Text>([])
  expect set.insert(slow) == :added([])
  expect set.insert(coach) == :added(["slow"])
  expect set.insert(minibus) == :added([])
  expect set.insert(train) == :added(["coach", "minibus"])
  expect set.insert(bus) == :added([])
  expect set.insert(plane) == :added([])

  expect set.items == [bus, plane, train] and set.reserve_size() == 3
  expect set.status("train") == :member and set.get("train") == train
  expect set.status("slow") == :in_reserve("train") and set.get("slow") is none
  expect set.status("ferry") == :unknown
}

test "a key in play is a repeat whatever its scores, and a beaten newcomer joins the reserve" {
  var set = timetable()
  expect set.insert(named(each("coach", "train"), 1, 1)) == :repeated
  expect set.items == [bus, plane, train] and set.reserve_size() == 3

  expect set.insert(taxi) == :beaten_by("train")
  expect set.items == [bus, plane, train] and set.reserve_size() == 4
  expect set.withdraw(["train"]).came_back == ["coach", "minibus", "taxi"]
  expect set.get("coach") == coach
}

test "a displaced member's key can't be used again" {
  var set = reserve_set_of([journey(1, 25, 240), journey(2, 25, 120)])
  expect set.insert(journey(1, 10, 300)) == :repeated
  expect set.items.map(key_of) == [2]
}

test "a withdrawal brings back what nothing else beats, and a second changes nothing" {
  var set = timetable()
  expect set.withdraw(["train"]) == Withdrawal { left: ["train"], came_back: ["coach", "minibus"] }
  expect set.items == [bus, coach, minibus, plane]
  expect set.status("slow") is :in_reserve("coach" | "minibus")

  expect set.withdraw(["train"]) == Withdrawal { left: [], came_back: [] }
  expect set.items == [bus, coach, minibus, plane] and set.reserve_size() == 1
}

test "keys that are withdrawn together don't come back in between" {
  var set = timetable()
  report = set.withdraw(["minibus", "train", "coach", "train"])
  expect report == Withdrawal { left: ["train"], came_back: ["slow"] }
  expect set.items == [bus, plane, slow] and set.reserve_size() == 0
}

// Up to 32 members are removed one by one, and more in one pass.
test "each member that leaves makes way for its spare, however many leave" {
  members = List.filled_by(40, at => journey(at + 1, 2 * (at + 1), 99 - at))
  spares = members.map(member => journey(100 + member.key, member.fare + 1, member.minutes))
  var set = reserve_set_of(members + spares)

  count = each(32, 33)
  left = List.filled_by(count, at => at + 1)
  came_back = left.map(key => 100 + key)
  expect set.withdraw(left.reversed()) == Withdrawal { left, came_back }
  expect set.items.size == 40 and set.reserve_size() == 40 - count
}

test "a key is withdrawn for good, even if it's in reserve or unknown" {
  var set = timetable()
  expect set.withdraw(["coach", "ferry"]) == Withdrawal { left: [], came_back: [] }
  expect set.reserve_size() == 2
  expect set.status("coach") == :withdrawn and set.status("ferry") == :withdrawn

  expect set.insert(ferry) == :withdrawn
  expect set.items == [bus, plane, train]
  expect set.withdraw(["train"]).came_back == ["minibus"]
}

test "each withdrawal from a chain brings back just the next item" {
  var chain = List.filled_by(1000, at => named("{at + 1}", at + 1, at + 1))
  var rng = random.new(1)
  match each("best first", "worst first", "shuffled") {
    "worst first" => chain.reverse()
    "shuffled" => rng.shuffle(edit chain)
    else => {}
  }

  var set = reserve_set_of(chain)
  for i in 1..1000 {
    report = set.withdraw(set.items.map(key_of))
    expect report == Withdrawal { left: ["{i}"], came_back: ["{i + 1}"] }
  }

  expect set.withdraw(set.items.map(key_of)) == Withdrawal { left: ["1000"], came_back: [] }
  expect set.items.is_empty() and set.reserve_size() == 0
}

test "either side's withdrawal wins a merge, and merging again changes nothing" {
  var a = reserve_set_of([train, coach, slow]), b = reserve_set_of([ferry, bus])
  _ = a.withdraw(["ferry"])
  _ = b.withdraw(["train"])
  if each(false, true) { swap(edit a, edit b) }

  var both = copy a
  for other in [b, a, b] {
    both.merge(other)
    expect both.items == [bus, coach] and both.reserve_size() == 1
    expect both.status("slow") == :in_reserve("coach")
    expect both.status("ferry") == :withdrawn and both.status("train") == :withdrawn
  }
}

test "a merge takes the other set's item for a repeat if its key is in reserve" {
  var set = reserve_set_of([journey(1, 10, 60), journey(2, 50, 120)])
  set.merge(reserve_set_of([journey(2, 5, 30)]))
  expect set.items == [journey(1, 10, 60)]
  expect set.withdraw([1]).came_back == [2] and set.items == [journey(2, 50, 120)]
}

test "a merge that's refused takes neither items nor withdrawals" {
  var set = reserve_set_of([train, coach]), other = Journeys.new(key_of, [by_fare])
  _ = other.insert(bus)
  _ = other.withdraw(["train"])

  expect set.merge(other) fails DifferentFunctions {}
  expect set.items == [train]
  expect set.status("coach") == :in_reserve("train") and set.status("bus") == :unknown
}
