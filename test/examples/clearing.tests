// Clearing out the keys below a cut-off.
import pareto { DifferentFunctions, ReserveSet, Withdrawal }
import ../support/journeys { Journey, by_fare, journey, key_of, named, reserve_set_of }

// A journey's key is its time of departure.
type Journeys = ReserveSet<Journey<Int>, Int>

fn members(set: Journeys) -> List<Int> { set.items.map(key_of) }

fn timetable() -> Journeys {
  set = reserve_set_of([
    journey(600, 25, 120),
    journey(615, 40, 200),
    journey(630, 10, 400),
    journey(700, 25, 240),
    journey(730, 30, 260),
    journey(800, 120, 60),
    journey(830, 20, 300),
    journey(900, 90, 150),
  ])

  expect members(set) == [600, 630, 800, 830] and set.reserve_size() == 4
  set
}

const no_change = Withdrawal<Int> { left: [], came_back: [] }

test "clearing takes out members and reserve alike, and brings back what nothing else beats" {
  var set = timetable()
  expect set.clear_below(700) == Withdrawal { left: [600, 630], came_back: [700, 900] }
  expect members(set) == [700, 800, 830, 900]
  expect set.reserve_size() == 1 and set.status(730) == :in_reserve(700)
}

test "the cut-off itself isn't cleared, and needn't be a key that the set has seen" {
  var set = timetable()
  expect set.clear_below(600) == no_change and set.reserve_size() == 4
  expect set.clear_below(601) == Withdrawal { left: [600], came_back: [615, 700, 900] }
}

test "clearing doesn't bring back a key that was withdrawn" {
  var set = timetable()
  _ = set.withdraw([700])
  expect set.clear_below(650) == Withdrawal { left: [600, 630], came_back: [730, 900] }
  expect set.reserve_size() == 0
  expect set.insert(journey(700, 1, 1)) == :withdrawn
}

test "clearing again, with the same cut-off or a lower one, changes nothing" {
  var set = timetable()
  _ = set.clear_below(700)
  expect set.clear_below(700) == no_change and set.clear_below(650) == no_change
  expect set.insert(journey(675, 1, 1)) == :withdrawn

  expect set.insert(journey(1000, 25, 100)) == :added([700, 900])
  expect members(set) == [800, 830, 1000] and set.reserve_size() == 3
}

test "a set that's cleared of everything goes on working" {
  var set = timetable()
  expect set.clear_below(2000) == Withdrawal { left: [600, 630, 800, 830], came_back: [] }
  expect set.items.is_empty() and set.reserve_size() == 0
  expect set.insert(journey(2000, 500, 500)) == :added([]) and members(set) == [2000]
}

test "a key below the cut-off is withdrawn for good, wherever it stood before" {
  var set = timetable()
  _ = set.withdraw([630, 640])
  _ = set.clear_below(700)

  departs = each(600, 615, 630, 640, 699, Int.min_value())
  expect set.status(departs) == :withdrawn and set.get(departs) is none
  expect set.insert(journey(departs, 1, 1)) == :withdrawn
  expect set.withdraw([departs]) == no_change
  expect members(set) == [700, 800, 830, 900] and set.reserve_size() == 1
}

test "a cut-off may be the lowest or the highest key that there is" {
  (lowest, highest) = (Int.min_value(), Int.max_value())
  var set = reserve_set_of([journey(lowest, 1, 1), journey(highest, 2, 2)])
  expect set.clear_below(lowest) == no_change
  expect set.clear_below(highest) == Withdrawal { left: [lowest], came_back: [highest] }
}

test "names are cleared in their own order" {
  var set = reserve_set_of<Text>([])
  for at, name in ["a", "ab", "b", "c"] { _ = set.insert(named(name, at + 1, at + 1)) }

  expect set.clear_below("b") == Withdrawal { left: ["a"], came_back: ["b"] }
  expect set.reserve_size() == 1 and set.status("c") == :in_reserve("b")
}

test "the higher cut-off wins a merge, and what it clears beats nothing" {
  var a = timetable(), b = reserve_set_of([journey(690, 1, 1), journey(1000, 5, 500)])
  _ = a.clear_below(700)
  if each(false, true) { _ = b.clear_below(610) }
  if each(false, true) { swap(edit a, edit b) }

  var both = copy a
  for other in [b, a, b] {
    both.merge(other)
    expect members(both) == [700, 800, 830, 900, 1000] and both.reserve_size() == 1
    expect both.status(690) == :withdrawn and both.status(699) == :withdrawn
  }
}

test "a merge doesn't bring back a key that was withdrawn and then cleared" {
  var set = timetable()
  _ = set.withdraw([600])
  _ = set.clear_below(601)
  set.merge(timetable())
  expect set.status(600) == :withdrawn and members(set) == [615, 630, 700, 800, 830, 900]
}

test "a merge that's refused doesn't take the cut-off" {
  var set = timetable(), other = Journeys.new(key_of, [by_fare])
  _ = other.clear_below(2000)
  expect set.merge(other) fails DifferentFunctions {}
  expect members(set) == [600, 630, 800, 830] and set.status(1000) == :unknown
}
