// Checks that calls on large sets give the right answers in good time. It counts processor time,
// since the scripts run side by side.
import pareto { ReserveSet, Withdrawal }
import random
import unix { Process }
import ../test/support/checks { CheckFailed, check }
import ../test/support/journeys { Journey, journey, key_of, plain_set_of, reserve_set_of }

type Numbered = Journey<Int>
type Planner = ReserveSet<Numbered, Int>

fn processor_ms() -> Int {
  :ok(user, system, _) = Process.resource_usage() else fail CheckFailed { rule: "time is measured" }
  (user + system) / 1000
}

fn ms_spent<E>(work: fn() fails E) -> Int {
  start = processor_ms()
  work()
  processor_ms() - start
}

fn in_time<E>(job: Str, limit_ms: Int, work: fn() fails E) {
  spent = ms_spent(work)
  Console.print("{job}: {spent} ms, of {limit_ms} allowed")
  check(spent <= limit_ms, "{job} doesn't stall")
}

const crowd_size = 200_000
const crowd_limit_ms = 1000

// None of these beats another.
fn crowd() -> List<Numbered> {
  List.filled_by(crowd_size, at => journey(at + 1, at + 2, crowd_size + 1 - at))
}

// Key 0 beats all the others, and is withdrawn from one set and cleared from another.
fn check_comeback(job: Str, journeys: [Numbered], came_back: List<Int>) {
  for is_cleared in [false, true] {
    var set = reserve_set_of(journeys)
    in_time("{if is_cleared { "clearing" } else { "withdrawing" }} {job}", crowd_limit_ms, () => {
      report = if is_cleared { set.clear_below(1) } else { set.withdraw([0]) }
      check(report == Withdrawal { left: [0], came_back }, "the report is true")
    })

    check(set.items.map(key_of) == came_back, "just those are members")
    check(set.reserve_size() == crowd_size, "the rest are in reserve")
  }
}

fn check_comebacks() {
  for at in [crowd_size, crowd_size / 2, 0] {
    var journeys = [journey(0, 0, 0)] + crowd()
    journeys.insert(1 + at, journey(200_001, 1, 1))
    check_comeback("with the next best after {at} others", journeys, [200_001])
  }

  pair = [journey(200_001, 1, 100_001), journey(200_002, 100_001, 1)]
  check_comeback("with two next best", [journey(0, 0, 0)] + crowd() + pair, [200_001, 200_002])

  ties = List.filled_by(crowd_size, at => journey(at + 1, 25, 120))
  check_comeback("with ties", [journey(0, 10, 60)] + ties + [journey(200_001, 20, 100)], [200_001])
}

// What a merge should leave, in either direction.
data Merged { members: List<Int>, reserve_size: Int, withdrawn: List<Int> }

fn check_merge(job: Str, a: Planner, b: Planner, limit_ms: Int, expected: Merged) {
  for is_swapped in [false, true] {
    var set = copy a, other = copy b
    if is_swapped { swap(edit set, edit other) }
    in_time("{job}{if is_swapped { ", swapped" } else { "" }}", limit_ms, () => set.merge(other))
    check(set.items.map(key_of) == expected.members, "the best that are left are the members")
    check(set.reserve_size() == expected.reserve_size, "the rest are in reserve")
    check(expected.withdrawn.all(key => set.status(key) == :withdrawn), "withdrawals are passed on")
  }
}

fn check_merges() {
  led = [journey(0, 1, 1)] + crowd()
  best = journey(200_001, 0, 0)

  var cleared = reserve_set_of([best])
  _ = cleared.clear_below(1)
  check_merge(
    "merging a cut-off and a better item",
    reserve_set_of(led),
    cleared,
    crowd_limit_ms,
    Merged { members: [200_001], reserve_size: crowd_size, withdrawn: [0] },
  )

  var without_best = reserve_set_of(List<Numbered>())
  _ = without_best.withdraw([200_001])
  check_merge(
    "merging a withdrawn member",
    without_best,
    reserve_set_of(led + [best]),
    crowd_limit_ms,
    Merged { members: [0], reserve_size: crowd_size, withdrawn: [200_001] },
  )

  var without_any = reserve_set_of(List<Numbered>())
  _ = without_any.withdraw(crowd().map(key_of))
  _ = without_any.clear_below(1)
  check_merge(
    "merging what leaves nothing",
    reserve_set_of(led),
    without_any,
    crowd_limit_ms,
    Merged { members: [], reserve_size: 0, withdrawn: led.map(key_of) },
  )
}

// Returns a journey for each key. None of them beats another.
fn trade_offs<K: Copy + Owned>(keys: [K]) -> List<Journey<K>> {
  List.filled_by(keys.size, at => Journey { key: keys[at], fare: 2 * at, minutes: -at })
}

fn name_for(number: Int) -> Text { "journey {100_000_000 + number}" }

// Merging small searches takes at most three times as long as inserting their items.
fn check_small_merges<K: Key + Ordered + Owned + Copy>(
  job: Str,
  journeys: [Journey<K>],
  batch_size: Int,
) {
  var inserted = plain_set_of(journeys[..0]), merged = plain_set_of(journeys[..0])
  filling = ms_spent(() => inserted = plain_set_of(journeys))
  in_time("merging {job}, {batch_size} at a time", 3 * filling, () => {
    for batch in journeys.chunks(batch_size) { merged.merge(plain_set_of(batch)) }
  })

  check(merged == inserted, "merging gives what inserting does")
  check(merged.items == journeys.sorted_by(key_of), "all are members, in order of key")
}

// Emptying a set with nothing in reserve takes at most three times as long as filling it.
fn check_small_withdrawals<K: Key + Ordered + Owned + Copy>(
  job: Str,
  journeys: [Journey<K>],
  batch_size: Int,
) {
  var set = reserve_set_of(journeys[..0])
  filling = ms_spent(() => set = reserve_set_of(journeys))
  in_time("withdrawing {job}, {batch_size} at a time", 3 * filling, () => {
    for batch in journeys.chunks(batch_size) {
      keys = batch.map(key_of)
      report = set.withdraw(keys)
      check(report.left == keys.sorted() and report.came_back.is_empty(), "just those leave")
    }
  })

  check(set.items.is_empty() and set.reserve_size() == 0, "the set ends empty")
}

// So does clearing out its members one by one.
fn check_small_clearings(job: Str, journeys: [Journey<Text>]) {
  var set = reserve_set_of(journeys[..0])
  filling = ms_spent(() => set = reserve_set_of(journeys))
  keys = set.items.map(key_of)
  in_time("clearing {job}, 1 at a time", 3 * filling, () => {
    for at in 1..keys.size {
      check(set.clear_below(keys[at]).left == [keys[at - 1]], "just one leaves")
    }
  })
}

fn check_small_calls() {
  var rng = random.new(1), names = List.filled_by(20_000, name_for)
  rng.shuffle(edit names)
  check_small_merges("20,000 names", trade_offs(names), 1)
  check_small_withdrawals("20,000 names", trade_offs(names), 1)
  check_small_clearings("20,000 names", trade_offs(names))
}

// These cases are drawn. However the journeys lie, and whatever order they and their keys are in, a
// call is quick if there are few members before and after it. One that compared a fair share of the
// pairs would take seconds.

const draw_count = 100
const drawn_size = 50_000
const drawn_limit_ms = 400

type Shape = trade_offs | layers | tied | chain | scattered

fn Shape.scores(self, at: Int, edit rng: random.Rng) -> (Int, Int) {
  match self {
    :trade_offs => (at, drawn_size - at)
    :layers => (at, drawn_size - at + at % 2 * drawn_size)
    :tied => (0, 0)
    :chain => (at, at)
    :scattered => (rng.below(drawn_size), rng.below(drawn_size))
  }
}

fn reorder<T>(edit items: List<T>, edit rng: random.Rng) {
  match rng.below(3) {
    0 => rng.shuffle(edit items)
    1 => items.reverse()
    else => {}
  }
}

// The keys start at 1. Each of the journeys is one of the few leaders, or is beaten by one.
data Field { journeys: List<Numbered>, leaders: List<Numbered> }

fn Field.draw(edit rng: random.Rng) -> Field {
  shape = Shape.all[rng.below(Shape.all.size)]
  var scores = List.filled_by(drawn_size, at => shape.scores(at, edit rng))

  // A leader ties with the best of its share on one criterion, and is just better on the other.
  best = scores.chunks(drawn_size.ceil_div(1 + rng.below(4))).map(share => {
    (fare, minutes) = (share.map(s => s.0).min() else 0, share.map(s => s.1).min() else 0)
    if rng.below(2) == 0 { (fare - 1, minutes) } else { (fare, minutes - 1) }
  })

  reorder(edit scores, edit rng)
  for leader in best { scores.insert(rng.below(3) * scores.size / 2, leader) }

  var keys = List.filled_by(scores.size, at => at + 1)
  reorder(edit keys, edit rng)
  journeys = List.filled_by(scores.size, at => journey(keys[at], scores[at].0, scores[at].1))
  Field { journeys, leaders: journeys.filter(one => best.has((one.fare, one.minutes))) }
}

// This beats every journey that's drawn.
fn champion(key: Int) -> Numbered { journey(key, -2, -2) }

fn check_drawn_comeback(seed: Int) {
  var rng = random.new(seed)
  field = Field.draw(edit rng)
  var set = reserve_set_of([champion(0)] + field.journeys)
  in_time("drawn comeback {seed}", drawn_limit_ms, () => {
    report = if rng.below(2) == 0 { set.clear_below(1) } else { set.withdraw([0]) }
    check(report.left == [0] and report.came_back == set.items.map(key_of), "the report is true")
  })

  check(set.items == reserve_set_of(field.leaders).items, "the best leaders are the members")
  check(set.items.size + set.reserve_size() == field.journeys.size, "nothing else is lost")
}

// The journeys are dealt to two sets, which each take out the other's champion. Either the leaders
// then take over, or each set has withdrawn all the other's journeys too.
fn check_drawn_merge(seed: Int) {
  var rng = random.new(seed)
  field = Field.draw(edit rng)
  var ours: List<Numbered> = [champion(-1)], theirs: List<Numbered> = [champion(0)]
  our_halves = rng.below(3)
  for one in field.journeys {
    is_ours = rng.below(2) < if field.leaders.has(one) { 1 } else { our_halves }
    if is_ours { ours.push(one) } else { theirs.push(one) }
  }

  var a = reserve_set_of(ours), b = reserve_set_of(theirs)
  _ = a.withdraw([0])
  _ = if rng.below(2) == 0 { b.clear_below(0) } else { b.withdraw([-1]) }

  expected = if rng.below(4) == 0 {
    _ = a.withdraw(theirs.map(key_of))
    _ = b.withdraw(ours.map(key_of))
    Merged { members: [], reserve_size: 0, withdrawn: (ours + theirs).map(key_of) }
  } else {
    members = reserve_set_of(field.leaders).items.map(key_of)
    Merged { members, reserve_size: field.journeys.size - members.size, withdrawn: [-1, 0] }
  }

  check_merge("drawn merge {seed}", a, b, drawn_limit_ms, expected)
}

// On a set with many members, a small call costs about what inserting its items does, whatever the
// type and order of the keys.
fn check_drawn_small_calls<K: Key + Ordered + Owned + Copy>(
  job: Str,
  edit rng: random.Rng,
  key_for: fn(Int) -> K,
) {
  for batch_size in [1, 1, 2 + rng.below(3), 5 + rng.below(200)] {
    var keys = List.filled_by(10_000, key_for)
    reorder(edit keys, edit rng)
    journeys = trade_offs(keys)
    check_small_merges(job, journeys, batch_size)
    check_small_withdrawals(job, journeys, batch_size)
    check_small_comebacks(job, journeys, batch_size)
  }
}

// Each journey of the second half is changed to wait behind one of the first half. Bringing those
// back takes at most three times as long as inserting as many new members.
fn check_small_comebacks<K: Key + Ordered + Owned + Copy>(
  job: Str,
  journeys: [Journey<K>],
  batch_size: Int,
) {
  half = journeys.size / 2
  spares = List.filled_by(half, at => Journey {
    ..journeys[at],
    key: journeys[half + at].key,
    fare: journeys[at].fare + 1,
  })

  var set = reserve_set_of(journeys[..half] + spares), grown = reserve_set_of(journeys[..half])
  inserting = ms_spent(() => {
    for one in journeys[half..] { _ = grown.insert(one) }
  })

  check(grown.items.size == journeys.size, "every trade-off is kept")
  in_time("replacing {job}, {batch_size} at a time", 3 * inserting, () => {
    for at in 0..half by batch_size {
      end = min(at + batch_size, half)
      report = set.withdraw(journeys[at..end].map(key_of))
      check(report.came_back == spares[at..end].map(key_of).sorted(), "just their spares come back")
    }
  })
}

fn main() {
  for seed in 0..draw_count {
    check_drawn_comeback(seed)
    check_drawn_merge(seed)
  }

  var rng = random.new(1)
  check_drawn_small_calls("drawn numbers", edit rng, number => number)
  check_drawn_small_calls("drawn names", edit rng, name_for)
  check_drawn_small_calls("drawn pairs", edit rng, number => (number / 10, name_for(number)))

  check_comebacks()
  check_merges()
  check_small_calls()
}
