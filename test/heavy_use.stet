// Checks and times a set with a reserve in heavy use: 500,000 items on two criteria, with keys in
// no order, of which 2,000 are members. The times are printed, and only the answers are checked.
import pareto { ReserveSet }
import random
import ./support/checks { check, timed }
import ./support/journeys { Journey, journey, key_of, plain_set_of, reserve_set_of }

const item_count = 500_000
const member_count = 2000

// The members lie 100 apart on a line, and each other item is up to `depth` behind one of them on
// each criterion. The deeper it is, the more members beat it, and the sooner a scan finds one.
fn journeys_within(depth: Int) -> List<Journey<Int>> {
  var rng = random.new(1), keys = List.filled_by(item_count, key => key)
  rng.shuffle(edit keys)
  var journeys = List.filled_by(item_count, at => {
    along = at % member_count * 100
    (x, y) = if at < member_count { (0, 0) } else { (1 + rng.below(depth), 1 + rng.below(depth)) }
    journey(keys[at], along + x, y - along)
  })

  rng.shuffle(edit journeys)
  journeys
}

fn withdraw_each(edit set: ReserveSet<Journey<Int>, Int>, keys: [Int]) {
  var times = List<Int>()
  for key in keys {
    start = Clock.monotonic()
    report = set.withdraw([key])
    times.push((Clock.monotonic() - start).micros())
    check(report.left == [key], "just that member leaves")
  }

  (mean, worst) = (times.sum() / times.size, times.max() else 0)
  Console.print("  withdraw one of {keys.size} members: {mean} us on average, {worst} us at worst")
}

fn run(journeys: [Journey<Int>]) {
  plain = timed("fill a plain set", () => plain_set_of(journeys))
  var set = timed("fill one with a reserve", () => reserve_set_of(journeys))
  check(set.items == plain.items and set.items.size == member_count, "the members are the same")
  check(set.reserve_size() == item_count - member_count, "the rest are in reserve")

  // The members with the lowest keys are the dearest to withdraw, since a scan finds them first.
  keys = set.items[..200].map(key_of)
  var other = copy set
  withdraw_each(edit set, keys)
  gone = Set.of(keys)
  rest = plain_set_of(journeys.filter(one => not gone.has(one.key)))
  check(set.items == rest.items, "withdrawing gives what searching again would")
  check(set.items.size + set.reserve_size() == item_count - keys.size, "nothing else is lost")

  timed("merge two such sets", () => other.merge(set))
  check(other.items == rest.items, "a merge passes the withdrawals on")
}

fn main() {
  for depth in [1000, 100_000, 10_000_000] {
    Console.print("Items up to {depth} behind the members")
    run(journeys_within(depth))
  }
}
