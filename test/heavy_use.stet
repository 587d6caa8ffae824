// Checks and times a set with a reserve in heavy use: 500,000 items on two criteria, with keys in
// no order, of which 2,000 are members. The times are printed, and only the answers are checked.
import pareto { Comparison, ParetoSet, ReserveSet, prefer_lower }
import random

const item_count = 500_000
const member_count = 2000

data Circuit { id: Int, area: Int, power: Int }

type Circuits = ReserveSet<Circuit, Int>

fn id_of(circuit: Circuit) -> Int { circuit.id }
fn by_area(a: Circuit, b: Circuit) -> Comparison { prefer_lower(a.area, b.area) }
fn by_power(a: Circuit, b: Circuit) -> Comparison { prefer_lower(a.power, b.power) }

data CheckFailed { rule: Text }

fn check(holds: Bool, rule: Str) {
  if not holds { fail CheckFailed { rule } }
}

// The members lie 100 apart on a line, and each other item is up to `depth` behind one of them on
// each criterion. The deeper it is, the more members beat it, and the sooner a scan finds one.
fn circuits_within(depth: Int) -> List<Circuit> {
  var rng = random.new(1), ids = List.filled_by(item_count, id => id)
  rng.shuffle(edit ids)
  var circuits = List.filled_by(item_count, at => {
    along = at % member_count * 100
    (x, y) = if at < member_count { (0, 0) } else { (1 + rng.below(depth), 1 + rng.below(depth)) }
    Circuit { id: ids[at], area: along + x, power: y - along }
  })

  rng.shuffle(edit circuits)
  circuits
}

fn plain_set_of(circuits: [Circuit]) -> ParetoSet<Circuit, Int> {
  var set = ParetoSet.new(id_of, [by_area, by_power])
  for circuit in circuits { _ = set.insert(circuit) }
  set
}

fn reserve_set_of(circuits: [Circuit]) -> Circuits {
  var set = ReserveSet.new(id_of, [by_area, by_power])
  for circuit in circuits { _ = set.insert(circuit) }
  set
}

fn timed<T, E>(job: Str, work: fn() -> T fails E) -> T fails E {
  start = Clock.monotonic()
  done = work()
  Console.print("  {job}: {(Clock.monotonic() - start).ms()} ms")
  done
}

fn withdraw_each(edit set: Circuits, ids: [Int]) {
  var times = List<Int>()
  for id in ids {
    start = Clock.monotonic()
    report = set.withdraw([id])
    times.push((Clock.monotonic() - start).micros())
    check(report.left == [id], "just that member leaves")
  }

  (mean, worst) = (times.sum() / times.size, times.max() else 0)
  Console.print("  withdraw one of {ids.size} members: {mean} us on average, {worst} us at worst")
}

fn run(circuits: [Circuit]) {
  plain = timed("fill a plain set", () => plain_set_of(circuits))
  var set = timed("fill one with a reserve", () => reserve_set_of(circuits))
  check(set.items == plain.items and set.items.size == member_count, "the members are the same")
  check(set.reserve_size() == item_count - member_count, "the rest are in reserve")

  // The members with the lowest keys are the dearest to withdraw, since a scan finds them first.
  ids = set.items[..200].map(id_of)
  var other = copy set
  withdraw_each(edit set, ids)
  gone = Set.of(ids)
  rest = plain_set_of(circuits.filter(circuit => not gone.has(circuit.id)))
  check(set.items == rest.items, "withdrawing gives what searching again would")
  check(set.items.size + set.reserve_size() == item_count - ids.size, "nothing else is lost")

  timed("merge two such sets", () => other.merge(set))
  check(other.items == rest.items, "a merge passes the withdrawals on")
}

fn main() {
  for depth in [1000, 100_000, 10_000_000] {
    Console.print("Items up to {depth} behind the members")
    run(circuits_within(depth))
  }
}
