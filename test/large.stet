// Checks and times a set whose criteria conflict completely, so that every item is kept and every
// insertion scans the whole set. An argument sets the number of items in each of two searches.
import pareto { Comparison, ParetoSet, prefer_lower }
import random

data Circuit { id: Int, area: Int, power: Int }

fn id_of(circuit: Circuit) -> Int { circuit.id }
fn by_area(a: Circuit, b: Circuit) -> Comparison { prefer_lower(a.area, b.area) }
fn by_power(a: Circuit, b: Circuit) -> Comparison { prefer_lower(a.power, b.power) }

data CheckFailed { rule: Text }
data NotASize {}

fn check(holds: Bool, rule: Str) {
  if not holds { fail CheckFailed { rule } }
}

fn best_of(circuits: [Circuit]) -> ParetoSet<Circuit, Int> {
  var best = ParetoSet.new(id_of, [by_area, by_power])
  for circuit in circuits { _ = best.insert(circuit) }
  best
}

fn timed<E>(job: Str, work: fn() fails E) fails E {
  start = Clock.monotonic()
  work()
  Console.print("{job}: {(Clock.monotonic() - start).ms()} ms")
}

fn main() {
  size = match Env.args() {
    [] => 5000
    [arg] if arg.to_int() is some(n) and n >= 0 => n
    else => fail NotASize {}
  }

  // The ids are shuffled, so that key order has nothing to do with the scores.
  var rng = random.new(1), ids = List.filled_by(2 * size, id => id)
  rng.shuffle(edit ids)
  circuits = List.filled_by(2 * size, at => Circuit { id: ids[at], area: at, power: 2 * size - at })
  all = circuits.sorted_by(id_of)

  var best = best_of([])
  timed("insert {size} items", () => best = best_of(circuits[..size]))
  other = best_of(circuits[size..])
  timed("merge two such sets", () => best.merge(other))
  check(best.items == all, "every trade-off is kept")

  twin = copy best
  timed("merge the result with itself", () => best.merge(twin))
  check(best.items == all, "a repeated merge changes nothing")

  ideal = Circuit { id: -1, area: 0, power: 0 }
  timed("displace them all", () => check(best.insert(ideal) == :added(all), "all are handed back"))
  check(best.items == [ideal], "only the ideal circuit is left")
}
