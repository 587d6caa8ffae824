// Checks and times a set whose criteria conflict completely, so that every item is kept and every
// insertion scans the whole set. An argument sets the number of items in each of two searches.
import random
import ./support/checks { check, timed }
import ./support/journeys { journey, key_of, plain_set_of }

data NotASize {}

fn main() {
  size = match Env.args() {
    [] => 5000
    [arg] if arg.to_int() is some(n) and n >= 0 => n
    else => fail NotASize {}
  }

  // The keys are shuffled, so that key order has nothing to do with the scores.
  var rng = random.new(1), keys = List.filled_by(2 * size, key => key)
  rng.shuffle(edit keys)
  journeys = List.filled_by(2 * size, at => journey(keys[at], at, 2 * size - at))
  all = journeys.sorted_by(key_of)

  Console.print("Every item is kept")
  var best = timed("insert {size} items", () => plain_set_of(journeys[..size]))
  other = plain_set_of(journeys[size..])
  timed("merge two such sets", () => best.merge(other))
  check(best.items == all, "every trade-off is kept")

  twin = copy best
  timed("merge the result with itself", () => best.merge(twin))
  check(best.items == all, "a repeated merge changes nothing")

  ideal = journey(-1, 0, 0)
  timed("displace them all", () => check(best.insert(ideal) == :added(all), "all are handed back"))
  check(best.items == [ideal], "only the ideal journey is left")
}
