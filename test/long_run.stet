// Runs a live planner for 10,000,000 journeys, with the latest 10,000 in play, and checks that its
// memory doesn't grow. Peak memory is the whole program's, so to measure one timetable by itself,
// give its name as an argument.
import random
import unix { Process }
import ./support/checks { CheckFailed, check }
import ./support/journeys { Journey, journey, reserve_set_of }

const journey_count = 10_000_000
const settled_after = 100_000
const batch_size = 1000
const window = 10_000

// This is about a tenth of a byte for each key that's cleared.
const allowed_growth = 1 << 20

data NotATimetable {}

// The journeys that never leave have keys above every cut-off.
table Timetable | never_leaving: Int {
  drawn         | 0    // Fares and minutes are drawn at random.
  one_beats_all | 1    // So are these, but one member beats them all.
  taking_turns  | 200  // Each of these members alone beats the journeys of one period.
}

// These lie on a line, two apart, so that a journey can be beaten by just one of them.
fn lasting_member(timetable: Timetable, at: Int) -> Journey<Int> {
  minutes = 2 * (timetable.never_leaving - 1 - at)
  journey(journey_count + at, 2 * at, minutes)
}

fn next_journey(timetable: Timetable, departs: Int, edit rng: random.Rng) -> Journey<Int> {
  if timetable == :taking_turns {
    beater = lasting_member(timetable, departs * timetable.never_leaving / journey_count)
    return Journey { ..beater, key: departs, fare: beater.fare + 1 }
  }

  journey(departs, 1 + rng.below(100_000), 1 + rng.below(100_000))
}

fn peak_memory() -> Int {
  :ok(_, _, bytes) = Process.resource_usage() else fail CheckFailed { rule: "memory is measured" }
  bytes
}

fn megabytes(bytes: Int) -> Text { "{(F64(bytes) / 1e6).to_fixed(1)} MB" }

fn run(timetable: Timetable) {
  lasting = List.filled_by(timetable.never_leaving, at => lasting_member(timetable, at))
  var planner = reserve_set_of(lasting), rng = random.new(1)

  var settled = 0, clearing = 0ms
  for end in batch_size..=journey_count by batch_size {
    first = end - batch_size
    for departs in first..end {
      _ = planner.insert(next_journey(timetable, departs, edit rng))
    }

    // One journey in each ten is canceled.
    _ = planner.withdraw(List.filled_by(batch_size / 10, at => first + 10 * at + rng.below(10)))

    start = Clock.monotonic()
    _ = planner.clear_below(end - window)
    clearing += Clock.monotonic() - start

    in_play = planner.items.size + planner.reserve_size() - timetable.never_leaving
    check(in_play == min(end, window) / 10 * 9, "just the latest journeys are in play")
    if end == settled_after { settled = peak_memory() }
  }

  peak = peak_memory()
  mean = clearing.micros() / (journey_count / batch_size)
  Console.print("{timetable.name}: {megabytes(settled)} at first, {megabytes(peak)} at the end")
  Console.print("  clear: {mean} us on average")
  check(peak - settled <= allowed_growth, "memory doesn't grow")
}

fn main() {
  match Env.args() {
    [] => for timetable in Timetable.all { run(timetable) }
    [arg] if Timetable.from_name(arg) is some(timetable) => run(timetable)
    else => fail NotATimetable {}
  }
}
