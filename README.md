# pareto
This Stet package keeps the best trade-offs among items that have several goals, such as a journey's
fare and duration. One item *beats* another if it's at least as good on every criterion and better
on one. You insert items in any order, and the set's *members* are those that nothing beats. Items
that tie on everything are all kept. Sets that were filled separately can be merged.

## Which set to choose
- Choose a **`ParetoSet`**, the *plain* set, if an item stays available once you've found it. It
  drops each item that's beaten, so it only spends memory on its members.
- Choose a **`ReserveSet`** if items can be cancelled or go out of date. It keeps the beaten items
  in reserve, so that they can come back when you [withdraw](#withdrawing-items) others or
  [clear them out](#clearing-out-old-keys). Its memory grows with every item and every withdrawn
  key, until they're cleared.

The two kinds can't be merged with each other.

## A first program
Make a project, and add the package to it:

```sh
stet new planner tool empty
cd planner
stet add PATH/TO/THIS/FOLDER local/pareto
```

Replace the project's src/main.stet with this:

```stet
import local/pareto { Comparison, ParetoSet, prefer_lower }

data Journey { name: Text, fare: Int, minutes: Int }

// The set needs a key that tells items apart, and a comparison for each criterion.
fn name_of(journey: Journey) -> Text { journey.name }
fn by_fare(a: Journey, b: Journey) -> Comparison { prefer_lower(a.fare, b.fare) }
fn by_duration(a: Journey, b: Journey) -> Comparison { prefer_lower(a.minutes, b.minutes) }

fn main() {
  coach = Journey { name: "coach", fare: 25, minutes: 240 }
  train = Journey { name: "train", fare: 25, minutes: 120 }
  plane = Journey { name: "plane", fare: 120, minutes: 60 }

  var best = ParetoSet.new(name_of, [by_fare, by_duration])
  for journey in [coach, train, coach, train] {
    Console.print(match best.insert(journey) {
      :added([]) => "{journey.name} is kept"
      :added(displaced) => "{journey.name} displaces {displaced.map(name_of).join(", ")}"
      :beaten_by(name) => "{journey.name} is beaten by {name}"
      :repeated => "{journey.name} is there already"
    })
  }

  var flights = ParetoSet.new(name_of, [by_fare, by_duration])
  _ = flights.insert(plane)
  best.merge(flights)
  Console.print("The best are: {best.items.map(name_of).join(", ")}")
}
```

Then run `stet run` in the project's folder. It prints:

```text
coach is kept
train displaces coach
coach is beaten by train
train is there already
The best are: plane, train
```

There's a longer program in demo/main.stet. Run it from this folder with `stet run demo/main.stet`.

## What you bring
- **Your items** can be of any type that owns its data. They needn't be comparable or copyable. But
  you only get back an item that can't be copied when it's displaced from a plain set. Members can
  only be read, an item that's turned away or withdrawn is dropped, and a merge uses up the other
  set even if it fails.
- **Each item needs a key of its own,** such as an Int, a Text or a tuple, across all the sets that
  you'll merge. An item whose key is taken is turned away as a repeat, whatever its scores. So a
  journey with a new fare needs a new key.
- **Each criterion needs a comparison,** which says whether its first item is `:better`, `:tied` or
  `:worse`. It has to be consistent: swapping the items swaps better and worse, and if a is no worse
  than b, and b no worse than c, then a is no worse than c. "Tied if within 5%" isn't consistent, so
  round the scores instead.

The functions are named ones, and may store arguments, as in `by_score(_, _, which)`. The set
doesn't check that keys are unique or that comparisons are consistent. If they aren't, what it holds
may depend on the order of the items.

**Make the sets that you'll merge in one place,** so that they have the same functions. A merge is
refused if it finds that they differ, but it can miss a difference, and may then lack an item that
the other set discarded. [NOTES.md](NOTES.md#other-rules) has the fine print.

## The calls of a plain set
| Call | What it does |
|-|-|
| `ParetoSet.new(key_of, criteria)` | Makes an empty set, which uses these functions in every later call. |
| `set.insert(item)` | Returns `:added(displaced)` with the members that it removed, `:beaten_by(key)` with the key of a member that beats it, or `:repeated` if its key is a member's. |
| `set.merge(other)` | Leaves the set as if it had been given the other's items too. It fails with `DifferentFunctions`, and leaves this set as it was, if it finds that the key functions or the lists of criteria differ. |
| `set.items` | Lists the members, in order of key. It's read-only. |
| `set.get(key)` | Returns the member with that key, or none. |
| `prefer_lower(a, b)`, `prefer_higher(a, b)` | Compare two scores of any ordered type, for use in a criterion. A NaN is the worst score in both. So is a tuple or list that holds one anywhere, and all such scores tie. |

## Withdrawing items
In a `ReserveSet`, an item is *in play* from its insertion until its key is withdrawn. The members
are the items in play that nothing in play beats, and the rest wait in reserve.

To try this example and the next, add them to the first program, with the import at the top of the
file, and run `stet test`.

```stet
import local/pareto { ReserveSet, Withdrawal }

test "the coach comes back when the train is cancelled" {
  coach = Journey { name: "coach", fare: 25, minutes: 240 }
  train = Journey { name: "train", fare: 25, minutes: 120 }

  var best = ReserveSet.new(name_of, [by_fare, by_duration])
  expect best.insert(coach) == :added([])
  expect best.insert(train) == :added(["coach"])
  expect best.status("coach") == :in_reserve("train")

  expect best.withdraw(["train"]) == Withdrawal { left: ["train"], came_back: ["coach"] }
  expect best.items == [coach]
  expect best.insert(train) == :withdrawn
}
```

| Call | What it does |
|-|-|
| `ReserveSet.new(key_of, criteria)` | Makes an empty set with a reserve. |
| `set.insert(item)` | Returns `:added(keys)` with the keys of the members that it sent to the reserve, or `:beaten_by(key)` if the item went there itself. It changes nothing, and returns `:repeated`, if the item's key is in play, or `:withdrawn` if it has been withdrawn. |
| `set.withdraw(keys)` | Withdraws the keys **for good,** even those that the set has never seen. Returns the keys of the members that `left`, and of the items that `came_back`, each in order. |
| `set.clear_below(cut_off)` | Withdraws every key below the cut-off, and stops spending memory on them. It reports as `withdraw` does. |
| `set.status(key)` | Returns `:member`, `:in_reserve(key)` with the key of a member that beats it, `:withdrawn` or `:unknown`. |
| `set.reserve_size()` | Counts the items in reserve. |
| `set.merge(other)` | Leaves the set as if it had been given the other's insertions, withdrawals and clearings too, so either side's withdrawal wins, and so does the higher cut-off. It fails as a plain merge does. |
| `set.items`, `set.get(key)` | Work as a plain set's do. They never show the reserve. |

## Clearing out old keys
If a set runs for a long time, key its items so that the old ones come first, and call `clear_below`
regularly. This planner clears out the journeys that have left, so each key starts with the time of
departure. It has the name too, or the second of two journeys that leave together would be turned
away as a repeat:

```stet
data Departure { time: Int, journey: Journey }

fn time_and_name(departure: Departure) -> (Int, Text) { (departure.time, departure.journey.name) }
fn by_its_fare(a: Departure, b: Departure) -> Comparison { by_fare(a.journey, b.journey) }
fn by_its_duration(a: Departure, b: Departure) -> Comparison { by_duration(a.journey, b.journey) }

test "the coach comes back when the bus has left" {
  train = Departure { time: 600, journey: Journey { name: "train", fare: 50, minutes: 120 } }
  bus = Departure { time: 600, journey: Journey { name: "bus", fare: 10, minutes: 120 } }
  coach = Departure { time: 700, journey: Journey { name: "coach", fare: 25, minutes: 240 } }

  var best = ReserveSet.new(time_and_name, [by_its_fare, by_its_duration])
  _ = best.insert(train)
  expect best.insert(bus) == :added([(600, "train")])
  expect best.insert(coach) == :beaten_by((600, "bus"))

  // No name comes before "", so this clears just the journeys that leave before 700.
  report = best.clear_below((700, ""))
  expect report.left == [(600, "bus")] and report.came_back == [(700, "coach")]
  expect best.items == [coach] and best.reserve_size() == 0
  expect best.insert(train) == :withdrawn
}
```

"Below" is by the keys' own order. The cut-off itself isn't cleared, and needn't be a key that the
set has seen. Clearing again with the same cut-off, or a lower one, changes nothing.

**A cut-off can't be taken back.** Every key below it is withdrawn for good, even one that the set
has never seen. So `insert` turns away an item that arrives late with such a key, and both it and
`status` say `:withdrawn`. A merge passes the cut-off on.

## Speed
An insertion may compare its item with every member, so filling a set that keeps most of its items
takes quadratic time. So can withdrawing keys one at a time, if each member alone beats all the
rest. [SPEED.md](SPEED.md) gives each call's cost, and measured times and memory.

## What's proved
The proofs hold for any key function and any number of criteria, with Ints standing for the items
and keys. These rules assume unique keys and consistent comparisons. All but the last also assume
that sets which are merged have the same functions.
- **The members are right.** After any calls, they're exactly what comparing every pair would leave,
  each once and in order of key. That's of all the items given to a plain set, or of those in play
  in a set with a reserve. `get` finds a member, and nothing else.
- **Order makes no difference.** A merge always succeeds, and the result holds what one set would if
  it had been given the calls of both. So the order, grouping and repeats of calls change neither
  the members nor what's in reserve.
- **Reports are true.** An insertion, a withdrawal or a clearing lists exactly who left and who came
  back, or names a member that beats the newcomer. `status` gives the right answer.
- **What's turned away changes nothing.** An insertion is turned away exactly when the tables above
  say so. That changes nothing, and nor does a merge that's refused, or clearing again with the same
  cut-off or a lower one.
- **A withdrawal is for good, and loses nothing else.** An item leaves play exactly when its key is
  withdrawn or below a cut-off, and never returns. The set stores no key or item below its cut-off.
- **A merge checks the functions.** It's refused exactly when they fail the check that NOTES.md
  describes. If it goes ahead though they differ, no member is left beaten by this set's criteria,
  and a plain set keeps exactly the members of either set that no member of either beats.

These assume nothing:
- **No call panics,** and `insert`, `withdraw`, `clear_below`, `merge`, `get` and `status` always
  end, unless one of your own functions panics or hangs, or memory runs out.
- **`prefer_lower` and `prefer_higher` go the right way** and are consistent, for Int, F64, F32 and
  Text. A NaN is worse than any number, and ties with another NaN.
- **No customer misses a better offer.** In a set that uses those two to judge price and rating,
  which may be any F64s, no offer beats a member, and each other offer is beaten by a member. After
  a withdrawal, the same holds of the offers that are left, and no withdrawn offer is a member.

Each call's claims are at the top of its code, and those that span several calls are in proved.stet.

## What's only tested
- `reserve_size` is only tested, as are other types of item, key and score, such as tuples.
- No cost is proved. Tests fail if the memory of a set that's cleared regularly grows, or if a
  withdrawal, a clearing or a merge is slow. Otherwise speed and memory are only measured.

The tests also compare both kinds of set with slow versions that compare every pair, and run this
page's examples in a new project. [test/README.md](test/README.md) says where they all are.
