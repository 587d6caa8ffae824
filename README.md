# pareto
A Stet package that keeps the best trade-offs among items with several goals, such as a journey's
fare and duration. One item *beats* another if it's at least as good on every criterion and better
on one. A `ParetoSet` holds exactly the items that nothing it was given beats, whatever order they
came in. A `ReserveSet` also keeps the beaten items, so that they can come back when others are
[withdrawn](#withdrawing-items) or [cleared out](#clearing-out-old-keys).

Add it to your project with `stet add PATH/TO/THIS/FOLDER local/pareto`, and then:

```stet
import local/pareto { Comparison, ParetoSet, prefer_lower }

data Journey { name: Text, fare: Int, minutes: Int }

fn name_of(journey: Journey) -> Text { journey.name }
fn by_fare(a: Journey, b: Journey) -> Comparison { prefer_lower(a.fare, b.fare) }
fn by_duration(a: Journey, b: Journey) -> Comparison { prefer_lower(a.minutes, b.minutes) }

test "the best journeys are kept" {
  coach = Journey { name: "coach", fare: 25, minutes: 240 }
  train = Journey { name: "train", fare: 25, minutes: 120 }
  plane = Journey { name: "plane", fare: 120, minutes: 60 }

  var best = ParetoSet.new(name_of, [by_fare, by_duration])
  expect best.insert(coach) == :added([])
  expect best.insert(train) == :added([coach])  // The train displaces the coach.
  expect best.insert(coach) == :beaten_by("train")
  expect best.insert(train) == :repeated

  var flights = ParetoSet.new(name_of, [by_fare, by_duration])
  _ = flights.insert(plane)
  best.merge(flights)
  expect best.items == [plane, train]
}
```

demo/main.stet is a whole program to start from. Run it with `stet run demo/main.stet`.

## Calls
| Call | What it does |
|-|-|
| `ParetoSet.new(key_of, criteria)` | Makes an empty set, which uses these functions in every later call. |
| `set.insert(item)` | Returns `:added(displaced)` with the members that it removed, `:beaten_by(key)` with the key of a member that beats it, or `:repeated` if its key is a member's. |
| `set.merge(other)` | Leaves the set as if it had been given the other's items too. It fails with `DifferentFunctions`, and leaves this set as it was, if the key functions or the lists of criteria differ (see below). |
| `set.items` | The members, in order of key. It's read-only. |
| `set.get(key)` | Returns the member with that key, or none. |
| `prefer_lower(a, b)`, `prefer_higher(a, b)` | Compare two scores of any ordered type, for use in a criterion. A NaN is the worst score in both. So is a tuple or list that holds one anywhere, and all such scores tie. |

## What you bring
- **An item type** that owns its data. It needn't be comparable or copyable. But items that can't be
  copied only come back when an insertion displaces them. Members can only be read, a newcomer
  that's turned away is dropped, and a merge uses up the other set even if it fails.
- **A key** for each item, such as an Int, a Text or a tuple. Different items need different keys.
  Items that tie on every criterion are all kept, and only their keys tell them apart.
- **A comparison for each criterion,** which says whether its first item is `:better`, `:tied` or
  `:worse`. It has to be consistent: swapping the items swaps better and worse, and if a is no worse
  than b, and b no worse than c, then a is no worse than c. "Tied if within 5%" isn't consistent, so
  round the scores instead.

The functions are named ones, and may store arguments, as in `by_score(_, _, which)`. The set doesn't
check that keys are unique or that comparisons are consistent. If they aren't, what it holds may
depend on the order of the items.

A merge compares the two sets' functions one by one. Each pair must be `==`, and give the same
answers about the other set's members, since `==` ignores a stored Set's or Map's order and a zero's
sign. It can't compare two functions that both store a NaN, so those must have the same name, and
give the same answers about the members of both sets. Functions that pass these checks and differ
elsewhere aren't noticed, and the merge goes ahead by this set's. It may then lack an item that the
other set discarded, so make the sets that you'll merge in one place.

## Withdrawing items
To be able to withdraw items, make a `ReserveSet`. An item is *in play* from its insertion until its
key is withdrawn. The members are the items in play that nothing in play beats, and the rest wait in
reserve. With the journeys and functions above:

```stet
import local/pareto { ReserveSet, Withdrawal }

test "the coach comes back when the train is cancelled" {
  coach = Journey { name: "coach", fare: 25, minutes: 240 }
  train = Journey { name: "train", fare: 25, minutes: 120 }

  var best = ReserveSet.new(name_of, [by_fare, by_duration])
  expect best.insert(coach) == :added([])
  expect best.insert(train) == :added(["coach"])
  expect best.status("coach") == :in_reserve("train")

  expect best.withdraw(["train"]) == Withdrawal { left: ["train"], came_back: ["coach"] }
  expect best.items == [coach]
  expect best.insert(train) == :withdrawn
}
```

| Call | What it does |
|-|-|
| `ReserveSet.new(key_of, criteria)` | Makes an empty set with a reserve. |
| `set.insert(item)` | Returns `:added(keys)` with the keys of the members that it sent to the reserve, or `:beaten_by(key)` if the item went there itself. It changes nothing, and returns `:repeated`, if the item's key is in play, or `:withdrawn` if it has been withdrawn. |
| `set.withdraw(keys)` | Withdraws the keys for good, even those that the set has never seen. Returns the keys of the members that `left`, and of the items that `came_back`, each in order. |
| `set.clear_below(cut_off)` | Withdraws every key below the cut-off, and stops spending memory on them ([see below](#clearing-out-old-keys)). It reports as `withdraw` does. |
| `set.status(key)` | Returns `:member`, `:in_reserve(key)` with the key of a member that beats it, `:withdrawn` or `:unknown`. |
| `set.reserve_size()` | Counts the items in reserve. |
| `set.merge(other)` | Leaves the set as if it had been given the other's insertions, withdrawals and clearings too, so either side's withdrawal wins, and so does the higher cut-off. It fails as a plain merge does. |
| `set.items`, `set.get(key)` | The same as a plain set's. They never show the reserve. |

A journey with a new fare needs a new key. Reports only give keys, so items needn't be copyable, and
a withdrawn item is dropped. A program that merges a `ParetoSet` and a `ReserveSet`, in either
direction, doesn't compile.

## Clearing out old keys
If a set runs for a long time, key its items so that the old ones come first, and call `clear_below`
regularly. This planner clears out the journeys that have left, so each key starts with the time of
departure. It has the name too, or the second of two journeys that leave together would be turned
away as a repeat:

```stet
data Departure { time: Int, journey: Journey }

fn time_and_name(departure: Departure) -> (Int, Text) { (departure.time, departure.journey.name) }
fn by_its_fare(a: Departure, b: Departure) -> Comparison { by_fare(a.journey, b.journey) }
fn by_its_duration(a: Departure, b: Departure) -> Comparison { by_duration(a.journey, b.journey) }

test "the coach comes back when the bus has left" {
  train = Departure { time: 600, journey: Journey { name: "train", fare: 50, minutes: 120 } }
  bus = Departure { time: 600, journey: Journey { name: "bus", fare: 10, minutes: 120 } }
  coach = Departure { time: 700, journey: Journey { name: "coach", fare: 25, minutes: 240 } }

  var best = ReserveSet.new(time_and_name, [by_its_fare, by_its_duration])
  _ = best.insert(train)
  expect best.insert(bus) == :added([(600, "train")])
  expect best.insert(coach) == :beaten_by((600, "bus"))

  // No name comes before "", so this clears just the journeys that leave before 700.
  report = best.clear_below((700, ""))
  expect report.left == [(600, "bus")] and report.came_back == [(700, "coach")]
  expect best.items == [coach] and best.reserve_size() == 0
  expect best.insert(train) == :withdrawn
}
```

"Below" is by the keys' own order. The cut-off itself isn't cleared, and needn't be a key that the
set has seen. Clearing again with the same cut-off, or a lower one, changes nothing.

**A cut-off can't be taken back.** Every key below it is withdrawn for good, even one that the set
has never seen. So `insert` turns away an item that arrives late with such a key, and both it and
`status` say `:withdrawn`. A merge passes the cut-off on.

## Speed
A *scan* compares an item with up to all n members. Adding or removing a member also moves the later
ones along, which usually costs less than a scan.

| Call | What it costs |
|-|-|
| `get` | A binary search. |
| `insert` | A scan. |
| `status` | A binary search, and a scan if the item is in reserve. |
| `items`, `reserve_size` | Constant time. |
| `merge` of plain sets | A scan for each of the other set's members, which is about what inserting them costs. To check the functions, it also sorts those members once for each criterion, or both sets' members if the criterion stores a NaN. |
| `withdraw` | A lookup for each key, and a binary search for each member that leaves. Each item in reserve is listed behind one member that beats it, and only those behind the members that leave are placed again. That takes at most one sort of them, and a scan for each. |
| `clear_below` | One pass over everything in the set, and what withdrawing the cleared keys costs. It takes constant time if the cut-off is no higher than an earlier one. |
| `merge` of sets with reserves | The same check of the functions, one pass over this set if the other's cut-off is higher, and a lookup for each key that the other stores. The new items, and those behind the members that leave, are then placed as in a withdrawal. |

Items are placed best first, so those scans only cover items that are members before the call or
after it. **If those are few, a withdrawal, clearing or merge that involves k items and keys takes
O(k log k) time, whatever order they came in.** timing/no_stalls.stet measures these:

| Job | Time |
|-|-:|
| Withdraw or clear the only member, with 200,000 items behind it, of which one comes back | 20 ms |
| Merge such a set with one that has withdrawn or cleared that member | 25 ms |
| Insert 20,000 items with Text keys, all of which are kept | 500 ms |
| Merge them into a plain set instead, each from a set of its own | 550 ms |
| Withdraw them one by one | 100 ms |

The first two take several times as long if the items came shuffled, since there's more to sort.

Many calls can still add up to quadratic time. That's so if you withdraw a chain one key at a time,
where each member alone beats all the rest, or fill a set that has many members along the way, as it
may if the worst items come first. Where two criteria conflict so that every item is kept, inserting
20,000 items took 1 s, and merging two such plain sets under 2 s. With 100,000 items, those took 24 s
and 48 s. test/large.stet measures this.

**A `ReserveSet`'s memory grows with every item and every withdrawn key, until they're cleared.**
500,000 items of three Ints took about 26 MB. After a clearing, the set keeps room to use again.

test/long_run.stet measures a planner that's given 10,000,000 journeys in order of key. After each
1,000 it withdraws 100 of those, and clears all but the latest 10,000 keys. The memory is the whole
program's peak:

| Journeys | Memory after 100,000 | After 10,000,000 | Clear, on average |
|-|-:|-:|-:|
| Drawn fares and minutes | 1.4 MB | 1.4 MB | 0.11 ms |
| One member that never leaves beats them all | 1.4 MB | 1.4 MB | 0.04 ms |
| 200 such members take turns to beat them | 1.4 MB | 1.4 MB | 0.05 ms |

test/heavy_use.stet measures 500,000 items on two criteria, shuffled and with Int keys in no order,
of which 2,000 are members:

| Members that beat each other item | Fill a plain set | Fill one with a reserve | Withdraw a member, on average |
|-|-:|-:|-:|
| About 10 | 720 ms | 780 ms | 1.4 ms |
| About 800 | 31 ms | 60 ms | 0.09 ms |
| Nearly all | 24 ms | 49 ms | 0.02 ms |

With Text keys, filling took up to three times as long as for a plain set.

## What's proved
The proofs hold for any key function and any number of criteria, with Ints standing for the items
and keys. Where a rule needs unique keys, they must be unique across all the sets that you merge.

Of a plain set, given unique keys, consistent comparisons and the same functions for sets that are
merged:
- After any insertions, the set holds exactly the items that comparing every pair would leave, each
  once and in order of key. So ties are all kept, and the order and any repeats make no difference.
- A beaten or repeated item changes nothing.
- An insertion hands back exactly the members that the newcomer beats, or names a member that beats
  it, or says that it's repeated exactly when it's a member.
- Merging succeeds, and is associative, commutative and idempotent. Merging two sets leaves what one
  set would hold if it had been given all their items.
- `get` finds the member with a key, if there is one.

If two plain sets' functions may differ, given unique keys and consistent comparisons:
- A merge is refused, and leaves this set as it was, if the numbers of criteria differ, or if two
  functions disagree about the other set's members. It's also refused if two functions are unequal,
  unless both store a NaN, have the same name and agree about the members of both sets.
- A merge that goes ahead leaves exactly the members of either set that no member of either beats,
  by this set's criteria.

Of a set with a reserve, given consistent comparisons:
- The members are exactly what comparing every pair of the items in play would leave, each once and
  in order of key. `get` finds a member, and nothing else.
- An insertion is turned away, and changes nothing, exactly when its key is in play or withdrawn.
  Otherwise it puts the item in play, and takes none out. It lists exactly the members that it
  displaced, or names a member that beats it.
- A withdrawal takes just its keys out of play, and lists exactly who left and who came back, each
  in order of key. A withdrawn key is never in play again.
- A clearing withdraws every key below its cut-off, seen or not, and loses no item whose key is the
  cut-off or above. It lists exactly who left and who came back, each in order of key. Clearing
  again, with the same cut-off or a lower one, changes nothing.
- Whatever calls follow a clearing, the set stores no key below the cut-off, and no item with such a
  key. That its memory then stays level is only tested.
- `status` gives the right answer, and for an item in reserve names a present member that beats it.
- A merge is refused exactly when a merge of plain sets with the same members would be, and then
  changes nothing in this set.
- Given unique keys and the same functions too, a merge succeeds, and what's in play is what either
  set was given and neither withdrew or cleared. So the order, grouping and repeats of insertions,
  withdrawals, clearings and merges make no difference to the members, or to what's in reserve.

With nothing assumed:
- No call panics, and `insert`, `withdraw`, `clear_below`, `merge`, `get` and `status` always end,
  unless one of your own functions panics or hangs, or memory runs out. A merge may call either
  set's functions on the other's items, even before it finds that the functions differ.
- `prefer_lower` and `prefer_higher` go the right way and are consistent, for Int, F64, F32 and
  Text. A NaN is worse than any number, and ties with another NaN.
- In a set that uses those two to judge offers by price and rating, which may be any F64s, no offer
  beats a member, and every other offer is beaten by a member. With a reserve, the same holds after
  a withdrawal for the offers still in play, and no withdrawn offer is a member.

The laws that span several calls are in proved.stet.

Only tested: `reserve_size`, other types of score, such as tuples, and other types of item and key.
The tests also compare insertions, withdrawals, clearings and merges with plain versions that
compare every pair, and test/as_a_user.sh tries the package, and the examples above, from a new
project. No cost is proved. test/long_run.stet fails if a planner's memory grows, and
test/no_stalls.sh fails if a withdrawal, a clearing or a merge is slow, on fixed inputs and on drawn
ones. Otherwise speed and memory are only measured.
