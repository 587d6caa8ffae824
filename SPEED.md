# Speed and memory

## What each call costs
A *scan* compares an item with up to all n members. Adding or removing a member also moves the later
ones along, which usually costs less than a scan.

| Call | What it costs |
|-|-|
| `get` | A binary search. |
| `insert` | A scan. |
| `status` | A binary search, and a scan if the item is in reserve. |
| `items`, `reserve_size` | Constant time. |
| `merge` of plain sets | A scan for each of the other set's members, which is about what inserting them costs. To check the functions, it also sorts those members once for each criterion, or both sets' members if the criterion stores a NaN. |
| `withdraw` | A lookup for each key, and a binary search for each member that leaves. Each item in reserve is listed behind one member that beats it, and only those behind the members that leave are placed again. That takes at most one sort of them, and a scan for each. |
| `clear_below` | One pass over everything in the set, and what withdrawing the cleared keys costs. It takes constant time if the cut-off is no higher than an earlier one. |
| `merge` of sets with reserves | The same check of the functions, one pass over this set if the other's cut-off is higher, and a lookup for each key that the other stores. The new items, and those behind the members that leave, are then placed as in a withdrawal. |

Items are placed best first, so those scans only cover items that are members before the call or
after it. **If those are few, a withdrawal, clearing or merge that involves k items and keys takes
O(k log k) time, whatever order they came in.**

## Measured times
timing/no_stalls.stet measures these:

| Job | Time |
|-|-:|
| Withdraw or clear the only member, with 200,000 items behind it, of which one comes back | 20 ms |
| Merge such a set with one that has withdrawn or cleared that member | 25 ms |
| Insert 20,000 items with Text keys, all of which are kept | 500 ms |
| Merge them into a plain set instead, each from a set of its own | 550 ms |
| Withdraw them one by one | 100 ms |

The first two take several times as long if the items came shuffled, since there's more to sort.

Many calls can still add up to quadratic time. That's so if you withdraw a chain one key at a time,
where each member alone beats all the rest, or fill a set that has many members along the way, as it
may if the worst items come first. Where two criteria conflict so that every item is kept, inserting
20,000 items took 1 s, and merging two such plain sets under 2 s. With 100,000 items, those took 24
s and 48 s. test/large.stet measures this.

test/heavy_use.stet measures 500,000 items on two criteria, shuffled and with Int keys in no order,
of which 2,000 are members:

| Members that beat each other item | Fill a plain set | Fill one with a reserve | Withdraw a member, on average |
|-|-:|-:|-:|
| About 10 | 720 ms | 780 ms | 1.4 ms |
| About 800 | 31 ms | 60 ms | 0.09 ms |
| Nearly all | 24 ms | 49 ms | 0.02 ms |

With Text keys, filling took up to three times as long as for a plain set.

## Memory
**A `ReserveSet`'s memory grows with every item and every withdrawn key, until they're cleared.**
500,000 items of three Ints took about 26 MB. After a clearing, the set keeps room to use again.

test/long_run.stet measures a planner that's given 10,000,000 journeys in order of key. After each
1,000 it withdraws 100 of those, and clears all but the latest 10,000 keys. The memory is the whole
program's peak:

| Journeys | Memory after 100,000 | After 10,000,000 | Clear, on average |
|-|-:|-:|-:|
| Drawn fares and minutes | 1.4 MB | 1.4 MB | 0.11 ms |
| One member that never leaves beats them all | 1.4 MB | 1.4 MB | 0.04 ms |
| 200 such members take turns to beat them | 1.4 MB | 1.4 MB | 0.05 ms |
