# Reviews

## 2027-01-06, at a3d1ccd
I found no wrong answer, and one bug, which is about time.

### What I tried
I called the package from a new project, in built programs.
- 660,000 random insertions, withdrawals, clearings and merges among three sets of each kind,
  against my own comparison of every pair. Members, reports, `get`, `status` and `reserve_size` all
  agreed. Scores had many ties, NaN, -0.0 and infinity. There were 11 types of key, among them the
  extreme Ints, u64, i128, odd Text, lists, tuples, records and Decimals.
- Clearing and merging items that can't be copied, with Text keys.
- Five planners of 10,000,000 journeys: drawn, often tied, ever better, ever worse, and fed only by
  merges. Each also withdrew keys that were cleared or not yet seen. None went above 1.5 MB.
- Small clearings after a burst of 2,000,000 items. They're no slower than without the burst.
- The same calls in other orders, comparing times, and each gap that README.md or NOTES.md names.

### Bug: one withdrawal, clearing or merge takes two minutes to bring back one item
Keys are Ints, and the criteria are lower fare and fewer minutes. Give a `ReserveSet`, in this order:
1. key 0, with (0, 0)
2. each key i from 1 to 200,000, with (1 + i, 200,002 - i)
3. key 200,001, with (1, 1)

That takes 28 ms. Then call `withdraw([0])`.

**The right answer** is that 0 left and 200,001 came back, in some tens of milliseconds. The set has
one member before the call and one after it, and README.md says that such a withdrawal "can take as
long as filling the set". If 200,001 is inserted second, `clear_below(1)` gives that answer in 29 ms.

**The program** gave the right answer after **122 s**, some 4,000 times as long as filling the set.
The other two calls do the same:
- `clear_below(1)` on such a set took 1.1 s with 20,000 items, and 7.4 s with 50,000. Ties are
  enough: given 0 (10, 60), then 200,000 journeys of (25, 120), then one of (20, 100), it took
  **115 s**.
- Set A is given key 0 with (1, 1), and then the items of step 2. Set B is given only 200,001 with
  (0, 0), and is cleared below 1. `A.merge(B)` took **123 s**. README.md says that a merge takes
  "about as long as making the other set's calls again". Making B's two calls on A took 3 ms, and
  `B.merge(A)` took 46 ms.

### For the owner to decide
Each of these is as README.md or NOTES.md says, but could hurt a user. I saw each happen.
- **Two journeys that leave at the same time.** The ticket and the README's example key journeys by
  departure time alone. After 600 at a fare of 50, another 600 at a fare of 10 is `:repeated` and
  dropped. If they're in two sets, a merge drops the other set's without a word, so its direction
  decides the answer. Should the example use a key such as (time, name)?
- **A cut-off that's too high spreads, and is for good.** Merging in an empty set that was cleared
  below 700,000 emptied a set that held 800, with no report, and 900 was then turned away. A late
  item below a cut-off is `:withdrawn` though the set never saw it. That's the question in NOTES.md.
- **Withdrawing a chain one key at a time is quadratic.** With one fare, and each journey a minute
  longer than the last, 20,000 took 3 ms to insert and 7.4 s to withdraw in order. 10,000 took 1.8 s.
- **A score with several parts is worst if any part is a NaN.** `prefer_lower` says that (1.0, NaN)
  is worse than (9.0, 9.0), so an unknown tie-breaker can cost the cheapest item its place.
- **A merge can miss that two criteria differ, or panic in one.** With tables of costs [2, 1, NaN]
  and [1, 2, NaN], merging a set of the second kind, given items 0 and 1, into an empty one of the
  first succeeded. It left 0, where 1 is best. If the other table is longer, and a member needs that,
  the merge panics in the user's criterion and isn't refused. The ticket on withdrawing said that a
  merge needs no further checking of functions, so this may be settled.

## 2027-01-06, a second review, at 3f132ef
I found no wrong answer, and two bugs, both about the time that merges take. The code hasn't changed
since the review above.

### What I tried
I called the package from a new project, in built programs. All of this held:
- 4,500 rounds in which four tasks each built a set of each kind, and the sets were merged in a drawn
  order, with 0 to 8 criteria. The 900 rounds with consistent criteria agreed with my own comparison
  of every pair. The rest had inconsistent ones, such as a tolerance or a cycle. None of those
  panicked or hung, lost an item in play, or brought back a withdrawn one.
- A NaN inside scores that are lists, arrays, records, Boxes or Frozens. Merging sets whose functions
  are the same but written differently, or have the same name in different modules.
- Ten ways to change a set's members from outside, as through `get`. None compiles.
- Planners whose Text or (Int, Text) keys arrive out of order. With Text keys, one took 2.8 MB after
  100,000 journeys, and 3.1 MB after 100,000,000.
- The README's heavy use, in five orders and with three kinds of key. Filling a set with a reserve
  took at most about twice as long as a plain one, and a withdrawal under 5 ms on average.

In what follows, the criteria are lower fare and fewer minutes.

### Bug: a merge takes 100 s where the other set's calls take 20 ms
This resembles the bug above, but these inputs need checking too. In the first, no member of A
leaves. In the second, nothing comes back. Both use `ReserveSet`s with Int keys, and *the crowd* is
each key i from 1 to 200,000, with (1 + i, 200,002 - i).
1. A is empty, and withdraws 200,001. B is given key 0 with (1, 1), then the crowd, and then 200,001
   with (0, 0). Merging them should leave 0 as the only member, with the crowd in reserve.
2. A is given key 0 with (1, 1), and then the crowd. B is empty, withdraws the crowd's keys, and is
   then cleared below 1. Merging them should leave nothing in play.

**The right answer** comes in some tens of milliseconds, since README.md says that a merge takes
"about as long as making the other set's calls again". **The program** left the right members, but
its time grows with the square of the crowd. With 50,000, each slow merge took 6 s.

| Input | Making B's calls on A | `A.merge(B)` | `B.merge(A)` |
|-|-:|-:|-:|
| 1 | 16 ms | **99 s** | **103 s** |
| 2 | 22 ms | **105 s** | 14 ms |

### Lesser bug: merging small searches into a plain set takes two minutes, and inserting takes 6 s
Take 50,000 journeys, where journey i has (i, 50,000 - i), so that all are kept. Their keys are
Texts such as "journey 000012345", in no order. Put each in a `ParetoSet` of its own, and merge those
one by one into an empty set.

**The right answer** takes about as long as inserting them, which took 6 s. SPEC.md says that
searches "can combine their results freely", and the costs that README.md lists for a merge come to
one scan when the other set has one member. The same merges of `ReserveSet`s took 9 s.

**The program** left the right members after **107 s**, and took 116 s in another run. It's milder
with ten journeys in each search (16 s), or with Int keys (22 s).

### For the owner to decide
- **Withdrawing members one by one is slow even when the reserve is empty.** A `ReserveSet` of those
  50,000 journeys filled in 7 s. Withdrawing them all took 18 ms in one call, and 210 s with a call
  for each (73 s with Int keys). That's 4 ms a call, which meets the ticket on withdrawing. But
  README.md says that a withdrawal "only looks again at the items behind the members that leave",
  and here there are none. Should it be faster, or should README.md give this cost?
- **The README's times for filling depend on the order of the items.** Items like those of its first
  row took 1.2 s when shuffled, and 55 s with the worst first, by fare plus minutes, in either kind
  of set. An optimiser that keeps improving finds them in about that order. SPEC.md allows the scan,
  but the table only says that the keys are in no order.
