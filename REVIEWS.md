# Reviews

## 2027-01-06, at a3d1ccd
I found no wrong answer, and one bug, which is about time.

### What I tried
I called the package from a new project, in built programs.
- 660,000 random insertions, withdrawals, clearings and merges among three sets of each kind,
  against my own comparison of every pair. Members, reports, `get`, `status` and `reserve_size` all
  agreed. Scores had many ties, NaN, -0.0 and infinity. There were 11 types of key, among them the
  extreme Ints, u64, i128, odd Text, lists, tuples, records and Decimals.
- Clearing and merging items that can't be copied, with Text keys.
- Five planners of 10,000,000 journeys: drawn, often tied, ever better, ever worse, and fed only by
  merges. Each also withdrew keys that were cleared or not yet seen. None went above 1.5 MB.
- Small clearings after a burst of 2,000,000 items. They're no slower than without the burst.
- The same calls in other orders, comparing times, and each gap that README.md or NOTES.md names.

### Bug: one withdrawal, clearing or merge takes two minutes to bring back one item
Keys are Ints, and the criteria are lower fare and fewer minutes. Give a `ReserveSet`, in this order:
1. key 0, with (0, 0)
2. each key i from 1 to 200,000, with (1 + i, 200,002 - i)
3. key 200,001, with (1, 1)

That takes 28 ms. Then call `withdraw([0])`.

**The right answer** is that 0 left and 200,001 came back, in some tens of milliseconds. The set has
one member before the call and one after it, and README.md says that such a withdrawal "can take as
long as filling the set". If 200,001 is inserted second, `clear_below(1)` gives that answer in 29 ms.

**The program** gave the right answer after **122 s**, some 4,000 times as long as filling the set.
The other two calls do the same:
- `clear_below(1)` on such a set took 1.1 s with 20,000 items, and 7.4 s with 50,000. Ties are
  enough: given 0 (10, 60), then 200,000 journeys of (25, 120), then one of (20, 100), it took
  **115 s**.
- Set A is given key 0 with (1, 1), and then the items of step 2. Set B is given only 200,001 with
  (0, 0), and is cleared below 1. `A.merge(B)` took **123 s**. README.md says that a merge takes
  "about as long as making the other set's calls again". Making B's two calls on A took 3 ms, and
  `B.merge(A)` took 46 ms.

### For the owner to decide
Each of these is as README.md or NOTES.md says, but could hurt a user. I saw each happen.
- **Two journeys that leave at the same time.** The ticket and the README's example key journeys by
  departure time alone. After 600 at a fare of 50, another 600 at a fare of 10 is `:repeated` and
  dropped. If they're in two sets, a merge drops the other set's without a word, so its direction
  decides the answer. Should the example use a key such as (time, name)?
- **A cut-off that's too high spreads, and is for good.** Merging in an empty set that was cleared
  below 700,000 emptied a set that held 800, with no report, and 900 was then turned away. A late
  item below a cut-off is `:withdrawn` though the set never saw it. That's the question in NOTES.md.
- **Withdrawing a chain one key at a time is quadratic.** With one fare, and each journey a minute
  longer than the last, 20,000 took 3 ms to insert and 7.4 s to withdraw in order. 10,000 took 1.8 s.
- **A score with several parts is worst if any part is a NaN.** `prefer_lower` says that (1.0, NaN)
  is worse than (9.0, 9.0), so an unknown tie-breaker can cost the cheapest item its place.
- **A merge can miss that two criteria differ, or panic in one.** With tables of costs [2, 1, NaN]
  and [1, 2, NaN], merging a set of the second kind, given items 0 and 1, into an empty one of the
  first succeeded. It left 0, where 1 is best. If the other table is longer, and a member needs that,
  the merge panics in the user's criterion and isn't refused. The ticket on withdrawing said that a
  merge needs no further checking of functions, so this may be settled.
