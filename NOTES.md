# Notes

## Open questions about the spec
None.

## Rules that must always hold
A plain set judges every item that it was given. A set with a reserve judges those *in play*, which
an item is from its insertion until its key is withdrawn. Clearing withdraws every key below its
*cut-off*, whether or not the set has seen it.

1. The members are exactly what comparing every pair of those items would leave, whatever the order,
   grouping or repeats of the calls. So a merge gives what one set would, if given the calls of
   both. The other items in play are in reserve, and listing the members or looking one up never
   shows them.
2. Different items that tie on everything are all kept, and no item is there twice.
3. A call that's turned away or repeated changes nothing. In a plain set, that's inserting a beaten
   or repeated item. With a reserve, it's inserting an item whose key is in play or withdrawn,
   whatever its scores, withdrawing a key again, or clearing again with the same cut-off or a lower
   one. In both, it's a merge that's refused.
4. Every report tells the truth. It gives exactly who left and exactly who came back, each in order
   of key, or names a present member that really beats the item.
5. A withdrawn key never comes back, even if it was withdrawn before it was seen, or only in the
   other set of a merge. A set with a reserve loses no other item, so clearing keeps each one whose
   key is the cut-off or above.
6. A merge of sets whose functions differ is refused, or at worst goes by this set's functions. It
   never leaves a member that another beats.
7. No call panics or hangs, unless one of the user's functions does.
8. A plain set can't withdraw or clear, and can't be merged with one that has a reserve, in either
   direction.
9. The memory of a set that's cleared regularly doesn't grow with the number of keys that have been
   cleared, even if they're withdrawn again, or come again in an insertion or a merge.
10. If sets with reserves have only a few members before and after it, a withdrawal, clearing or
    merge takes time roughly in proportion to the items and keys involved, and never to their
    square, whatever order they came in.

## Other rules
- With no criteria, all items tie, so all are kept.
- A merge compares the two sets' functions one by one, so they must have equally many criteria. Each
  pair must be `==`, and give the same answers about the other set's members, since `==` ignores a
  stored Set's or Map's order and a zero's sign. It never tries them on a reserve.
- `==` can't compare two functions that both store a NaN. Those must instead have the same name, and
  give the same answers about the members of both sets.
- That check calls this set's functions on the other's members, even if it goes on to refuse. If two
  functions both store a NaN, it may also call the other set's on this set's members. So one that
  stores a shorter table may be asked about an item that it lacks, and panic.
- A merge that goes ahead keys and judges the other set's reserve by this set's functions.
- If two sets that are merged have different items under one key, the other set's is a repeat.
- If comparisons are inconsistent, an item may be in reserve though no member beats it. `status`
  mustn't panic (rule 7), so it then names the item itself.
