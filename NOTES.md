# Notes

## Open questions about the spec
None.

## Rules that must always hold
For a plain set:
1. The set holds exactly the items that nothing it was given beats, whatever order they came in.
2. Different items that tie on everything are all kept, and no item is there twice.
3. A beaten or repeated item changes nothing.
4. An insertion tells the truth: it hands back exactly the members that it displaced, or names a
   member that really beats the newcomer.
5. Merging gives what one search of all the items would have, so the order, the grouping and any
   repeats of the merges make no difference.

For both kinds of set:

6. A merge of sets whose functions differ is refused, or at worst goes by this set's functions. It
   never leaves a member that another beats.
7. No call panics or hangs, unless one of the user's functions does.
8. A plain set can't withdraw or clear, and can't be merged with one that has a reserve, in either
   direction.

For a set with a reserve, where an item is *in play* from its insertion until its key is withdrawn,
and clearing withdraws every key below its *cut-off*, whether or not the set has seen it:

9. The members are exactly what comparing every pair of the items in play would leave, whatever the
   order, grouping or repeats of insertions, withdrawals, clearings and merges. The rest are in
   reserve, and listing the members or looking one up never shows them.
10. A withdrawn key never comes back, even if it was withdrawn before it was seen, or only in the
    other set of a merge. No other item that was inserted is ever lost.
11. An item whose key is in play or withdrawn changes nothing, whatever its scores. Nor does
    withdrawing a key again, clearing again with the same cut-off or a lower one, or a merge that's
    refused.
12. Every report tells the truth: exactly who left and exactly who came back, each in order of key,
    or a present member that really beats the item.
13. Clearing loses no item whose key is the cut-off or above.
14. The memory of a set that's cleared regularly doesn't grow with the number of keys that have been
    cleared, even if they're withdrawn again, or come again in an insertion or a merge.
15. If the sets have only a few members before and after it, a withdrawal, clearing or merge takes
    time roughly in proportion to the items and keys involved, and never to their square, whatever
    order they came in.

## Other rules
- With no criteria, all items tie, so all are kept.
- A merge calls this set's functions on the other's members. If two functions both store a NaN, it
  may also call the other set's on this set's members.
- Two functions that both store a NaN may pass a merge's checks though one has a shorter table. That
  one may then be asked about the other set's members, and panic.
- If two sets that are merged have different items under one key, the other set's is a repeat.
- A merge of sets with reserves tries the functions on the members alone. If it goes ahead, it keys
  and judges the other's reserve by this set's functions.
- If comparisons are inconsistent, an item may be in reserve though no member beats it. `status`
  mustn't panic (rule 7), so it then names the item itself.
