# Notes

## Open questions about the spec
- **Where are the functions passed?** The spec has the user pass "the same functions to every call",
  and leaves the interface to the builder. Here they're passed once, to `ParetoSet.new`, and the set
  uses them in every later call, so they can't differ by mistake. The price is that they have to be
  named functions, with any arguments that they store, and not closures.
- **What if two different items have the same key?** The spec rules that out, and a set can't
  detect it, since it forgets the items that it discards. An item whose key is a member's is taken
  to be that member again, whatever its scores, so an insertion never updates a member.
- **Should a merge refuse functions that it can't compare?** Stet's `==` can't compare two functions
  that both store a NaN, and nothing else can see what they store. Refusing them would refuse sets
  with the very same functions, which the spec says can merge. So they're refused only if their
  names differ or they disagree about the members. That costs a user who mixes up two such functions
  in two ways. If they differ only about items that were discarded, the merge goes ahead without
  them. If one stores a shorter table, it may be asked about the other set's members, and panic.
  Refusing every function that stores a NaN would end both. The first would remain for functions
  that are `==` and still differ, as by a stored Set's order, which no check can rule out.
- **Should items that can't be copied be handed back?** The spec only has an insertion report what
  it displaced, so nothing else is. The members can't be moved out when a search ends, and a refused
  merge drops the other set. The alternative is an `into_items` call, and a `merge` that edits the
  other set and only empties it on success.

## Rules that must always hold
1. The set holds exactly the items that nothing it was given beats, whatever order they came in.
2. Different items that tie on everything are all kept, and no item is there twice.
3. A beaten or repeated item changes nothing.
4. An insertion tells the truth: it hands back exactly the members that it displaced, or names a
   member that really beats the newcomer.
5. Merging gives what one search of all the items would have, so the order, the grouping and any
   repeats of the merges make no difference.
6. A merge of sets whose functions differ is refused, or at worst goes by this set's functions. It
   never leaves a member that another beats.
7. No call panics or hangs, unless one of the user's functions does.

## Other rules
- With no criteria, all items tie, so all are kept.
- A merge calls this set's functions on the other's members. If two functions both store a NaN, it
  may also call the other set's on this set's members.
