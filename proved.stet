// The laws that span several calls. Each is proved of the real calls, for any key function and any
// consistent criteria, with Ints standing for the items and their keys. Users can't import this.
import ./pareto {
  Comparison, Criterion, ParetoSet, ReserveSet, are_consistent, beats, holds, is_unbeaten,
  keys_agree, members_are_the_unbeaten, prefer_higher, prefer_lower,
}

pub type Best = ParetoSet<Int, Int>

// Whatever is inserted, the set holds exactly the items that comparing every pair would leave.
pub fn search(empty: Best, items: [Int]) -> Best {
  spec is_new_search =
    empty.is_valid() and empty.items.is_empty() and keys_agree(items, items, empty.key_of)

  claim result.has_same_functions(empty)
  claim if is_new_search { result.is_valid() }
  claim if is_new_search {
    every x: Int {
      holds(result.items, x) == (holds(items, x) and is_unbeaten(empty.criteria, x, items))
    }
  }

  // Nothing is thrown away unless a member that's still there beats it.
  claim if is_new_search { covers(result, items) }

  var set = copy empty
  for at, item in items {
    invariant if is_new_search { set.is_valid() }
    invariant if is_new_search {
      every member in set.items { holds(items[..at], member) }
    }

    invariant if is_new_search { covers(set, items[..at]) }

    _ = set.insert(item)
  }

  set
}

// Two searches that are given the same items, in any order and with any repeats, end up the same.
pub fn order_is_ignored(empty: Best, xs: [Int], ys: [Int]) -> Bool {
  proved require empty.is_valid() and empty.items.is_empty() and keys_agree(xs, xs, empty.key_of)
  proved require every x: Int { holds(xs, x) == holds(ys, x) }
  claim result

  (a, b) = (search(empty, xs), search(empty, ys))
  proof same_members(a, b)
  a.items == b.items
}

// Merging two searches gives what one search of all their items would.
pub fn merge_equals_one_search(empty: Best, xs: [Int], ys: [Int], all: [Int]) -> Bool {
  proved require empty.is_valid() and empty.items.is_empty() and keys_agree(all, all, empty.key_of)
  proved require every x: Int { holds(all, x) == (holds(xs, x) or holds(ys, x)) }
  claim succeeds and result

  (apart, together) = (merged(search(empty, xs), search(empty, ys)), search(empty, all))
  proof same_best(apart, together, all)
  apart.items == together.items
}

pub fn merge_is_commutative(a: Best, b: Best) -> Bool {
  proved require can_merge(a, b)
  claim succeeds and result

  (left, right) = (merged(a, b), merged(b, a))
  proof same_best(left, right, a.items + b.items)
  left.items == right.items
}

pub fn merge_is_associative(a: Best, b: Best, c: Best) -> Bool {
  proved require can_merge(a, b) and can_merge(b, c) and can_merge(a, c)
  claim succeeds and result

  (left, right) = (merged(merged(a, b), c), merged(a, merged(b, c)))
  proof same_best(left, right, a.items + b.items + c.items)
  left.items == right.items
}

pub fn merge_is_idempotent(a: Best) -> Bool {
  proved require a.is_valid()
  claim succeeds and result

  twice = merged(a, a)
  proof same_best(twice, a, a.items)
  twice.items == a.items
}

// The laws above would all hold if no criteria met `are_consistent`, or if `beats` were the wrong
// way round. This one starts from a new set, assumes nothing, and is stated in the scores alone.
pub fn best_offers(prices: [F64], ratings: [F64], offers: [Int]) -> List<Int> {
  // Nothing is kept that wasn't offered, or that another offer is plainly better than.
  claim every kept in result { offers.has(kept) }
  claim every kept in result {
    every offer in offers { not is_better_offer(prices, ratings, offer, kept) }
  }

  // No offer is lost unless a better one is kept.
  claim every offer in offers {
    result.has(offer) or any kept in result { is_better_offer(prices, ratings, kept, offer) }
  }

  empty = ParetoSet.new(itself, [by_price(_, _, prices), by_rating(_, _, ratings)])
  prove empty.is_valid()
  prove every a: Int {
    every b: Int {
      beats(empty.criteria, a, b) == is_better_offer(prices, ratings, a, b)
    }
  }

  search(empty, offers).items
}

fn itself(offer: Int) -> Int { offer }

fn by_price(a: Int, b: Int, prices: [F64]) -> Comparison {
  prefer_lower(score_of(prices, a), score_of(prices, b))
}

fn by_rating(a: Int, b: Int, ratings: [F64]) -> Comparison {
  prefer_higher(score_of(ratings, a), score_of(ratings, b))
}

// A score that's unknown is a NaN.
pub fn score_of(scores: [F64], offer: Int) -> F64 { scores.get(offer) else (0.0 / 0.0) }

pub spec fn is_better_offer(prices: [F64], ratings: [F64], a: Int, b: Int) -> Bool {
  (a_price, b_price) = (score_of(prices, a), score_of(prices, b))
  (a_rating, b_rating) = (score_of(ratings, a), score_of(ratings, b))
  is_cheaper = not a_price.is_nan() and (a_price < b_price or b_price.is_nan())
  is_rated_higher = not a_rating.is_nan() and (a_rating > b_rating or b_rating.is_nan())
  (a_price <= b_price or b_price.is_nan())
    and (a_rating >= b_rating or b_rating.is_nan())
    and (is_cheaper or is_rated_higher)
}

// The ready-made comparisons go the right way, for each of the usual types of score.
pub proof fn preferences_are_right(a: Int, b: Int) {
  claim prefer_lower(a, b) == if a < b { :better } else if a == b { :tied } else { :worse }
  claim prefer_higher(a, b) == if a > b { :better } else if a == b { :tied } else { :worse }
}

pub proof fn preferences_are_right_for_text(a: Text, b: Text) {
  claim prefer_lower(a, b) == if a < b { :better } else if a == b { :tied } else { :worse }
  claim prefer_higher(a, b) == if a > b { :better } else if a == b { :tied } else { :worse }
}

pub proof fn preferences_are_right_for_f64(a: F64, b: F64) {
  claim prefer_lower(a, b) == float_verdict(a < b, a > b, a.is_nan(), b.is_nan())
  claim prefer_higher(a, b) == float_verdict(a > b, a < b, a.is_nan(), b.is_nan())
}

pub proof fn preferences_are_right_for_f32(a: F32, b: F32) {
  claim prefer_lower(a, b) == float_verdict(a < b, a > b, a.is_nan(), b.is_nan())
  claim prefer_higher(a, b) == float_verdict(a > b, a < b, a.is_nan(), b.is_nan())
}

// A NaN loses to any number, even an infinite one, and ties with another NaN.
spec fn float_verdict(a_leads: Bool, b_leads: Bool, a_is_nan: Bool, b_is_nan: Bool) -> Comparison {
  if a_leads or (b_is_nan and not a_is_nan) { return :better }
  if b_leads or (a_is_nan and not b_is_nan) { return :worse }
  :tied
}

// They're consistent too, as the set needs, even if a score is a NaN.
pub proof fn preferences_are_consistent(a: F64, b: F64, c: F64) {
  claim is_consistent_on(a, b, c, prefer_lower) and is_consistent_on(a, b, c, prefer_higher)
}

pub proof fn preferences_are_consistent_for_f32(a: F32, b: F32, c: F32) {
  claim is_consistent_on(a, b, c, prefer_lower) and is_consistent_on(a, b, c, prefer_higher)
}

pub proof fn preferences_are_consistent_for_int(a: Int, b: Int, c: Int) {
  claim is_consistent_on(a, b, c, prefer_lower) and is_consistent_on(a, b, c, prefer_higher)
}

pub proof fn preferences_are_consistent_for_text(a: Text, b: Text, c: Text) {
  claim is_consistent_on(a, b, c, prefer_lower) and is_consistent_on(a, b, c, prefer_higher)
}

spec fn is_consistent_on<Score>(
  a: Score,
  b: Score,
  c: Score,
  compare: fn(Score, Score) -> Comparison,
) -> Bool {
  (compare(a, b) == :better) == (compare(b, a) == :worse)
    and (compare(a, b) == :worse or compare(b, c) == :worse or compare(a, c) != :worse)
}

fn merged(a: Best, b: Best) -> Best {
  proved require can_merge(a, b)
  claim succeeds and result.is_valid() and result.has_same_functions(a)
  claim succeeds
    and every member in result.items { holds(a.items, member) or holds(b.items, member) }
  claim succeeds and covers(result, a.items) and covers(result, b.items)

  var both = copy a
  both.merge(b)
  both
}

// What the spec asks of the user: consistent criteria, the same functions, and unique keys.
pub spec fn can_merge(a: Best, b: Best) -> Bool {
  a.is_valid()
    and b.is_valid()
    and a.has_same_functions(b)
    and keys_agree(a.items, b.items, a.key_of)
}

// Each item is a member, or is beaten by one.
pub spec fn covers(set: Best, items: [Int]) -> Bool {
  every x in items {
    holds(set.items, x) or not is_unbeaten(set.criteria, x, set.items)
  }
}

// Members are kept in order of key, so there's only one way to hold them.
proof fn same_members(a: Best, b: Best) {
  require a.is_valid(), b.is_valid(), a.has_same_functions(b)
  require every x: Int { holds(a.items, x) == holds(b.items, x) }

  claim identical(a, b)

  same_members_sorted(a.items, b.items, (x, y) => a.key_of(x) < a.key_of(y))
}

// Only one valid set is drawn from some items and covers them all.
proof fn same_best(a: Best, b: Best, items: [Int]) {
  require a.is_valid(), b.is_valid(), a.has_same_functions(b)
  require every member in a.items { holds(items, member) }
  require every member in b.items { holds(items, member) }
  require covers(a, items), covers(b, items)

  claim identical(a, b)

  same_members(a, b)
}

// The laws of a set with a reserve. A new set stands for no calls, and each call adds just itself
// to what a set stands for. So however a set was built, `history_decides_members` applies to it.

pub type Reserved = ReserveSet<Int, Int>

// The set has withdrawn just the keys that are gone, and has in play all else that was inserted.
pub spec fn stands_for(set: Reserved, inserted: [Int], withdrawn: [Int], cut_offs: [Int]) -> Bool {
  set.is_valid()
    and (every key: Int { set.is_withdrawn(key) == is_gone(key, withdrawn, cut_offs) })
    and every x: Int {
      set.is_in_play(x) == (inserted.has(x) and not is_gone(set.key_of(x), withdrawn, cut_offs))
    }
}

pub spec fn is_gone(key: Int, withdrawn: [Int], cut_offs: [Int]) -> Bool {
  withdrawn.has(key) or any cut_off in cut_offs { key < cut_off }
}

pub fn after_nothing(take key_of: fn(Int) -> Int, take criteria: List<Criterion<Int>>) -> Reserved {
  claim if are_consistent(old criteria) { stands_for(result, [], [], []) }

  ReserveSet.new(key_of, criteria)
}

pub fn after_insertion(
  edit set: Reserved,
  inserted: [Int],
  withdrawn: [Int],
  cut_offs: [Int],
  item: Int,
) {
  proved require stands_for(set, inserted, withdrawn, cut_offs)
    and keys_agree(inserted, [item], set.key_of)
  claim stands_for(set, inserted + [item], withdrawn, cut_offs)

  _ = set.insert(item)
}

pub fn after_withdrawal(
  edit set: Reserved,
  inserted: [Int],
  withdrawn: [Int],
  cut_offs: [Int],
  keys: List<Int>,
) {
  proved require stands_for(set, inserted, withdrawn, cut_offs)
  claim stands_for(set, inserted, withdrawn + keys, cut_offs)

  _ = set.withdraw(keys)
}

pub fn after_clearing(
  edit set: Reserved,
  inserted: [Int],
  withdrawn: [Int],
  cut_offs: [Int],
  cut_off: Int,
) {
  proved require stands_for(set, inserted, withdrawn, cut_offs)
  claim stands_for(set, inserted, withdrawn, cut_offs + [cut_off])

  _ = set.clear_below(cut_off)
}

pub fn after_merge(
  edit set: Reserved,
  inserted: [Int],
  withdrawn: [Int],
  cut_offs: [Int],
  other: Reserved,
  other_inserted: [Int],
  other_withdrawn: [Int],
  other_cut_offs: [Int],
) {
  proved require stands_for(set, inserted, withdrawn, cut_offs)
    and stands_for(other, other_inserted, other_withdrawn, other_cut_offs)
  proved require set.has_same_functions(other) and keys_agree(inserted, other_inserted, set.key_of)
  claim succeeds
    and stands_for(
      set,
      inserted + other_inserted,
      withdrawn + other_withdrawn,
      cut_offs + other_cut_offs,
    )

  set.merge(other)
}

// The members are exactly what comparing every pair of the items in play would leave, and each
// other item in play is in reserve. This only asks what the lists have, so their order and repeats
// don't matter.
pub proof fn history_decides_members(
  set: Reserved,
  inserted: [Int],
  withdrawn: [Int],
  cut_offs: [Int],
) {
  require stands_for(set, inserted, withdrawn, cut_offs)

  spec in_play = inserted.filter(x => not is_gone(set.key_of(x), withdrawn, cut_offs))

  claim every x: Int {
    holds(set.items, x) == (in_play.has(x) and is_unbeaten(set.criteria, x, in_play))
  }

  claim every x: Int {
    set.is_in_reserve(x) == (in_play.has(x) and not holds(set.items, x))
  }

  members_are_the_unbeaten(set)
}

// This one starts from a new set, assumes nothing, and is stated in the scores alone. Cancellations
// never leave a customer with an offer that's gone, or without one that's as good as the best
// that's left.
pub fn best_offers_left(
  prices: [F64],
  ratings: [F64],
  offers: [Int],
  canceled: List<Int>,
) -> List<Int> {
  claim every kept in result { offers.has(kept) and not canceled.has(kept) }
  claim every kept in result {
    every offer in offers {
      canceled.has(offer) or not is_better_offer(prices, ratings, offer, kept)
    }
  }

  claim every offer in offers {
    canceled.has(offer)
      or result.has(offer)
      or any kept in result { is_better_offer(prices, ratings, kept, offer) }
  }

  var set = ReserveSet.new(itself, [by_price(_, _, prices), by_rating(_, _, ratings)])
  spec empty = set
  prove empty.is_valid()
  prove every a: Int {
    every b: Int {
      beats(empty.criteria, a, b) == is_better_offer(prices, ratings, a, b)
    }
  }

  for at, offer in offers {
    invariant set.has_same_functions(empty) and stands_for(set, offers[..at], [], [])

    _ = set.insert(offer)
  }

  _ = set.withdraw(canceled)
  prove stands_for(set, offers, canceled, [])
  proof members_are_the_unbeaten(set)
  set.items
}

// Forgetting is safe. A canceled key can't get back in once it's been cleared out, whatever the
// cut-off, and whether it comes again by itself or in a merge.
pub fn stays_withdrawn(edit set: Reserved, item: Int, cut_off: Int, other: Reserved) {
  proved require set.is_valid()
  claim not set.has_in_play(set.key_of(item))

  _ = set.withdraw([set.key_of(item)])
  _ = set.clear_below(cut_off)
  _ = set.insert(item)
  set.merge(other) catch _ {}
}
