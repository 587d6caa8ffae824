// The proofs use Ints as keys. Other types matter because merges and reports sort by key, which std
// does in its own way for each type and size, and `get` then has to find the members with `<`.
import pareto { ParetoSet, ReserveSet, Withdrawal, prefer_lower }

fn itself<K: Copy + Owned>(key: K) -> K { key }

fn set_of<K: Key + Ordered + Owned + Copy>(keys: [K]) -> ParetoSet<K, K> {
  var set = ParetoSet<K, K>.new(itself, [])
  for key in keys { _ = set.insert(key) }
  set
}

// The first two thirds are merged with the last two, so that the sets overlap.
fn check_merge<K: Key + Ordered + Owned + Copy>(keys: [K], in_order: [K]) {
  var set = set_of(keys[..2 * keys.size / 3])
  set.merge(set_of(keys[keys.size / 3..]))
  expect set.items.size == Set.of(keys).size
  expect every at in 1..set.items.size { set.items[at - 1] < set.items[at] }
  expect keys.all(key => set.get(key) is some(found) and found == key)
  expect set.items == in_order
}

// A set with a reserve also hashes its keys.
fn check_withdrawal<K: Key + Ordered + Owned + Copy>(keys: [K], in_order: [K]) {
  var set = ReserveSet<K, K>.new(itself, [prefer_lower])
  for key in keys { _ = set.insert(key) }
  for at, key in in_order {
    expect set.reserve_size() == in_order.size - at - 1
    next = in_order[at + 1..].first_items(1)
    expect set.withdraw([key]) == Withdrawal { left: [key], came_back: next }
  }
}

// With no criteria, every key is a member's. A few members are removed in one way, and many in
// another. Each key is given twice.
fn check_mass_withdrawal<K: Key + Ordered + Owned + Copy>(keys: [K], in_order: [K]) {
  for count in [2, 32, 33, 300] {
    var set = ReserveSet<K, K>.new(itself, [])
    for key in keys { _ = set.insert(key) }
    gone = keys.first_items(count)
    left = in_order.filter(key => gone.has(key))
    expect set.withdraw(gone.repeat(2)) == Withdrawal { left, came_back: [] }
    expect set.items == in_order.filter(key => not gone.has(key))
  }
}

// The cut-off moves up one key at a time, so each call clears just the key before it.
fn check_clearing<K: Key + Ordered + Owned + Copy>(keys: [K], in_order: [K]) {
  var set = ReserveSet<K, K>.new(itself, [prefer_lower])
  for key in keys { _ = set.insert(key) }
  for at in 1..in_order.size {
    (previous, cut_off) = (in_order[at - 1], in_order[at])
    expect set.clear_below(cut_off) == Withdrawal { left: [previous], came_back: [cut_off] }
    expect set.reserve_size() == in_order.size - at - 1
    expect set.insert(previous) == :withdrawn
  }
}

fn check_every_call<K: Key + Ordered + Owned + Copy>(keys: [K]) {
  in_order = Set.of(keys).keys().sorted()
  check_merge(keys, in_order)
  check_withdrawal(keys, in_order)
  check_mass_withdrawal(keys, in_order)
  check_clearing(keys, in_order)
}

data Stop { line: Text, platform: i8 }

Stop is Ordered

test "a Text can be a key" (keys: List<Text>) { check_every_call(keys) }
test "so can a tuple" (keys: List<(Bool, u64, Text)>) { check_every_call(keys) }
test "so can an ordered record" (keys: List<Stop>) { check_every_call(keys) }

test "long lists of such keys stay in order" {
  numbers = List.filled_by(600, at => at * 7919 % 601 - 300)
  check_every_call(numbers.map(n => "{"é".repeat(n.abs() % 3)}platform {n}"))
  check_every_call(numbers.map(n => (n % 2 == 0, u64.wrap(n), "{n}")))
  check_every_call(numbers.map(n => Stop { line: "{n % 7}", platform: i8.wrap(n) }))
}
