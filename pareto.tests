// Tests that need the package's private names. test/README.md says where the others go.
import ./test/support/journeys { Journey, by_duration, by_fare, named, reserve_set_of }

test "an item wins if it's better on one criterion and worse on none" {
  criteria: List<Criterion<Journey<Text>>> = [by_fare, by_duration]
  train = named("train", 40, 120)
  expect winner(criteria, train, named("dearer", 41, 120)) == :first
  expect winner(criteria, train, named("slower", 40, 121)) == :first
  expect winner(criteria, train, named("cheaper and faster", 39, 119)) == :second
  expect winner(criteria, train, named("cheaper but slower", 39, 121)) == :neither
  expect winner(criteria, train, named("faster but dearer", 41, 119)) == :neither
  expect winner(criteria, train, named("twin", 40, 120)) == :neither
}

// This is what keeps a withdrawal quick, and no answer shows it.
test "the reserve is spread over the members that beat it, even after withdrawals" {
  var set = reserve_set_of<Text>([])
  for at in 0..100 { _ = set.insert(named("member {at}", at, 100 - at)) }
  for at in 0..1000 { _ = set.insert(named("spare {at}", 200, 200)) }

  for _ in 0..10 {
    expect set.behind.all((_, keys) => keys.size <= 20)
    _ = set.withdraw([set.items[0].key])
  }
}

// No answer shows this either.
test "a cleared key isn't stored, even if it comes again" {
  var set = reserve_set_of<Text>([])
  _ = set.insert(named("z", 1, 1))
  for name in ["a", "b", "m", "n"] { _ = set.insert(named(name, 2, 2)) }
  _ = set.withdraw(["b", "c", "n"])
  uncleared = copy set

  _ = set.clear_below("m")
  match each("nothing", "inserted", "withdrawn", "merged in", "merged into") {
    "inserted" => _ = set.insert(named("a", 2, 2))
    "withdrawn" => _ = set.withdraw(["a", "b", "d"])
    "merged in" => set.merge(uncleared)
    "merged into" => {
      cleared = replace(edit set, uncleared)
      set.merge(cleared)
    }
    else => {}
  }

  expect set.reserve.keys() == ["m"] and set.withdrawn.keys() == ["n"]
  expect set.behind.keys() == ["z"] and set.behind["z"] == ["m", "n"]
}
