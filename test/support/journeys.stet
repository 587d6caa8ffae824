// The item that most tests use. Its key may be of any type, and its criteria are lower fare and
// fewer minutes.
import pareto { Comparison, ParetoSet, ReserveSet, prefer_lower }

pub data Journey<K> { key: K, fare: Int, minutes: Int }

pub fn journey<K>(take key: K, fare: Int, minutes: Int) -> Journey<K> {
  Journey { key, fare, minutes }
}

// Returns a journey whose key is its name.
pub fn named(name: Str, fare: Int, minutes: Int) -> Journey<Text> {
  Journey { key: name, fare, minutes }
}

pub fn key_of<K: Copy + Owned>(journey: Journey<K>) -> K { journey.key }
pub fn by_fare<K>(a: Journey<K>, b: Journey<K>) -> Comparison { prefer_lower(a.fare, b.fare) }

pub fn by_duration<K>(a: Journey<K>, b: Journey<K>) -> Comparison {
  prefer_lower(a.minutes, b.minutes)
}

pub fn plain_set_of<K: Key + Ordered + Owned + Copy>(
  journeys: [Journey<K>],
) -> ParetoSet<Journey<K>, K> {
  var set = ParetoSet<Journey<K>, K>.new(key_of, [by_fare, by_duration])
  for journey in journeys { _ = set.insert(journey) }
  set
}

pub fn reserve_set_of<K: Key + Ordered + Owned + Copy>(
  journeys: [Journey<K>],
) -> ReserveSet<Journey<K>, K> {
  var set = ReserveSet<Journey<K>, K>.new(key_of, [by_fare, by_duration])
  for journey in journeys { _ = set.insert(journey) }
  set
}
