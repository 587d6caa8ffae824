// Items that can't be copied.
import pareto { Comparison, ParetoSet, ReserveSet, Withdrawal, prefer_higher, prefer_lower }

unique type Circuit { id: Int, scores: [F64; 2] }

fn id_of(circuit: Circuit) -> Int { circuit.id }

fn by_score(a: Circuit, b: Circuit, which: Int) -> Comparison {
  prefer_higher(a.scores[which], b.scores[which])
}

test "items needn't be copyable, and criteria can be made at run time" {
  var best = ParetoSet.new(id_of, List.filled_by(2, which => by_score(_, _, which)))
  _ = best.insert(Circuit { id: 1, scores: [0.0 / 0.0, 2.0] })
  outcome = best.insert(Circuit { id: 2, scores: [-1.0, 2.0] })
  expect outcome is :added(displaced) and displaced.map(id_of) == [1]
  expect best.items.map(id_of) == [2]
}

unique type Ticket { number: Int, price: Int }

fn number_of(ticket: Ticket) -> Int { ticket.number }
fn by_price(a: Ticket, b: Ticket) -> Comparison { prefer_lower(a.price, b.price) }

test "nor need they be in a set with a reserve" {
  var set = ReserveSet.new(number_of, [by_price])
  expect set.insert(Ticket { number: 1, price: 20 }) == :added([])
  expect set.insert(Ticket { number: 2, price: 10 }) == :added([1])
  expect set.insert(Ticket { number: 3, price: 30 }) == :beaten_by(2)
  expect set.withdraw([2]) == Withdrawal { left: [2], came_back: [1] }
  expect set.get(1) is some(ticket) and ticket.price == 20

  var other = ReserveSet.new(number_of, [by_price])
  _ = other.insert(Ticket { number: 4, price: 25 })
  _ = other.insert(Ticket { number: 5, price: 26 })
  _ = other.withdraw([1])
  set.merge(other)
  expect set.items.map(number_of) == [4] and set.reserve_size() == 2
  expect set.clear_below(5) == Withdrawal { left: [4], came_back: [5] }
  expect set.items.map(number_of) == [5] and set.reserve_size() == 0
}
