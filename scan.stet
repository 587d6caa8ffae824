// Compares an item with the members, to find one that beats it or those that it beats.

part of pareto

type Outcome<Item> = lost_to(Size) | displaced(List<Item>)

// Finds a member that beats the newcomer, or else removes the members that the newcomer beats.
fn challenge<Item: Owned>(
  edit members: List<Item>,
  criteria: [Criterion<Item>],
  newcomer: Item,
) -> Outcome<Item> {
  spec before = old members

  // This stands alone so that it's short enough to remove insert's guard in a user's build.
  claim if result is :lost_to(at) { at < members.size }

  claim if result is :lost_to(_) { identical(members, before) }
  claim if are_consistent(criteria) and result is :lost_to(at) {
    beats(criteria, members[at], newcomer)
  }

  claim if are_consistent(criteria)
      and has_no_loser(criteria, before)
      and result is :displaced(losers) {
    is_unbeaten(criteria, newcomer, before)
      and identical(losers, before.filter(member => beats(criteria, newcomer, member)))
      and identical(members, before.filter(member => not beats(criteria, newcomer, member)))
  }

  // The first member that wins or loses decides. If the newcomer beats that one then no other
  // member beats the newcomer, or it would beat that one too.
  at = members.find_where(member => winner(criteria, member, newcomer) != :neither)
    else return :displaced([])

  if winner(criteria, members[at], newcomer) == :first { return :lost_to(at) }
  proof if are_consistent(criteria) and has_no_loser(criteria, before) {
    filter_none(before[..at], member => beats(criteria, newcomer, member))
    filter_all(before[..at], member => not beats(criteria, newcomer, member))
    filter_same(
      before[at..],
      member => beats(criteria, newcomer, member),
      member => winner(criteria, member, newcomer) == :second,
    )
  }

  :displaced(remove_beaten(edit members, at, criteria, newcomer))
}

// Moves out the items from `start` on that the newcomer beats. Both lists keep their order.
fn remove_beaten<Item: Owned>(
  edit items: List<Item>,
  start: Size,
  criteria: [Criterion<Item>],
  newcomer: Item,
) -> List<Item> {
  require start <= items.size
  spec tail = (old items)[start..]

  claim identical(result, tail.filter(item => winner(criteria, item, newcomer) == :second))
  claim identical(
    items,
    (old items)[..start] + tail.filter(item => winner(criteria, item, newcomer) != :second),
  )

  var beaten = List<Item>()
  rest = items.split_off(start)
  for item in take rest {
    if winner(criteria, item, newcomer) == :second { beaten.push(item) } else { items.push(item) }
  }

  beaten
}

// Which of two items beats the other. Neither does if they tie on everything, or if each is better
// on some criterion.
type Winner = first | second | neither

// Settles both directions in one pass, so that no criterion is asked twice about a pair.
fn winner<Item>(criteria: [Criterion<Item>], first: Item, second: Item) -> Winner {
  claim if are_consistent(criteria) {
    (result == :first) == beats(criteria, first, second)
      and (result == :second) == beats(criteria, second, first)
  }

  var leader = Winner.neither
  for at, criterion in criteria {
    invariant (leader == :first)
      == any i in 0..at { verdict(criteria, i, first, second) == :better }
    invariant (leader == :second)
      == any i in 0..at { verdict(criteria, i, first, second) == :worse }

    prove verdict(criteria, at, first, second) == criterion(first, second)
    match criterion(first, second) {
      :better => if leader == :second { return :neither } else { leader = :first }
      :worse => if leader == :first { return :neither } else { leader = :second }
      :tied => {}
    }
  }

  leader
}
