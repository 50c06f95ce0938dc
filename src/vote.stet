// Voting on dishes in pairs, with the winner staying on.
import ./chamber { Chamber }
import ./dishes { Dish }
import ./families { Family, ranks_above }

// One vote, between the dish that has stayed on so far and the next in the order.
pub data Round { holder: Dish, challenger: Dish, for_holder: Int, for_challenger: Int }

pub data Vote { rounds: List<Round>, winner: Dish }

// These three are the rules as a player would work them out by hand.
spec fn backing(chamber: Chamber, dish: Dish, rival: Dish) -> Int {
  Family.all.sum(family => if ranks_above(family, dish, rival) { chamber.seats(family) } else { 0 })
}

spec fn beats(chamber: Chamber, dish: Dish, rival: Dish) -> Bool {
  backing(chamber, dish, rival) > backing(chamber, rival, dish)
}

// The dish that's left once the first `rounds` rounds are over.
pub spec fn left_after(chamber: Chamber, order: [Dish], rounds: Int) -> Dish {
  require 0 <= rounds < order.size

  if rounds == 0 { return order[0] }
  holder = left_after(chamber, order, rounds - 1)
  if beats(chamber, order[rounds], holder) { order[rounds] } else { holder }
}

pub spec fn leads_to(chamber: Chamber, order: [Dish], dish: Dish) -> Bool {
  order.size > 0 and left_after(chamber, order, order.size - 1) == dish
}

// An order is whole if it has each dish on the menu once, and nothing else.
pub spec fn is_whole_order(menu: [Dish], order: [Dish]) -> Bool {
  order.all(dish => menu.has(dish)) and menu.all(dish => order.count(each => each == dish) == 1)
}

pub fn count(chamber: Chamber, holder: Dish, challenger: Dish) -> Round {
  claim result.holder == holder and result.challenger == challenger
  claim result.for_holder == backing(chamber, holder, challenger)
  claim result.for_challenger == backing(chamber, challenger, holder)

  // No seat is left out or counted twice.
  claim if holder != challenger { result.for_holder + result.for_challenger == chamber.total() }

  Round {
    holder,
    challenger,
    for_holder: votes_for(chamber, holder, challenger),
    for_challenger: votes_for(chamber, challenger, holder),
  }
}

fn votes_for(chamber: Chamber, dish: Dish, rival: Dish) -> Int {
  Family.all.sum(family => if family.prefers(dish, rival) { chamber.seats(family) } else { 0 })
}

pub fn Round.winner(self) -> Dish {
  if @for_challenger > @for_holder { @challenger } else { @holder }
}

pub fn hold(chamber: Chamber, order: [Dish]) -> Vote {
  require order.size > 0

  claim result.rounds.size == order.size - 1
  claim every i, round in result.rounds {
    round == count(chamber, left_after(chamber, order, i), order[i + 1])
  }

  claim result.winner == left_after(chamber, order, order.size - 1)

  // Lunch is always one of the dishes that were proposed.
  claim order.has(result.winner)

  var rounds = List<Round>(), holder = order[0]
  for next in 1..order.size {
    invariant rounds.size == next - 1 and holder == left_after(chamber, order, next - 1)

    round = count(chamber, holder, order[next])
    holder = round.winner()
    rounds.push(round)
  }

  Vote { rounds, winner: holder }
}

// Returns every order that the dishes could be put in. The longest menu has 120.
pub fn orders(menu: [Dish]) -> List<List<Dish>> {
  claim every order in result { is_whole_order(menu, order) }
  claim every order: List<Dish> {
    if is_whole_order(menu, order) { result.has(order) }
  }

  if menu.is_empty() { return [[]] }
  var found = List<List<Dish>>()
  for at, last in menu {
    // So far, `found` has only whole orders, and has all those that end in an earlier dish.
    invariant every order in found { is_whole_order(menu, order) }
    invariant every order: List<Dish> {
      if is_whole_order(menu, order) and menu[..at].has(order[order.size - 1]) { found.has(order) }
    }

    rests = orders(menu.filter(dish => dish != last))
    ending_here = rests.map(rest => rest + [last])
    prove every rest in rests { is_whole_order(menu, rest + [last]) } by {
      ends_with(menu, rest, last)
    }

    prove every order: List<Dish> {
      if is_whole_order(menu, order) and order.last() == last { ending_here.has(order) }
    } by {
      rest = order[..order.size - 1]
      prove order == rest + [last]
      ends_with(menu, rest, last)
      prove rests.has(rest)
    }

    found.append(ending_here)
  }

  found
}

// A whole order is a whole order of the other dishes, and then its last.
proof fn ends_with(menu: [Dish], rest: [Dish], last: Dish) {
  claim is_whole_order(menu, rest + [last])
    == (menu.has(last) and is_whole_order(menu.filter(dish => dish != last), rest))
}

// Returns the dishes that win under at least one order.
pub fn within_reach(chamber: Chamber, menu: [Dish]) -> List<Dish> {
  // Some order really leads to each dish that's named.
  claim every dish in result {
    any order: List<Dish> {
      is_whole_order(menu, order) and leads_to(chamber, order, dish)
    }
  }

  // No order leads to a dish that isn't named.
  claim every order: List<Dish>, dish: Dish {
    if is_whole_order(menu, order) and leads_to(chamber, order, dish) { result.has(dish) }
  }

  winners = orders(menu).map(order => hold(chamber, order).winner)
  menu.filter(dish => winners.has(dish))
}
