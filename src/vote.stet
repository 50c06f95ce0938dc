// Voting on dishes in pairs, with the winner staying on.
import ./chamber { Chamber }
import ./dishes { Dish }
import ./families { Family, ranks_above }

// One vote, between the dish that has stayed on so far and the next in the order.
pub data Round { holder: Dish, challenger: Dish, for_holder: Int, for_challenger: Int }

pub data Vote { rounds: List<Round>, winner: Dish }

// These three are the rules as a player would work them out by hand.
spec fn backing(chamber: Chamber, dish: Dish, rival: Dish) -> Int {
  Family.all.sum(family => if ranks_above(family, dish, rival) { chamber.seats(family) } else { 0 })
}

spec fn beats(chamber: Chamber, dish: Dish, rival: Dish) -> Bool {
  backing(chamber, dish, rival) > backing(chamber, rival, dish)
}

// The dish that's left once the first `rounds` rounds are over.
pub spec fn left_after(chamber: Chamber, order: [Dish], rounds: Int) -> Dish {
  require 0 <= rounds < order.size

  if rounds == 0 { return order[0] }
  holder = left_after(chamber, order, rounds - 1)
  if beats(chamber, order[rounds], holder) { order[rounds] } else { holder }
}

// An order is whole if it has each dish on the menu once, and nothing else.
pub spec fn is_whole_order(menu: [Dish], order: [Dish]) -> Bool {
  order.all(dish => menu.has(dish)) and menu.all(dish => order.count(each => each == dish) == 1)
}

pub fn count(chamber: Chamber, holder: Dish, challenger: Dish) -> Round {
  claim result.holder == holder and result.challenger == challenger
  claim result.for_holder == backing(chamber, holder, challenger)
  claim result.for_challenger == backing(chamber, challenger, holder)

  // No seat is left out or counted twice.
  claim if holder != challenger { result.for_holder + result.for_challenger == chamber.total() }

  Round {
    holder,
    challenger,
    for_holder: votes_for(chamber, holder, challenger),
    for_challenger: votes_for(chamber, challenger, holder),
  }
}

fn votes_for(chamber: Chamber, dish: Dish, rival: Dish) -> Int {
  Family.all.sum(family => if family.prefers(dish, rival) { chamber.seats(family) } else { 0 })
}

pub fn Round.winner(self) -> Dish {
  if @for_challenger > @for_holder { @challenger } else { @holder }
}

pub fn hold(chamber: Chamber, order: [Dish]) -> Vote {
  require order.size > 0

  claim result.rounds.size == order.size - 1
  claim every i, round in result.rounds {
    round == count(chamber, left_after(chamber, order, i), order[i + 1])
  }

  claim result.winner == left_after(chamber, order, order.size - 1)

  // Lunch is always one of the dishes that were proposed.
  claim order.has(result.winner)

  var rounds = List<Round>(), holder = order[0]
  for next in 1..order.size {
    invariant rounds.size == next - 1 and holder == left_after(chamber, order, next - 1)

    round = count(chamber, holder, order[next])
    holder = round.winner()
    rounds.push(round)
  }

  Vote { rounds, winner: holder }
}

// Returns every order that the dishes could be put in. The longest menu has 120.
pub fn orders(menu: [Dish]) -> List<List<Dish>> {
  if menu.is_empty() { return [[]] }
  menu.flat_map(last => orders(menu.filter(dish => dish != last)).map(rest => rest + [last]))
}

// Returns the dishes that win under at least one order.
pub fn within_reach(chamber: Chamber, menu: [Dish]) -> List<Dish> {
  winners = orders(menu).map(order => hold(chamber, order).winner)
  menu.filter(dish => winners.has(dish))
}
