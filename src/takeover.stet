// Why noodles take over. Nothing here runs: these are facts about the votes and the seats.
import ./chamber { Chamber, seats_due }
import ./dishes { Dish }
import ./families { Family, ranks_above }
import ./vote { is_whole_order, left_after }

// How many more seats the Oodles have than all the other families together.
spec fn oodles_lead(seats: fn(Family) -> Int) -> Int {
  Family.all.sum(family => if family == :oodles { seats(family) } else { -seats(family) })
}

// A lunch of noodles never adds a vote against noodles, whichever dish they meet next.
pub proof fn noodles_feed_no_opponent(chamber: Chamber, family: Family, rival: Dish) {
  claim if ranks_above(family, rival, :noodles) {
    seats_due(:lunch(:noodles), family, chamber.seats(family)) <= chamber.seats(family)
  }
}

// Every lunch of noodles brings the Oodles nearer to a majority, or adds to it.
pub proof fn noodles_add_to_the_lead(chamber: Chamber) {
  claim oodles_lead(family => seats_due(:lunch(:noodles), family, chamber.seats(family)))
    >= oodles_lead(family => chamber.seats(family)) + 6
}

// Once they have one, noodles win whenever they're on the menu, whatever the order.
pub proof fn a_majority_gets_noodles(chamber: Chamber, menu: [Dish], order: [Dish]) {
  require oodles_lead(family => chamber.seats(family)) > 0
  require menu.has(:noodles), is_whole_order(menu, order)

  claim left_after(chamber, order, order.size - 1) == :noodles

  noodles_stay_on(chamber, order, order.size - 1)
}

proof fn noodles_stay_on(chamber: Chamber, order: [Dish], rounds: Int) {
  require oodles_lead(family => chamber.seats(family)) > 0
  require 0 <= rounds < order.size

  claim if order[..rounds + 1].has(:noodles) { left_after(chamber, order, rounds) == :noodles }

  if rounds > 0 { noodles_stay_on(chamber, order, rounds - 1) }
}
