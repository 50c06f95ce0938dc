// The state of a game, which moves on by one sitting for each order that the chair gives.
import ./calendar { Sitting, sittings }
import ./chamber { Chamber, Change }
import ./dishes { Dish }
import ./families { Family }
import ./vote { Vote }

// The Motes' speeches spell this number out.
pub const motes_to_mend = 10

pub type Year {
  pub readonly chamber: Chamber,
  pub readonly lunches: List<Dish> = [],
  pub readonly mender: Family? = none,  // Who helped Wren to feel better, once she does.
}
  claim @lunches.size <= sittings.size

  // No year ends without Wren's recovery.
  claim every i in 0..@lunches.size {
    if sittings[i].ends_earache { @mender is not none }
  }
  claim if @lunches.size == sittings.size { @mender is not none }

// Everything that followed from one order, for the player to be told.
pub data Outcome {
  vote: Vote,
  lunch_changes: List<Change>,
  event_changes: List<Change>,  // These come from the event that opens the next sitting, if any.
}

pub type BadOrder = not_on_menu(Dish) | repeated(Dish) | left_out(List<Dish>)

pub fn Year.new() -> Year { Year { chamber: Chamber.new() } }

pub fn Year.is_over(self) -> Bool { @lunches.size == sittings.size }

pub fn Year.sitting(self) -> Sitting {
  require not @is_over()

  sittings[@lunches.size]
}

fn check_order(menu: [Dish], order: [Dish]) {
  // An order is accepted exactly when it has each dish on the menu once, and nothing else.
  claim succeeds
    == (order.all(dish => menu.has(dish))
      and menu.all(dish => order.count(each => each == dish) == 1))

  if order.first_where(dish => not menu.has(dish)) is some(stray) {
    fail BadOrder.not_on_menu(stray)
  }

  if menu.first_where(dish => order.count(each => each == dish) > 1) is some(twice) {
    fail BadOrder.repeated(twice)
  }

  missing = menu.filter(dish => not order.has(dish))
  if not missing.is_empty() { fail BadOrder.left_out(missing) }
}

// Returns how today's vote would go.
pub fn Year.rehearse(self, order: [Dish]) -> Vote {
  check_order(@sitting().menu(), order)
  vote.hold(@chamber, order)
}

// If the Motes are too few, they teach the largest of the other families.
fn choose_mender(chamber: Chamber) -> Family {
  claim (result == :motes) == (chamber.seats(:motes) >= 10)

  if chamber.seats(:motes) >= motes_to_mend { return :motes }
  others = Family.all.filter(family => family != :motes)
  others.max_by(family => chamber.seats(family)) else panic("there are five other families")
}

pub fn Year.sit(edit self, order: [Dish]) -> Outcome {
  require not @is_over()

  claim if fails { identical(self, old self) }
  claim if succeeds {
    result.vote.winner == vote.left_after(old @chamber, order, order.size - 1)
      and @lunches == old @lunches + [result.vote.winner]
  }

  held = @rehearse(order)
  ends_earache = sittings[@lunches.size].ends_earache
  lunch_changes = @chamber.apply(:lunch(held.winner))
  if ends_earache { @mender = choose_mender(@chamber) }
  @lunches.push(held.winner)

  var event_changes = List<Change>()
  if sittings.get(@lunches.size) is some(next) and next.event is some(event) {
    event_changes = @chamber.apply(event)
  }

  Outcome { vote: held, lunch_changes, event_changes }
}
