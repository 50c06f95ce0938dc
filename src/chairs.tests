// Ways of playing and reading, for the other tests to share.
import ./dishes { Dish }
import ./vote
import ./year { Year }

// Returns an order that gets the earliest wish that can be had, or else the menu's own order.
pub fn order_for(year: Year, wishes: [Dish]) -> List<Dish> {
  menu = year.sitting().menu()
  for wish in wishes {
    for order in vote.orders(menu) {
      if vote.hold(year.chamber, order).winner == wish { return order }
    }
  }

  menu
}

pub fn order_numbered(year: Year, number: u8) -> List<Dish> {
  orders = vote.orders(year.sitting().menu())
  orders[Int(number) % orders.size]
}

pub fn year_of(wishes: [Dish]) -> Year {
  var year = Year.new()
  while not year.is_over() { _ = year.sit(order_for(year, wishes)) }
  year
}

// Returns just the words, however they were laid out.
pub fn unwrapped(text: Str) -> Text { text.replace(" / ", " ").words().list().join(" ") }

// Plays these lunches from `start` on. Each has to be within reach.
pub fn year_after(lunches: [Dish], start: Year = Year.new()) -> Year {
  var year = start
  for dish in lunches { expect year.sit(order_for(year, [dish])).vote.winner == dish }
  year
}

// Plays these lunches, and then opens the next sitting.
pub fn sitting_after(lunches: [Dish]) -> Year {
  var year = year_after(lunches)
  year.open_sitting()
  year
}

// Reads dishes from their first letters, as in "p l s".
pub fn spelled(letters: Str) -> List<Dish> {
  letters.words().map(letter => {
    Dish.all.first_where(dish => dish.name.starts_with(letter)) else panic("no such dish")
  })
}

// A year that grants every petition.
pub const all_six: List<Dish> = spelled("p l p s b b n c n y s s p c")

// Thirteen lunches that leave the Pippins level with the Rumbles.
pub const pippins_tie: List<Dish> = spelled("n s l s l p p c n y s s l")
