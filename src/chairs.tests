// Ways of playing and reading, for the other tests to share.
import ./dishes { Dish }
import ./vote
import ./year { Year }

// Returns an order that gets the earliest wish that can be had, or else the menu's own order.
pub fn order_for(year: Year, wishes: [Dish]) -> List<Dish> {
  menu = year.sitting().menu()
  for wish in wishes {
    for order in vote.orders(menu) {
      if vote.hold(year.chamber, order).winner == wish { return order }
    }
  }

  menu
}

pub fn order_numbered(year: Year, number: u8) -> List<Dish> {
  orders = vote.orders(year.sitting().menu())
  orders[Int(number) % orders.size]
}

pub fn year_of(wishes: [Dish]) -> Year {
  var year = Year.new()
  while not year.is_over() { _ = year.sit(order_for(year, wishes)) }
  year
}

// Returns just the words, however they were laid out.
pub fn unwrapped(text: Str) -> Text { text.replace(" / ", " ").words().list().join(" ") }
