// Supposing some lunches, on a copy of the year.
import ./calendar { sittings }
import ./dishes { Dish }
import ./year { Year }

pub type BadPlan = no_dishes | too_long(Int, votes_left: Int)

pub type Obstacle = off_the_menu(Dish) | out_of_reach(Dish)

pub data Plan {
  years: List<Year>,    // The year as it stands, and then as each lunch would leave it.
  obstacle: Obstacle?,  // Why the plan stops short, if it does.
}

pub fn suppose(year: Year, dishes: [Dish]) -> Plan {
  votes_left = sittings.size - year.lunches.size
  if dishes.is_empty() { fail BadPlan.no_dishes }
  if dishes.size > votes_left { fail BadPlan.too_long(dishes.size, votes_left) }

  var years: List<Year> = [year]
  for step, dish in dishes {
    if obstacle_to(years[step], dish) is some(obstacle) { return Plan { years, obstacle } }
    years.push(years[step].after(dish))
  }

  Plan { years, obstacle: none }
}

fn obstacle_to(year: Year, dish: Dish) -> Obstacle? {
  require not year.is_over()

  if not year.sitting().menu().has(dish) { return :off_the_menu(dish) }
  if not year.reach().has(dish) { return :out_of_reach(dish) }
  none
}
