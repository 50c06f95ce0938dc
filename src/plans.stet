// Supposing some lunches, on a copy of the year.
import ./calendar { sittings }
import ./dishes { Dish }
import ./year { Year }

pub type BadPlan = no_dishes | too_long(Int, votes_left: Int)

pub type Obstacle = off_the_menu(Dish) | out_of_reach(Dish)

pub data Plan {
  years: List<Year>,    // The year as it stands, and then as each lunch would leave it.
  obstacle: Obstacle?,  // Why the plan stops short, if it does.
}

spec fn blocks(obstacle: Obstacle, year: Year, dish: Dish) -> Bool {
  not year.is_over()
    and not year.can_be_led_to(dish)
    and obstacle
      == if year.sitting().menu().has(dish) { :out_of_reach(dish) } else { :off_the_menu(dish) }
}

pub fn suppose(year: Year, dishes: [Dish]) -> Plan {
  claim succeeds == (1 <= dishes.size <= 14 - year.lunches.size)

  // Each step is a lunch that some order leads to, and `Year.sit` claims that any such order leaves
  // the year just as it's supposed here.
  claim if succeeds {
    1 <= result.years.size <= dishes.size + 1
      and result.years[0] == year
      and every step in 0..result.years.size - 1 {
        result.years[step].can_be_led_to(dishes[step])
          and result.years[step + 1] == result.years[step].after(dishes[step])
      }
  }

  // It only stops short at a dish that can't be had, and gives the real reason.
  claim if succeeds {
    taken = result.years.size - 1
    if result.obstacle is some(obstacle) {
      taken < dishes.size and blocks(obstacle, result.years[taken], dishes[taken])
    } else {
      taken == dishes.size
    }
  }

  votes_left = sittings.size - year.lunches.size
  if dishes.is_empty() { fail BadPlan.no_dishes }
  if dishes.size > votes_left { fail BadPlan.too_long(dishes.size, votes_left) }

  var years: List<Year> = [year]
  for step, dish in dishes {
    if obstacle_to(years[step], dish) is some(obstacle) { return Plan { years, obstacle } }
    years.push(years[step].after(dish))
  }

  Plan { years, obstacle: none }
}

fn obstacle_to(year: Year, dish: Dish) -> Obstacle? {
  require not year.is_over()

  if not year.sitting().menu().has(dish) { return :off_the_menu(dish) }
  if not year.reach().has(dish) { return :out_of_reach(dish) }
  none
}
