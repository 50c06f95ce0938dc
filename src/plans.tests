import ./chairs { all_six, spelled, year_after }

fn first_obstacle(letters: Str) -> (Int, Obstacle?) {
  plan = suppose(Year.new(), spelled(letters))
  (plan.years.size - 1, plan.obstacle)
}

test first_obstacle {
  "n n n"     => (3, none)
  "n n n p"   => (3, :out_of_reach(:pears))
  "n n n n p" => (3, :off_the_menu(:noodles))
  "s"         => (0, :off_the_menu(:soup))
}

test "a plan has at least one dish, and at most one for each vote that's left" {
  expect suppose(Year.new(), []) fails :no_dishes
  expect suppose(Year.new(), all_six + [:cake]) fails :too_long(15, 14)
  expect suppose(year_after(all_six[..13]), [:cake, :cake]) fails :too_long(2, 1)
  expect suppose(year_after(all_six), [:noodles]) fails :too_long(1, 0)
}

test "each step of a plan is the year that those lunches really lead to" {
  plan = suppose(Year.new(), all_six)
  expect plan.years == List.filled_by(15, held => year_after(all_six[..held]))
}
