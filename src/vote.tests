fn first_winner(order: [Dish]) -> Dish { hold(Chamber.new(), order).winner }

// The same voters can be led to any of the three.
test first_winner {
  [:pears, :lentils, :noodles] => :noodles
  [:noodles, :lentils, :pears] => :pears
  [:noodles, :pears, :lentils] => :lentils
}

test "the winner of each round meets the next dish" {
  expect hold(Chamber.new(), [:noodles, :pears, :lentils]).rounds == [
    Round { holder: :noodles, challenger: :pears, for_holder: 25, for_challenger: 26 },
    Round { holder: :pears, challenger: :lentils, for_holder: 13, for_challenger: 38 },
  ]
}

test "in a tie, the dish that was there first stays on" {
  // Three families prefer each of these.
  even = Chamber.seated_by(_ => 1)
  expect hold(even, [:lentils, :soup]).winner == :lentils
  expect hold(even, [:soup, :lentils]).winner == :soup
}

test "every order is tried once" {
  menu: List<Dish> = [:noodles, :pears, :lentils, :soup, :cake]
  expect orders(menu).size == 120
  expect Set.of(orders(menu)).size == 120
  expect orders(menu).all(order => order.size == 5 and menu.all(dish => order.has(dish)))
}

test "a family with most of the seats leaves only its favorite within reach" {
  chamber = Chamber.seated_by(family => if family == :oodles { 6 } else { 1 })
  expect within_reach(chamber, [:pears, :noodles, :lentils]) == [:noodles]
}
