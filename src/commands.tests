test parse {
  "noodles pears lentils"               => :order([:noodles, :pears, :lentils])
  " N,p  L "                            => :order([:noodles, :pears, :lentils])
  "Barley soup vs pear, then the cake." => :order([:soup, :pears, :cake])
  "barley b yoghurt"                    => :order([:soup, :berries, :yogurt])
  ""                                    => :go_on
  "try c y"                             => :rehearse([:cake, :yogurt])
  "count"                               => :count
  "why the Motes"                       => :why([:motes])
  "QUIT"                                => :quit
}

expect parse("why") == :why(Family.all)
expect parse("noodles pizza") fails :not_a_dish
expect parse("why not") fails :not_a_family

test "a dish's first letter is enough" {
  dish = each(Dish.all)
  expect parse(dish.name.first_bytes(1)) == :order([dish])
}
