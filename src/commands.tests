test parse {
  "noodles pears lentils"               => :order([:noodles, :pears, :lentils])
  " N,p  L "                            => :order([:noodles, :pears, :lentils])
  "Barley soup vs pear, then the cake." => :order([:soup, :pears, :cake])
  "barley b yoghurt"                    => :order([:soup, :berries, :yogurt])
  ""                                    => :go_on
  "try c y"                             => :study(:rehearse([:cake, :yogurt]))
  "count"                               => :study(:count)
  "why the Motes"                       => :study(:why([:motes]))
  "petitions"                           => :petitions
  "Calendar"                            => :calendar
  "plan barley soup, soup then p p"     => :plan([:soup, :soup, :pears, :pears])
  "QUIT"                                => :quit
}

expect parse("why") == :study(:why(Family.all))
expect parse("noodles pizza") fails :not_a_dish
expect parse("plan n toast") fails :not_a_plan
expect parse(each("pln n", "petition", "calendar?")) fails :not_a_dish
expect parse("why not") fails :not_a_family

test "a dish's first letter is enough" {
  dish = each(Dish.all)
  expect parse(dish.name.first_bytes(1)) == :order([dish])
}

test "any beginning of a dish's name will do, in any case" {
  dish = each(Dish.all)
  name = each(dish.name, dish.title)
  typed = name.first_bytes(each(1..=name.size))

  // By itself, b is for berries.
  if not (dish == :soup and typed == "b") {
    expect parse(each("{typed}", typed.upper_ascii())) == :order([dish])
  }
}

test "any beginning of a family's name will do" {
  family = each(Family.all)
  expect parse("why {family.title.first_bytes(each(1..=family.title.size))}")
    == :study(:why([family]))
}

test "spaces and commas don't matter" {
  gap = each(" ", "  ", ",", ", ", "\t")
  expect parse(["pears", "barley", "soup", "cake"].join(gap)) == :order([:pears, :soup, :cake])
}
