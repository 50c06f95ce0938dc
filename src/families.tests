test "every family ranks every dish" { expect each(Family.all).ranking.has(each(Dish.all)) }

test "a menu is ranked in the family's own order" {
  expect Family.motes.rank([:pears, :noodles, :soup]) == [:soup, :noodles, :pears]
  expect Family.motes.prefers(:soup, :noodles)
  expect not Family.oodles.prefers(:soup, :noodles)
}

test "cake apart, a family never prefers a dish that feeds it less" {
  family = each(Family.all)
  dish = each(Dish.all)
  rival = each(Dish.all)
  if rival != :cake and family.prefers(dish, rival) {
    expect (helping(family, dish) else 0) >= (helping(family, rival) else 0)
  }
}
