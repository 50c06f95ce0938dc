test "every menu has three to five different dishes" {
  menu = sittings[each(0..sittings.size)].menu()
  expect 3 <= menu.size <= 5
  expect Set.of(menu).size == menu.size
}

test "every dish is offered, and every family speaks on the first day" {
  expect Dish.all.all(dish => sittings.any(sitting => sitting.menu().has(dish)))
  expect sittings[0].speeches.map(((family, _)) => family) == Family.all
}

test "there is one earache, and it ends" {
  expect sittings.count(sitting => sitting.season == :medicine) == 1
  expect sittings.count(sitting => sitting.ends_earache) == 1
  expect sittings[10].season == :medicine and sittings[11].ends_earache
}
