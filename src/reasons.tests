test "a family explains today's dishes, best first" {
  var page = Page.new()
  give_reasons(edit page, :motes, [:yogurt, :lentils])
  expect page.lines[2..]
    == ["  1. lentils  (they're small too.)", "  2. yogurt   (it's full of new people.)"]
}

test "every family has a different reason for each dish" {
  family = each(Family.all)
  expect Set.of(Dish.all.map(dish => "{reason(family, dish)}")).size == Dish.all.size
}
