// When "barley" and "soup" are one lunch in a game, and when they are two.
import ./chairs { spelled, unwrapped }
import ./conversation { game_after, reply }
import ./game { Game }

test "barley and soup side by side are one lunch, and so is either by itself" {
  line = each(
    "plan lentils barley soup lentils",
    "plan lentils barley, soup, lentils",
    "plan lentils barley s lentils",
    "plan lentils bar lentils",
  )
  var game = Game.new()
  expect reply(edit game, line).words().contains(unwrapped("""
    Brambles Motes
    1 March lentils 11 11 17 4 7 2
    2 April soup 9 13 15 3 6 6
    3 May lentils 11 11 19 2 5 5
    The Rumbles' petition would be granted, with 19 seats.
    Then at sitting 4
    """))
}

test "b beside soup is berries, and then soup" {
  var game = Game.new()
  expect reply(edit game, "plan pears b soup").words().contains(unwrapped("""
    Brambles Motes
    1 March pears 8 17 15 4 7 2
    The plan stops at sitting 2 (April), where berries would be off the menu.
    """))
}

test "barley and soup that are kept apart are a lunch each" {
  line = each(
    "plan pears barley then soup",
    "plan pears barley and soup",
    "plan pears > barley > soup",
    "plan pears;barley;soup",
    "plan pears bar then s",
    "plan pears barley soup soup",
  )
  var game = Game.new()
  expect reply(edit game, line).words().contains(unwrapped("""
    Brambles Motes
    1 March pears 8 17 15 4 7 2
    2 April soup 7 19 13 3 6 6
    3 May soup 6 21 11 2 5 10
    The Rumbles' petition would be missed, with 11 seats.
    Then at sitting 4
    """))
}

test "barley then soup plans the two soups that the Motes need in January" {
  var game = game_after(spelled("p l p s b b n c n y"))
  expect reply(edit game, "plan barley then soup").words().contains(unwrapped("""
    11 January medicine 13 7 6 4 10 2
    11 January soup 11 9 5 3 8 6
    12 Late January soup 9 11 4 2 7 10
    The Motes would do the mending.
    """))
}

test "an order or a trial names soup once only if barley and soup are side by side" {
  var game = game_after([:pears])
  _ = game.answer("")
  before = copy game
  verb = each("", "try ")
  expect reply(edit game, "{verb}barley then soup n l y")
    .words()
    .starts_with("Point of order: you have named soup more than once.")
  expect reply(edit game, "{verb}bar soup n l y")
    .words()
    .contains("For one lunch of soup, write barley soup")
  expect game == before

  expect reply(edit game, "barley soup then n then l then y").words().contains(unwrapped("""
    Round 3: yogurt wins.
    lentils 25 Oodles 8, Rumbles 15, Motes 2
    yogurt 28 Pippins 17, Dollops 4, Brambles 7
    """))
  expect game.year.lunches == [:pears, :yogurt]
}
