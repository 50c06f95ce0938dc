// Looking ahead in a game.
import ./chairs { all_six, spelled, unwrapped }
import ./clerk
import ./conversation { first_sitting, game_after, reply }
import ./game { Game }
import ./petitions { Petition }

test "a plan shows each step, and stops at a dish that's out of reach" {
  var game = first_sitting()
  plan = reply(edit game, "plan n n n pears")
  expect plan.lines == [
    "The Clerk takes up a pencil. This is only supposing, and changes nothing.",
    "",
    "  Seats after                   Oodles Pippins Rumbles Dollops Brambles Motes",
    "   1  March         noodles         15      11      11       4        7     2",
    "   2  April         noodles         21       9       9       3        6     1",
    "   3  May           noodles         27       8       8       2        5     1",
    "        The Rumbles' petition would be missed, with 8 seats.",
    "",
    "The plan stops at sitting 4 (June), where pears would be on the menu but out",
    "of reach. There, only berries would be within reach.",
  ]
  expect plan.prompt == "In what order, Chair? Name noodles, pears and lentils."
  expect game == first_sitting()
}

test "a plan stops at once if its first dish is off the menu" {
  var game = first_sitting()
  expect reply(edit game, "plan soup").words().contains(unwrapped("""
    changes nothing. The plan stops at sitting 1 (March), where soup would be off the menu. There,
    noodles, pears and lentils would be within reach.
    """))
}

test "a plan shows a season only until it has been announced" {
  var game = game_after(all_six[..10])
  steps = unwrapped("""
    11 January soup 11 9 5 3 8 6
    12 Late January soup 9 11 4 2 7 10
    The Motes would do the mending.
    Then at sitting 13 (February), noodles, pears, lentils and yogurt would be within reach.
    """)
  expect reply(edit game, "plan soup soup")
    .words()
    .contains("Motes 11 January medicine 13 7 6 4 10 2 {steps}")
  expect reply(edit game, "").words().contains("Dollops 7 -> 4 halved by the medicine")
  expect reply(edit game, "plan soup soup").words().contains("Brambles Motes {steps}")
}

test "a plan that stops at once has a row only for a season that's still to be announced" {
  var game = game_after(spelled("p l p s"))
  pencil = "The Clerk takes up a pencil. This is only supposing, and changes nothing."
  rows = "Seats after Oodles Pippins Rumbles Dollops Brambles Motes 5 July berry glut 8 21 18 1 7 5"
  stop = unwrapped("""
    The plan stops at sitting 5 (July), where soup would be off the menu. There, noodles, pears,
    lentils and berries would be within reach.
    """)
  expect reply(edit game, "plan soup").words().starts_with("{pencil} {rows} {stop}")
  _ = game.answer("")
  expect reply(edit game, "plan soup").words().starts_with("{pencil} {stop}")
}

test "one plan, made before the first sitting, foretells the year that grants all six" {
  var game = Game.new()
  plan = reply(edit game, "plan {clerk.names(all_six)}").words()
  expect Petition.all.all(each => plan.contains("{each.family.title}' petition would be granted"))
  expect plan.contains("soup 9 11 4 2 7 10 The Motes would do the mending.")
  expect plan.contains("14 March Again cake 11 18 9 4 9 11")
  expect plan.contains("That would be the last lunch of the year.")
}

test "looking ahead works in a sitting or a recess, and changes nothing" {
  var game = game_after(all_six[..each(0, 10, 14)])
  if not game.year.is_over() and each(true, false) { _ = game.answer("") }
  before = copy game
  said = reply(edit game, each("petitions", "calendar", "plan p", "plan s s", "plan", "plan toast"))
    .words()
  expect not said.contains("isn't sitting") and game == before
}
