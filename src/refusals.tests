// Lines that the game refuses, and what it says of each.
import ./chairs { all_six, unwrapped }
import ./clerk
import ./conversation { first_sitting, game_after, recess_prompt, reply }
import ./game { Game }

test "a bad order or an unknown family is refused, with the reason" {
  var game = first_sitting()
  (line, refusal) = each(
    ("n p", "Point of order: you have left out lentils."),
    ("n p p", "Point of order: you have named pears more than once."),
    ("n p s", "Point of order: today's menu has no barley soup."),
    ("why x", "No family answers to that name. Type why by itself to hear from them all."),
  )
  expect reply(edit game, line).lines == [refusal]
}

test "no vote is held before its rankings have been shown" {
  var game = Game.new()
  expect reply(edit game, "n p l").lines == ["The house isn't sitting just now."]
  expect game == Game.new()
}

test "between sittings, an order is refused" {
  var game = first_sitting()
  _ = game.answer("n p l")
  recess = copy game
  expect reply(edit game, "s n l y").lines == ["The house isn't sitting just now."]
  expect game == recess
}

test "a bad plan is refused whole, with the reason" {
  (held, line, reason) = each(
    (0, "plan", "That plan has no dishes."),
    (0, "plan n toast", "That plan has a word that isn't a dish."),
    (0, "plan" + " n".repeat(15), "That plan has 15 dishes, and the year has only 14 votes left."),
    (13, "plan c c", "That plan has 2 dishes, and the year has only 1 vote left."),
    (14, "plan n", "There are no votes left to plan for."),
  )
  var game = game_after(all_six[..held])
  refusal = reply(edit game, line).words()
  expect refusal.starts_with(reason) and not refusal.contains("pencil")
}

test "a plan that has a shortened barley beside soup is refused whole" {
  var game = Game.new()
  line = each(
    "plan lentils bar soup lentils",
    "plan lentils barle soup",
    "plan lentils ba s",
    "plan lentils Bar, Soup",
    "plan lentils bar. soup",
    "plan soup bar soup",
  )
  refusal = reply(edit game, line)
  expect refusal.words() == unwrapped("""
    The Clerk can't tell if that's one soup or two. For one lunch of soup, write barley soup in
    full, or just soup.
    """)
  expect refusal.prompt == recess_prompt and game == Game.new()
}

test "the earlier of two slips is the one named" {
  var game = Game.new()
  expect reply(edit game, "plan toast bar soup")
    .words()
    .starts_with("That plan has a word that isn't a dish.")
  expect reply(edit game, "plan bar soup toast")
    .words()
    .starts_with("The Clerk can't tell if that's one soup or two.")
}

test "a near miss of a command is refused, but fillers and full stops are ignored" {
  var game = each(Game.new(), first_sitting())
  expect reply(edit game, each("quit now", "why?", "why motes oodles"))
    .words()
    .starts_with(
      "The Clerk can't find that among the dishes or the commands. Type help for a list."
    )
  expect not game.has_ended
  expect reply(edit game, "then quit.").words().starts_with("The house is adjourned.")
  expect game.has_ended
}

test "q is refused at no cost, before, during or after a sitting, and after the last vote" {
  (held, is_sitting) = each((0, false), (0, true), (1, false), (14, false))
  var game = game_after(all_six[..held])
  if is_sitting { _ = game.answer("") }
  before = copy game
  refusal = reply(edit game, each("q", "Q", " q. ")).lines
  expect game == before
  expect refusal == ["The Clerk won't adjourn for one letter. Type quit to leave."]
}

test "a line that can't be read gets the same refusal after the last vote" {
  var game = game_after(all_six), unplayed = Game.new()
  for line in ["why toast", "try toast", "plan toast", "plan bar soup"] {
    expect reply(edit game, line) == reply(edit unplayed, line)
  }

  expect reply(edit game, "next").lines.has("Dear Wren,")
}

test "a year reads word for word the same with refused lines at every turn" {
  refused = ["q", "Q", "plan p bar soup", "try ba s", "bar soup", "barley then soup", "plan toast"]
  var game = Game.new(), undisturbed = Game.new()
  while not game.has_ended {
    for line in refused { _ = game.answer(line) }
    next = if game.year.is_in_session { clerk.names(game.year.sitting().menu()) } else { "" }
    expect reply(edit game, next) == reply(edit undisturbed, next)
  }

  expect game.year.is_over()
}
