// Opening a sitting, holding its vote, and leaving.
import ./calendar { sittings }
import ./chairs { all_six, order_numbered, unwrapped, year_of }
import ./conversation { Reply, first_sitting, game_after, reply }

test "next does what Enter does" {
  var game = Game.new()
  _ = game.answer("next")
  expect game == first_sitting()
}

test "during a sitting, Enter and next only ask for the order again" {
  var game = first_sitting()
  expect reply(edit game, each("", "next"))
    == Reply { lines: [], prompt: "In what order, Chair? Name noodles, pears and lentils." }
}

test "each sitting has its own scene and speeches, and the story of the dish that won" (
  numbers: [u8; 14],
) {
  var game = Game.new()
  for index, sitting in sittings {
    opening = reply(edit game, "").words()
    expect opening.contains("{sitting.heading} ({index + 1} of 14)")
    expect opening.contains(unwrapped(sitting.scene))
    for (family, speech) in sitting.speeches {
      expect opening.contains("{family.title}: {unwrapped(speech)}")
    }

    order = clerk.names(order_numbered(game.year, numbers[index]))
    outcome = reply(edit game, order).words()
    for (dish, story) in sitting.menu_stories {
      expect outcome.contains(unwrapped(story)) == (dish == game.year.lunches[index])
    }
  }
}

test "a whole order holds the vote" {
  var game = first_sitting()
  expect reply(edit game, "n p l").lines[0] == "Round 1: pears win."
}

test "nothing but a whole order changes the year" {
  var game = first_sitting()
  _ = game.answer(
    each("", "help", "rules", "table", "why", "count", "try", "try n p l", "n", "n p l l", "pizza")
  )
  expect game == first_sitting()
}

test "any line gets an answer" (line: Text) {
  var game = first_sitting()
  expect reply(edit game, line) != Reply { lines: [], prompt: none }
}

test "quit and exit adjourn the house at once" {
  var game = each(Game.new(), first_sitting(), game_after([:pears]))
  expect reply(edit game, each("quit", "exit", "EXIT"))
    .words()
    .starts_with("The house is adjourned.")
  expect game.has_ended
}

test "leaving after the last vote still brings the letter" {
  var game = Game { year: year_of([]) }
  expect reply(edit game, "quit").lines.has("Dear Wren,")
  expect game.has_ended
}

test "after the last vote and a q, Enter, quit or exit still brings the letter" {
  var game = game_after(all_six)
  expect not reply(edit game, "q").lines.has("Dear Wren,")
  expect reply(edit game, each("", "quit", "exit")).lines.has("Dear Wren,")
}
