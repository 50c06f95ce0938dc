import ./calendar { sittings }
import ./chairs { order_numbered, unwrapped, year_of }

fn first_sitting() -> Game {
  var game = Game.new()
  _ = game.answer("")
  game
}

fn first_reply(line: Str) -> Text {
  var game = first_sitting()
  game.answer(line).lines[1]
}

test first_reply {
  "n p"   => "Point of order: you have left out lentils."
  "n p p" => "Point of order: you have named pears more than once."
  "n p s" => "Point of order: today's menu has no barley soup."
  "n p l" => "Round 1: pears win."
  "why x" => "No family answers to that name. Type why by itself to hear from them all."
}

test "nothing but a whole order changes the year" {
  var game = first_sitting()
  _ = game.answer(
    each("", "help", "rules", "table", "why", "count", "try", "try n p l", "n", "n p l l", "pizza")
  )
  expect game == first_sitting()
}

test "no vote is held before its rankings have been shown" {
  var game = Game.new()
  expect game.answer("n p l").lines[1] == "The house isn't sitting just now."
  expect game == Game.new()
}

test "between sittings, the other commands do nothing" {
  var game = first_sitting()
  _ = game.answer("n p l")
  recess = copy game
  line = each("count", "table", "why", "why motes", "try s n l y", "s n l y")
  expect game.answer(line).lines[1] == "The house isn't sitting just now."
  expect game == recess
}

test "between sittings, help and the rules can be read without going on" {
  var game = Game.new()
  (line, words) = each(("help", "See this list again."), ("rules", "Standing Orders"))
  expect game.answer(line).lines.any(printed => printed.contains(words))
  expect game == Game.new()
}

test "next does what Enter does" {
  var game = Game.new()
  _ = game.answer("next")
  expect game == first_sitting()
}

test "any line gets an answer" (line: Text) {
  var game = first_sitting()
  expect not game.answer(line).lines.is_empty()
}

test "a rehearsal shows the rounds that the real vote then has" {
  var game = first_sitting()
  rehearsed = game.answer("try l n p").lines
  expect game.answer("l n p").lines[..7] == rehearsed[..7]
}

test "leaving after the last vote still brings the letter" {
  var game = Game { year: year_of([]), stage: :recess([]) }
  expect game.answer("quit").lines.has("Dear Wren,")
  expect game.has_ended()
}

test "why by itself gives every family's reasons" {
  var game = first_sitting()
  printed = game.answer("why").lines
  family = each(Family.all)
  var own = Page.new()
  reasons.give_reasons(edit own, family, [:noodles, :pears, :lentils])
  expect printed.join("\n").contains(own.lines.join("\n"))
}

test "each sitting has its own scene and speeches, and the story of the dish that won" (
  numbers: [u8; 14],
) {
  var game = Game.new()
  for index, sitting in sittings {
    opening = unwrapped(game.answer("").lines.join(" "))
    expect opening.contains("{sitting.heading} ({index + 1} of 14)")
    expect opening.contains(unwrapped(sitting.scene))
    for (family, speech) in sitting.speeches {
      expect opening.contains("{family.title}: {unwrapped(speech)}")
    }

    order = clerk.names(order_numbered(game.year, numbers[index]))
    outcome = unwrapped(game.answer(order).lines.join(" "))
    for (dish, story) in sitting.lunches {
      expect outcome.contains(unwrapped(story)) == (dish == game.year.lunches[index])
    }
  }
}
