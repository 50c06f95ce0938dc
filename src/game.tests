import ./chairs { year_of }

fn first_sitting() -> Game {
  var game = Game.new()
  _ = game.answer("")
  game
}

fn first_reply(line: Str) -> Text {
  var game = first_sitting()
  game.answer(line).lines[1]
}

test first_reply {
  "n p"   => "Point of order: you have left out lentils."
  "n p p" => "Point of order: you have named pears more than once."
  "n p s" => "Point of order: today's menu has no barley soup."
  "n p l" => "Round 1: pears win."
}

test "nothing but a whole order changes the year" {
  var game = first_sitting()
  _ = game.answer(
    each("", "help", "rules", "table", "why", "count", "try", "try n p l", "n", "n p l l", "pizza")
  )
  expect game == first_sitting()
}

test "no vote is held before its rankings have been shown" {
  var game = Game.new()
  expect game.answer("n p l").lines[1] == "The house isn't sitting just now."
  expect game == Game.new()
}

test "any line gets an answer" (line: Text) {
  var game = first_sitting()
  expect not game.answer(line).lines.is_empty()
}

test "a rehearsal shows the rounds that the real vote then has" {
  var game = first_sitting()
  rehearsed = game.answer("try l n p").lines
  expect game.answer("l n p").lines[..7] == rehearsed[..7]
}

test "leaving after the last vote still brings the letter" {
  var game = Game { year: year_of([]), stage: :recess([]) }
  expect game.answer("quit").lines.has("Dear Wren,")
  expect game.has_ended()
}
