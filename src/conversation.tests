// Ways of talking to a game, for the other tests to share.
import ./chairs { order_for, unwrapped }
import ./clerk
import ./dishes { Dish }
import ./game { Game }

// An answer, without the blank lines that set off its two parts. A game's last has no prompt.
pub data Reply { lines: List<Text>, prompt: Text? }

// Returns the words that come before the prompt, however they were laid out.
pub fn Reply.words(self) -> Text { unwrapped(@lines.join(" ")) }

pub const recess_prompt = "Press Enter to go on."

pub fn reply(edit game: Game, line: Str) -> Reply {
  var lines = game.answer(line).lines, prompt: Text? = none
  expect lines.first() == ""
  if not game.has_ended {
    prompt = lines.pop()
    expect lines.pop() == ""
  }

  if not lines.is_empty() { _ = lines.remove(0) }
  Reply { lines, prompt }
}

// Opens the next sitting and gets this lunch. Returns what was printed after the vote.
pub fn get_lunch(edit game: Game, dish: Dish) -> Reply {
  _ = game.answer("")
  outcome = reply(edit game, clerk.names(order_for(game.year, [dish])))
  expect game.year.lunches.last() == dish
  outcome
}

// Returns the game in the recess that follows these lunches.
pub fn game_after(lunches: [Dish]) -> Game {
  var game = Game.new()
  for dish in lunches { _ = get_lunch(edit game, dish) }
  game
}

pub fn first_sitting() -> Game {
  var game = Game.new()
  _ = game.answer("")
  game
}
