// What the welcome, help and the rules tell the player.
import ./chairs { unwrapped }
import ./conversation { first_sitting, reply }
import ./game { Game }

test "between sittings, help and the rules can be read without going on" {
  var game = Game.new()
  (line, words) = each(("help", "See this list again."), ("rules", "Standing Orders"))
  expect reply(edit game, line).lines.any(printed => printed.contains(words))
  expect game == Game.new()
}

test "a question mark prints just what help does" {
  var game = each(Game.new(), first_sitting())
  expect reply(edit game, "?") == reply(edit game, "help")
}

test "help lists the ways to look ahead" {
  var game = Game.new()
  command = each("petitions", "calendar", "plan")
  expect reply(edit game, "help").lines.any(line => line.starts_with("  {command} "))
}

test "help says that exit leaves too" {
  var game = Game.new()
  expect reply(edit game, "help").words().contains("quit, or exit Leave. The year isn't saved.")
}

test "the welcome and help say what works between sittings" {
  var game = Game.new()
  said = unwrapped(each(game.welcome().lines, reply(edit game, "help").lines).join(" "))
  expect said.contains("Between sittings, you can do all of this except hold the vote.")
  expect said.contains("Study the coming vote with table, count, try and why")
}

test "the Standing Orders explain petitions" {
  var game = Game.new()
  rules = reply(edit game, "rules").words()
  expect rules.contains("9. Each family presents one petition.")
  expect rules.contains("10. Until it's settled, a petition is open if some orders from here on")
}
