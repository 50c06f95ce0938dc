// Studying a vote, during its sitting or before it.
import ./chairs { all_six, spelled }
import ./conversation { Reply, first_sitting, game_after, recess_prompt, reply }
import ./families { Family }
import ./game { Game }
import ./page { Page }
import ./reasons

// Studying in a recess has to change nothing, and name the coming sitting. Returns what follows.
fn studied(edit game: Game, line: Str, sitting: Str) -> List<Text> {
  before = copy game
  Reply { lines, prompt } = reply(edit game, line)
  expect game == before and prompt == recess_prompt
  expect lines[..2] == ["The Clerk turns ahead to sitting {sitting}.", ""]
  copy lines[2..]
}

test "a rehearsal shows the rounds that the real vote then has" {
  var game = first_sitting()
  rehearsed = reply(edit game, "try l n p").lines
  expect reply(edit game, "l n p").lines[..6] == rehearsed[..6]
}

test "why by itself gives every family's reasons" {
  var game = first_sitting()
  printed = reply(edit game, "why").lines
  family = each(Family.all)
  var own = Page.new()
  reasons.give_reasons(edit own, family, [:noodles, :pears, :lentils])
  expect ("\n" + printed.join("\n")).contains(own.lines.join("\n"))
}

test "the first vote can be studied before its sitting opens" {
  var game = Game.new(), unstudied = Game.new()
  expect studied(edit game, "table", "1 (March)") == [
    "  Family  Seats  Ranking, best first (+ seats gained if that dish wins)",
    "  Oodles      9  noodles+6 > lentils+2 > pears",
    "  Pippins    13  pears+4   > noodles   > lentils",
    "  Rumbles    13  lentils+4 > pears+2   > noodles",
    "  Dollops     5  noodles   > lentils   > pears",
    "  Brambles    8  noodles   > lentils   > pears",
    "  Motes       3  noodles   > lentils   > pears",
    "",
    "The Clerk murmurs that they could be led to noodles, pears or lentils.",
  ]
  expect studied(edit game, "count", "1 (March)") == [
    "The Clerk counts heads, or what pass for them.",
    "  noodles would beat lentils  38 to 13",
    "  pears   would beat noodles  26 to 25",
    "  lentils would beat pears    38 to 13",
  ]
  expect reply(edit game, "petitions").words().contains("Rumbles 18 seats or more: to come")
  expect reply(edit game, "") == reply(edit unstudied, "")
}

test "an order that's tried between sittings has the same rounds at the vote" {
  var game = game_after([:pears])
  expect studied(edit game, "table", "2 (April)")[1..] == [
    "  Oodles      8  noodles+6 > lentils+2 > soup      > yogurt",
    "  Pippins    17  soup+2    > yogurt    > noodles   > lentils",
    "  Rumbles    15  lentils+4 > soup      > yogurt    > noodles",
    "  Dollops     4  yogurt+4  > noodles   > lentils   > soup",
    "  Brambles    7  yogurt+2  > soup      > noodles   > lentils",
    "  Motes       2  soup+4    > noodles   > lentils   > yogurt",
    "",
    "The Clerk murmurs that they could be led to soup, noodles, lentils or yogurt.",
  ]

  trial = studied(edit game, "try s y l n", "2 (April)")
  expect trial == [
    "Round 1: soup wins.",
    "  soup     42  Oodles 8, Pippins 17, Rumbles 15, Motes 2",
    "  yogurt   11  Dollops 4, Brambles 7",
    "Round 2: lentils win.",
    "  soup     26  Pippins 17, Brambles 7, Motes 2",
    "  lentils  27  Oodles 8, Rumbles 15, Dollops 4",
    "Round 3: noodles win.",
    "  lentils  15  Rumbles 15",
    "  noodles  38  Oodles 8, Pippins 17, Dollops 4, Brambles 7, Motes 2",
    "",
    "So it would be noodles. The Clerk rubs it out again.",
  ]

  _ = game.answer("")
  expect reply(edit game, "s y l n").lines[..10] == trial[..10]
  expect game.year.lunches == [:pears, :noodles]
}

test "between sittings, why gives the reasons for the coming dishes and nothing else" {
  var game = game_after([:pears])
  expect studied(edit game, "why motes", "2 (April)") == [
    "The Motes. They do the mending, and would rather you didn't look.",
    "  1. soup     (the barley has a sort of thread in it. it's what we darn with.)",
    "  2. noodles  (they sometimes come in broth. it's nice to be reminded.)",
    "  3. lentils  (they're small too.)",
    "  4. yogurt   (it's full of new people.)",
  ]

  var in_sitting = first_sitting()
  expect reply(edit game, "why toast").lines == reply(edit in_sitting, "why toast").lines
}

test "between sittings, a bad trial is refused, and the menu is called by its month" {
  var game = game_after([:pears])
  (line, reason) = each(
    ("try s n", "you have left out lentils and yogurt"),
    ("try p n l y", "April's menu has no pears"),
    ("try s s n l y", "you have named soup more than once"),
    ("try", "you have left out soup, noodles, lentils and yogurt"),
  )
  expect studied(edit game, line, "2 (April)") == ["Point of order: {reason}."]
  expect reply(edit game, "s y l n")
    == Reply { lines: ["The house isn't sitting just now."], prompt: recess_prompt }
  expect reply(edit game, "calendar").words().count(" had ") == 1
}

test "studying shows when every order would end in the same dish" {
  var game = game_after(spelled("n n n"))
  rankings = studied(edit game, "table", "4 (June)")
  expect rankings[1..7].map(row => row[12..15].trim()).join(" ") == "27 8 8 2 5 1"
  expect rankings.last() == "The Clerk sighs. With these seats, every order ends in berries."

  trial = studied(edit game, "try b s p l", "4 (June)")
  for index, (ayes, noes) in [(32, 19), (32, 19), (40, 11)] {
    expect trial[3 * index] == "Round {index + 1}: berries win."
    expect trial[3 * index + 1][10..13] == " {ayes}" and trial[3 * index + 2][10..13] == " {noes}"
  }
}

test "a coming season is explained before any number that depends on it" {
  var game = game_after(all_six[..10])
  line = each("table", "count", "try s n p y")
  in_recess = studied(edit game, line, "11 (January)")
  expect in_recess[..9] == [
    "The season will change the seats before that vote. The Clerk allows for it:",
    "",
    "  Oodles     25 -> 13  halved by the medicine",
    "  Pippins    13 ->  7  halved by the medicine",
    "  Rumbles    11 ->  6  halved by the medicine",
    "  Dollops     7 ->  4  halved by the medicine",
    "  Brambles   19 -> 10  halved by the medicine",
    "  Motes       3 ->  2  halved by the medicine",
    "",
  ]

  expect reply(edit game, "").words().contains("Dollops 7 -> 4 halved by the medicine")
  expect in_recess[9..] == reply(edit game, line).lines
}

test "an answer that shows no seats leaves the season out" {
  var game = game_after(all_six[..10])
  expect studied(edit game, "why motes", "11 (January)")[0].starts_with("The Motes.")
  expect studied(edit game, "try c", "11 (January)")
    == ["Point of order: January's menu has no cake."]
}

test "after the last vote there's nothing to study, and Enter still brings the same letter" {
  var game = game_after(all_six)
  var unstudied = copy game
  for line in ["table", "count", "why", "why motes", "try s n p l c", "try", "try y"] {
    expect reply(edit game, line)
      == Reply { lines: ["There are no votes left to study."], prompt: recess_prompt }
  }

  expect reply(edit game, "s n p l c")
    == Reply { lines: ["The house isn't sitting just now."], prompt: recess_prompt }
  written = reply(edit game, "").lines
  expect written.has("Dear Wren,") and written == reply(edit unstudied, "").lines
}
