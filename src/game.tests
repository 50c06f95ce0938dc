import ./calendar { sittings }
import ./chairs { all_six, order_numbered, spelled, unwrapped, year_of }
import ./conversation { Reply, first_sitting, game_after, recess_prompt, reply }
import ./petitions { Petition }

test "a whole order holds the vote" {
  var game = first_sitting()
  expect reply(edit game, "n p l").lines[0] == "Round 1: pears win."
}

test "nothing but a whole order changes the year" {
  var game = first_sitting()
  _ = game.answer(
    each("", "help", "rules", "table", "why", "count", "try", "try n p l", "n", "n p l l", "pizza")
  )
  expect game == first_sitting()
}

test "next does what Enter does" {
  var game = Game.new()
  _ = game.answer("next")
  expect game == first_sitting()
}

test "any line gets an answer" (line: Text) {
  var game = first_sitting()
  expect reply(edit game, line) != Reply { lines: [], prompt: none }
}

test "a rehearsal shows the rounds that the real vote then has" {
  var game = first_sitting()
  rehearsed = reply(edit game, "try l n p").lines
  expect reply(edit game, "l n p").lines[..6] == rehearsed[..6]
}

test "leaving after the last vote still brings the letter" {
  var game = Game { year: year_of([]) }
  expect reply(edit game, "quit").lines.has("Dear Wren,")
  expect game.has_ended
}

test "why by itself gives every family's reasons" {
  var game = first_sitting()
  printed = reply(edit game, "why").lines
  family = each(Family.all)
  var own = Page.new()
  reasons.give_reasons(edit own, family, [:noodles, :pears, :lentils])
  expect ("\n" + printed.join("\n")).contains(own.lines.join("\n"))
}

test "each sitting has its own scene and speeches, and the story of the dish that won" (
  numbers: [u8; 14],
) {
  var game = Game.new()
  for index, sitting in sittings {
    opening = reply(edit game, "").words()
    expect opening.contains("{sitting.heading} ({index + 1} of 14)")
    expect opening.contains(unwrapped(sitting.scene))
    for (family, speech) in sitting.speeches {
      expect opening.contains("{family.title}: {unwrapped(speech)}")
    }

    order = clerk.names(order_numbered(game.year, numbers[index]))
    outcome = reply(edit game, order).words()
    for (dish, story) in sitting.lunches {
      expect outcome.contains(unwrapped(story)) == (dish == game.year.lunches[index])
    }
  }
}

test "a plan shows each step, and stops at a dish that's out of reach" {
  var game = first_sitting()
  plan = reply(edit game, "plan n n n pears")
  expect plan.lines == [
    "The Clerk takes up a pencil. This is only supposing, and changes nothing.",
    "",
    "  Seats after                   Oodles Pippins Rumbles Dollops Brambles Motes",
    "   1  March         noodles         15      11      11       4        7     2",
    "   2  April         noodles         21       9       9       3        6     1",
    "   3  May           noodles         27       8       8       2        5     1",
    "        The Rumbles' petition would be missed, with 8 seats.",
    "",
    "The plan stops at sitting 4 (June), where pears would be on the menu but out",
    "of reach. There, only berries would be within reach.",
  ]
  expect plan.prompt == "In what order, Chair? Name noodles, pears and lentils."
  expect game == first_sitting()
}

test "a plan stops at once if its first dish is off the menu" {
  var game = first_sitting()
  expect reply(edit game, "plan soup").words().contains(unwrapped("""
    changes nothing. The plan stops at sitting 1 (March), where soup would be off the menu. There,
    noodles, pears and lentils would be within reach.
    """))
}

test "a plan shows a season only until it has been announced" {
  var game = game_after(all_six[..10])
  steps = unwrapped("""
    11 January soup 11 9 5 3 8 6
    12 Late January soup 9 11 4 2 7 10
    The Motes would do the mending.
    Then at sitting 13 (February), noodles, pears, lentils and yogurt would be within reach.
    """)
  expect reply(edit game, "plan soup soup")
    .words()
    .contains("Motes 11 January medicine 13 7 6 4 10 2 {steps}")
  expect reply(edit game, "").words().contains("Dollops 7 -> 4 halved by the medicine")
  expect reply(edit game, "plan soup soup").words().contains("Brambles Motes {steps}")
}

test "one plan, made before the first sitting, foretells the year that grants all six" {
  var game = Game.new()
  plan = reply(edit game, "plan {clerk.names(all_six)}").words()
  expect Petition.all.all(each => plan.contains("{each.family.title}' petition would be granted"))
  expect plan.contains("soup 9 11 4 2 7 10 The Motes would do the mending.")
  expect plan.contains("14 March Again cake 11 18 9 4 9 11")
  expect plan.contains("That would be the last lunch of the year.")
}

test "looking ahead works in a sitting or a recess, and changes nothing" {
  var game = game_after(all_six[..each(0, 10, 14)])
  if not game.year.is_over() and each(true, false) { _ = game.answer("") }
  before = copy game
  reply = reply(
    edit game,
    each("petitions", "calendar", "plan p", "plan s s", "plan", "plan toast"),
  ).words()
  expect not reply.contains("isn't sitting") and game == before
}

// Studying in a recess has to change nothing, and name the coming sitting. Returns what follows.
fn studied(edit game: Game, line: Str, sitting: Str) -> List<Text> {
  before = copy game
  Reply { lines, prompt } = reply(edit game, line)
  expect game == before and prompt == recess_prompt
  expect lines[..2] == ["The Clerk turns ahead to sitting {sitting}.", ""]
  copy lines[2..]
}

test "the first vote can be studied before its sitting opens" {
  var game = Game.new(), unstudied = Game.new()
  expect studied(edit game, "table", "1 (March)") == [
    "  Family  Seats  Ranking, best first (+ seats gained if that dish wins)",
    "  Oodles      9  noodles+6 > lentils+2 > pears",
    "  Pippins    13  pears+4   > noodles   > lentils",
    "  Rumbles    13  lentils+4 > pears+2   > noodles",
    "  Dollops     5  noodles   > lentils   > pears",
    "  Brambles    8  noodles   > lentils   > pears",
    "  Motes       3  noodles   > lentils   > pears",
    "",
    "The Clerk murmurs that they could be led to noodles, pears or lentils.",
  ]
  expect studied(edit game, "count", "1 (March)") == [
    "The Clerk counts heads, or what pass for them.",
    "  noodles would beat lentils  38 to 13",
    "  pears   would beat noodles  26 to 25",
    "  lentils would beat pears    38 to 13",
  ]
  expect reply(edit game, "petitions").words().contains("Rumbles 18 seats or more: to come")
  expect reply(edit game, "") == reply(edit unstudied, "")
}

test "an order that's tried between sittings has the same rounds at the vote" {
  var game = game_after([:pears])
  expect studied(edit game, "table", "2 (April)")[1..] == [
    "  Oodles      8  noodles+6 > lentils+2 > soup      > yogurt",
    "  Pippins    17  soup+2    > yogurt    > noodles   > lentils",
    "  Rumbles    15  lentils+4 > soup      > yogurt    > noodles",
    "  Dollops     4  yogurt+4  > noodles   > lentils   > soup",
    "  Brambles    7  yogurt+2  > soup      > noodles   > lentils",
    "  Motes       2  soup+4    > noodles   > lentils   > yogurt",
    "",
    "The Clerk murmurs that they could be led to soup, noodles, lentils or yogurt.",
  ]

  trial = studied(edit game, "try s y l n", "2 (April)")
  expect trial == [
    "Round 1: soup wins.",
    "  soup     42  Oodles 8, Pippins 17, Rumbles 15, Motes 2",
    "  yogurt   11  Dollops 4, Brambles 7",
    "Round 2: lentils win.",
    "  soup     26  Pippins 17, Brambles 7, Motes 2",
    "  lentils  27  Oodles 8, Rumbles 15, Dollops 4",
    "Round 3: noodles win.",
    "  lentils  15  Rumbles 15",
    "  noodles  38  Oodles 8, Pippins 17, Dollops 4, Brambles 7, Motes 2",
    "",
    "So it would be noodles. The Clerk rubs it out again.",
  ]

  _ = game.answer("")
  expect reply(edit game, "s y l n").lines[..10] == trial[..10]
  expect game.year.lunches == [:pears, :noodles]
}

test "between sittings, why gives the reasons for the coming dishes and nothing else" {
  var game = game_after([:pears])
  expect studied(edit game, "why motes", "2 (April)") == [
    "The Motes. They do the mending, and would rather you didn't look.",
    "  1. soup     (the barley has a sort of thread in it. it's what we darn with.)",
    "  2. noodles  (they sometimes come in broth. it's nice to be reminded.)",
    "  3. lentils  (they're small too.)",
    "  4. yogurt   (it's full of new people.)",
  ]

  var in_sitting = first_sitting()
  expect reply(edit game, "why toast").lines == reply(edit in_sitting, "why toast").lines
}

test "between sittings, a bad trial is refused, and the menu is called by its month" {
  var game = game_after([:pears])
  (line, reason) = each(
    ("try s n", "you have left out lentils and yogurt"),
    ("try p n l y", "April's menu has no pears"),
    ("try s s n l y", "you have named soup more than once"),
    ("try", "you have left out soup, noodles, lentils and yogurt"),
  )
  expect studied(edit game, line, "2 (April)") == ["Point of order: {reason}."]
  expect reply(edit game, "s y l n")
    == Reply { lines: ["The house isn't sitting just now."], prompt: recess_prompt }
  expect reply(edit game, "calendar").words().count(" had ") == 1
}

test "studying shows when every order would end in the same dish" {
  var game = game_after(spelled("n n n"))
  rankings = studied(edit game, "table", "4 (June)")
  expect rankings[1..7].map(row => row[12..15].trim()).join(" ") == "27 8 8 2 5 1"
  expect rankings.last() == "The Clerk sighs. With these seats, every order ends in berries."

  trial = studied(edit game, "try b s p l", "4 (June)")
  for index, (ayes, noes) in [(32, 19), (32, 19), (40, 11)] {
    expect trial[3 * index] == "Round {index + 1}: berries win."
    expect trial[3 * index + 1][10..13] == " {ayes}" and trial[3 * index + 2][10..13] == " {noes}"
  }
}

test "after the last vote there's nothing to study, and Enter still brings the same letter" {
  var game = game_after(all_six)
  var unstudied = copy game
  for line in ["table", "count", "why", "why motes", "try s n p l c", "try", "try y"] {
    expect reply(edit game, line)
      == Reply { lines: ["There are no votes left to study."], prompt: recess_prompt }
  }

  expect reply(edit game, "s n p l c")
    == Reply { lines: ["The house isn't sitting just now."], prompt: recess_prompt }
  written = reply(edit game, "").lines
  expect written.has("Dear Wren,") and written == reply(edit unstudied, "").lines
}

test "a coming season is explained before any number that depends on it" {
  var game = game_after(all_six[..10])
  line = each("table", "count", "try s n p y")
  in_recess = studied(edit game, line, "11 (January)")
  expect in_recess[..9] == [
    "The season will change the seats before that vote. The Clerk allows for it:",
    "",
    "  Oodles     25 -> 13  halved by the medicine",
    "  Pippins    13 ->  7  halved by the medicine",
    "  Rumbles    11 ->  6  halved by the medicine",
    "  Dollops     7 ->  4  halved by the medicine",
    "  Brambles   19 -> 10  halved by the medicine",
    "  Motes       3 ->  2  halved by the medicine",
    "",
  ]

  expect reply(edit game, "").words().contains("Dollops 7 -> 4 halved by the medicine")
  expect in_recess[9..] == reply(edit game, line).lines
}

test "an answer that shows no seats leaves the season out" {
  var game = game_after(all_six[..10])
  expect studied(edit game, "why motes", "11 (January)")[0].starts_with("The Motes.")
  expect studied(edit game, "try c", "11 (January)")
    == ["Point of order: January's menu has no cake."]
}

test "barley and soup side by side are one lunch, and so is either by itself" {
  line = each(
    "plan lentils barley soup lentils",
    "plan lentils barley, soup, lentils",
    "plan lentils barley s lentils",
    "plan lentils bar lentils",
  )
  var game = Game.new()
  expect reply(edit game, line).words().contains(unwrapped("""
    Brambles Motes
    1 March lentils 11 11 17 4 7 2
    2 April soup 9 13 15 3 6 6
    3 May lentils 11 11 19 2 5 5
    The Rumbles' petition would be granted, with 19 seats.
    Then at sitting 4
    """))
}

test "b beside soup is berries, and then soup" {
  var game = Game.new()
  expect reply(edit game, "plan pears b soup").words().contains(unwrapped("""
    Brambles Motes
    1 March pears 8 17 15 4 7 2
    The plan stops at sitting 2 (April), where berries would be off the menu.
    """))
}

test "barley and soup that are kept apart are a lunch each" {
  line = each(
    "plan pears barley then soup",
    "plan pears barley and soup",
    "plan pears > barley > soup",
    "plan pears;barley;soup",
    "plan pears bar then s",
    "plan pears barley soup soup",
  )
  var game = Game.new()
  expect reply(edit game, line).words().contains(unwrapped("""
    Brambles Motes
    1 March pears 8 17 15 4 7 2
    2 April soup 7 19 13 3 6 6
    3 May soup 6 21 11 2 5 10
    The Rumbles' petition would be missed, with 11 seats.
    Then at sitting 4
    """))
}

test "barley then soup plans the two soups that the Motes need in January" {
  var game = game_after(spelled("p l p s b b n c n y"))
  expect reply(edit game, "plan barley then soup").words().contains(unwrapped("""
    11 January medicine 13 7 6 4 10 2
    11 January soup 11 9 5 3 8 6
    12 Late January soup 9 11 4 2 7 10
    The Motes would do the mending.
    """))
}

test "an order or a trial names soup once only if barley and soup are side by side" {
  var game = game_after([:pears])
  _ = game.answer("")
  before = copy game
  verb = each("", "try ")
  expect reply(edit game, "{verb}barley then soup n l y")
    .words()
    .starts_with("Point of order: you have named soup more than once.")
  expect reply(edit game, "{verb}bar soup n l y")
    .words()
    .contains("For one lunch of soup, write barley soup")
  expect game == before

  expect reply(edit game, "barley soup then n then l then y").words().contains(unwrapped("""
    Round 3: yogurt wins.
    lentils 25 Oodles 8, Rumbles 15, Motes 2
    yogurt 28 Pippins 17, Dollops 4, Brambles 7
    """))
  expect game.year.lunches == [:pears, :yogurt]
}

test "quit and exit adjourn the house at once" {
  var game = each(Game.new(), first_sitting(), game_after([:pears]))
  expect reply(edit game, each("quit", "exit", "EXIT"))
    .words()
    .starts_with("The house is adjourned.")
  expect game.has_ended
}

test "after the last vote and a q, Enter, quit or exit still brings the letter" {
  var game = game_after(all_six)
  expect not reply(edit game, "q").lines.has("Dear Wren,")
  expect reply(edit game, each("", "quit", "exit")).lines.has("Dear Wren,")
}

test "during a sitting, Enter and next only ask for the order again" {
  var game = first_sitting()
  expect reply(edit game, each("", "next"))
    == Reply { lines: [], prompt: "In what order, Chair? Name noodles, pears and lentils." }
}

test "a plan that stops at once has a row only for a season that's still to be announced" {
  var game = game_after(spelled("p l p s"))
  pencil = "The Clerk takes up a pencil. This is only supposing, and changes nothing."
  rows = "Seats after Oodles Pippins Rumbles Dollops Brambles Motes 5 July berry glut 8 21 18 1 7 5"
  stop = unwrapped("""
    The plan stops at sitting 5 (July), where soup would be off the menu. There, noodles, pears,
    lentils and berries would be within reach.
    """)
  expect reply(edit game, "plan soup").words().starts_with("{pencil} {rows} {stop}")
  _ = game.answer("")
  expect reply(edit game, "plan soup").words().starts_with("{pencil} {stop}")
}
