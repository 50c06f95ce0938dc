// How petitions are presented, listed and settled in a game.
import ./chairs { all_six, pippins_tie, spelled, unwrapped, year_of }
import ./conversation { game_after, get_lunch, reply }
import ./dishes { Dish }
import ./game { Game }
import ./petitions { Petition }
import ./pleas

test "a petition is presented with its plain terms" {
  (held, terms) = each(
    (0, "18 seats or more, counted after lunch at sitting 3 (May)."),
    (3, "berries at least twice, from today to sitting 6 (August), both included."),
    (4, "noodles at least twice, from today to sitting 9 (November), both included."),
    (6, "7 seats or more, counted after lunch at sitting 10 (December)."),
    (9, "more seats than any other family, counted after lunch at sitting 13 (February)."),
    (10, "at least 4 seats for every family, counted after lunch at sitting 14 (March Again)."),
  )
  var game = game_after(all_six[..held])
  expect reply(edit game, "").words().contains("present a petition. It asks for {terms}")
}

test "a petition is to come until its sitting opens" {
  (held, terms) = each((0, "18 seats or more"), (10, "at least 4 seats for every family"))
  var game = game_after(all_six[..held])
  expect reply(edit game, "petitions").words().contains("{terms}: to come")
  _ = game.answer("")
  expect reply(edit game, "petitions").words().contains("{terms}: open")
}

test "a petition that's out of reach isn't missed until its due lunch" {
  var game = game_after(spelled("p s"))
  expect reply(edit game, "petitions").words().contains("18 seats or more: out of reach")
  _ = get_lunch(edit game, :lentils)
  expect reply(edit game, "petitions").words().contains("18 seats or more: missed, with 17 seats")
}

// What's said of a petition after the last of these lunches, as far as the family's answer.
fn verdict_after(lunches: [Dish]) -> Text? {
  var game = game_after(lunches[..lunches.size - 1])
  verdict =
    try get_lunch(edit game, lunches[lunches.size - 1]).words().cut_text("' petition, for ").1
  verdict.cut('.').0
}

test verdict_after {
  spelled("l l s") => "18 seats or more, is granted, with 18 seats"
  spelled("p l s") => "18 seats or more, is missed, with 17 seats"
  spelled("p s")   => none
  all_six[..6]     => "berries at least twice, is granted, with 2 lunches in its span"
  pippins_tie[..9] => "noodles at least twice, is missed, with 1 lunch in its span"
  all_six[..10]    => "7 seats or more, is granted, with 7 seats"
  pippins_tie      =>
    "more seats than any other family, is missed, with 11 seats to the largest other family's 11"
  all_six          => "at least 4 seats for every family, is granted, with 4 seats for the smallest family"
}

test "after the last vote, all six petitions are settled" {
  var game = game_after(all_six)
  expect reply(edit game, "petitions").words().count(": granted, with") == 6
}

test "each family pleads once and answers once, in its own voice and on its own days" {
  var game = Game.new()
  lunches = each(all_six, year_of([:noodles]).lunches, pippins_tie + [:soup])
  for index, dish in lunches {
    opening = reply(edit game, "").words()
    outcome = get_lunch(edit game, dish).words()
    for petition in Petition.all {
      plea = "{petition.family.title}: {unwrapped(pleas.plea(petition))}"
      expect opening.contains(plea) == (index + 1 == petition.presented)
      for is_granted in [true, false] {
        answer = "{petition.family.title}: {unwrapped(pleas.answer(petition, is_granted))}"
        expect outcome.contains(answer)
          == (index + 1 == petition.due and is_granted == game.year.has_granted(petition))
      }
    }
  }
}
