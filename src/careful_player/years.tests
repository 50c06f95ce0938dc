// A careful player, who knows only the Standing Orders and what is printed. They foresee each round
// and each change of seats with a pencil, and use none of the game's own counting.
import ../chairs { all_six }
import ../game { Game }
import ./checks {
  check_count, check_letter, check_night, check_pending, check_reach, check_rounds, check_verdict,
  check_why,
}
import ./pencil { all_orders, at_lunch, changed, season_after }
import ./replays { replay_with_plans, replay_with_study }
import ./screen {
  Bench, Day, Rules, menu_of, read_answer, read_benches, read_changes, read_rules, seating, title,
}

// Plays the sitting that follows these days, and checks each answer as it comes.
fn play_sitting(
  edit game: Game,
  rules: Rules,
  days: [Day],
  choose: fn(Int, [Bench]) -> List<Text>,
) -> Day {
  opening = read_answer(edit game, "")
  benches = read_benches(opening)
  by_season = season_after(rules, days)
  expect read_changes(opening) == by_season
  if days.last() is some(previous) {
    expect seating(benches) == seating(changed(previous.after_lunch, by_season))
  }

  check_reach(opening, benches)
  check_count(read_answer(edit game, "count"), benches)
  expect read_benches(read_answer(edit game, "table")) == benches
  for bench in benches {
    check_why(read_answer(edit game, "why {bench.family}"), bench)
  }

  order = choose(days.size + 1, benches)
  rehearsal = read_answer(edit game, "try {order.join(" ")}")
  lunch = check_rounds(rehearsal, benches, order)
  expect rehearsal.join(" ").contains("So it would be {title(lunch)}.")

  outcome = read_answer(edit game, order.join(" "))
  by_lunch = benches.map(bench => at_lunch(bench, rules, lunch))
  expect check_rounds(outcome, benches, order) == lunch
  expect outcome.join(" ").contains("hankering for {title(lunch)}.")
  expect read_changes(outcome) == by_lunch

  Day { opening, benches, order, outcome, lunch, after_lunch: changed(benches, by_lunch) }
}

// Plays a year, checks what can only be judged in hindsight, and then replays it twice. `choose`
// gives the order for each sitting, from its number and its rankings.
fn check_year(choose: fn(Int, [Bench]) -> List<Text>) {
  var game = Game.new(), days = List<Day>()
  rules = read_rules(read_answer(edit game, "rules"))
  for _ in 1..=14 { days.push(play_sitting(edit game, rules, days, choose)) }
  letter = read_answer(edit game, "")
  expect game.has_ended

  mender = check_night(rules, days)
  check_letter(letter, days.map(day => day.lunch), mender)
  for sitting in 1..=14 {
    check_pending(rules, days, sitting)
    _ = check_verdict(days, sitting)
  }

  replay_with_plans(days, mender)
  replay_with_study(rules, days, letter)
}

test "a careful player foresees every number in the year" (picks: [[u8; 5]; 14]) {
  check_year((sitting, benches) => {
    var unnamed = menu_of(benches), order = List<Text>()
    for pick in picks[sitting - 1][..unnamed.size] {
      order.push(unnamed.remove(Int(pick) % unnamed.size))
    }

    order
  })
}

// Random orders seldom let one dish take over, or keep the Motes going, so these years do.
test "a careful player foresees a year spent on one dish" {
  wish = each("noodles", "pears", "lentils", "yogurt", "berries", "soup", "cake")
  check_year((_, benches) => {
    orders = all_orders(benches)
    (orders.first_where(order => order.winner == wish) else orders[0]).dishes
  })
}

// Random orders seldom grant the later petitions.
test "a careful player foresees the year that grants all six petitions" {
  check_year((sitting, benches) => {
    order = all_orders(benches).first_where(each => each.winner == all_six[sitting - 1].name)
    (order else panic("each of those lunches is within reach")).dishes
  })
}
