// How the careful player compares each thing that was printed with their pencil.
import ./pencil { Wish, backs, votes, winners }
import ./screen { Bench, Day, Rules, menu_of, numbers_in, read_list, title }

// The Clerk has to name just the dishes that some order leads to.
pub fn check_reach(lines: [Text], benches: [Bench]) {
  reach = winners(benches)
  lead_in = if reach.size == 1 { "every order ends in " } else { "they could be led to " }
  expect read_list(lines.join(" "), lead_in, "or") == reach.sorted()
}

// The count has to give each pair once, with its votes.
pub fn check_count(lines: [Text], benches: [Bench]) {
  menu = menu_of(benches)
  expect lines.count(line => line.contains(" would ")) == menu.size * (menu.size - 1) / 2
  for dish in menu {
    for rival in menu.filter(other => other != dish) {
      ayes = votes(benches, dish, rival)
      noes = votes(benches, rival, dish)
      if ayes > noes {
        expect lines.has("{dish} would beat {rival} {ayes} to {noes}")
      }

      if ayes == noes {
        tie = "{ayes} to {noes} (the earlier stays on)"
        expect lines.has("{dish} would tie {rival} {tie}")
          or lines.has("{rival} would tie {dish} {tie}")
      }
    }
  }
}

// Each family has to explain the dishes in the order of its ranking.
pub fn check_why(lines: [Text], bench: Bench) {
  expect lines[1].starts_with("The {bench.family}.")
  for index, entry in bench.ranking {
    expect lines.any(line => line.starts_with("{index + 1}. {entry.0} "))
  }
}

// One side of a round, such as "pears 26 Pippins 13, Rumbles 13".
fn side(benches: [Bench], dish: Str, rival: Str) -> Text {
  backers = benches.filter(bench => backs(bench, dish, rival))
  names = backers.map(bench => " {bench.family} {bench.seats}").join(",")
  "{dish} {votes(benches, dish, rival)}{names}"
}

// Returns the winner.
pub fn check_rounds(lines: [Text], benches: [Bench], order: [Text]) -> Text {
  expect lines.count(line => line.starts_with("Round ")) == order.size - 1
  var holder = order[0]
  for round in 1..order.size {
    challenger = order[round]
    staying = votes(benches, holder, challenger)
    leaving = votes(benches, challenger, holder)
    at = lines.find_where(line => line.starts_with("Round {round}:")) else panic("no such round")
    expect lines[at + 1] == side(benches, holder, challenger)
    expect lines[at + 2] == side(benches, challenger, holder)
    if leaving > staying { holder = challenger }
    announced = if leaving == staying { "a tie, so {holder} stay" } else { "{holder} win" }
    expect lines[at].starts_with("Round {round}: {announced}")
  }

  holder
}

// Wren has to get better after the 12th lunch, and only then. Returns the mender.
pub fn check_night(rules: Rules, days: [Day]) -> Text {
  for held, day in days {
    expect day.outcome.join(" ").count("Wren feels better") == if held == 11 { 1 } else { 0 }
  }

  story = days[11].outcome.join(" ")
  benches = days[11].after_lunch
  motes = benches[5].seats
  if motes >= rules.motes_to_mend {
    expect story.contains("There are {motes} Motes.")
    expect story.contains("In the morning Wren feels better") and not story.contains("a week")
    return "Motes"
  }

  var mender = benches[0]
  for bench in benches[1..5] {
    if bench.seats > mender.seats { mender = bench }
  }

  expect story.contains("The Motes number {motes}, and it takes {rules.motes_to_mend}.")
  expect story.contains("pass their needles to the {mender.family}. The {mender.family} ")
  expect story.contains("It takes a week") and not story.contains("In the morning")
  mender.family
}

pub fn check_letter(lines: [Text], lunches: [Text], mender: Str) {
  expect lines.has("Dear Wren,")
  letter = lines.join(" ")
  expect letter.contains("It was the {mender} who mended")

  tallies = Set.of(lunches).keys().map(dish => match lunches.count(lunch => lunch == dish) {
    1 => "{title(dish)} once"
    2 => "{title(dish)} twice"
    count => "{title(dish)} {count} times"
  })

  expect read_list(letter, "We asked for ", "and") == tallies.sorted()
}

// The Clerk has to give a true line to each pending petition, and none to any other.
pub fn check_pending(rules: Rules, days: [Day], sitting: Int) {
  Day { opening, benches, .. } = days[sitting - 1]
  lunches = days[..sitting - 1].map(day => day.lunch)
  for wish in Wish.all {
    span = " {wish.first}-{wish.last} "
    lines = opening.filter(line => line.starts_with(wish.family) and line.contains(span))
    expect lines.size == if wish.first <= sitting <= wish.last { 1 } else { 0 }
    for line in lines {
      progress = line.cut_text(span).1 else panic("the line has its span")
      expect numbers_in(progress.replace(" of 2", "")) == wish.judge(benches, lunches).1
      is_open = wish.can_be_had(rules, days, benches, lunches)
      expect progress.ends_with(if is_open { " open" } else { " out of reach" })
    }
  }
}

// If a petition was due, returns its verdict as a plan would have put it.
pub fn check_verdict(days: [Day], sitting: Int) -> Text? {
  Day { outcome, after_lunch, .. } = days[sitting - 1]
  said = outcome.join(" ")
  due = Wish.all.filter(wish => wish.last == sitting)
  expect said.count("' petition, for ") == due.size

  wish = try due.first()
  (is_met, numbers) = wish.judge(after_lunch, days[..sitting].map(day => day.lunch))
  terms = said.cut_text("The {wish.family}' petition, for ").1 else panic("no verdict")
  verdict = terms.cut('.').0.cut_text(", is ").1 else panic("no verdict")
  expect verdict.starts_with(if is_met { "granted" } else { "missed" })
  expect numbers_in(verdict) == numbers
  "The {wish.family}' petition would be {verdict}."
}
