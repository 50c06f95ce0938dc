// A careful player, who knows only the Standing Orders and what is printed. They foresee each round
// and each change of seats with a pencil, and use none of the game's own counting.
import ./chairs { all_six }
import ./game { Game }

// One row of the printed rankings, with each dish's gain.
data Bench { family: Text, seats: Int, ranking: List<(Text, Int?)> }

fn number(word: Str) -> Int { word.to_int() else panic("a number was expected") }

fn title(dish: Str) -> Text {
  if dish == "soup" { "barley soup" } else { dish }
}

fn read_answer(edit game: Game, line: Str) -> List<Text> {
  lines = game.answer(line).lines
  expect lines.all(printed => printed.size < 80 and printed.is_ascii() and not printed.has('\n'))
  lines.map(printed => printed.words().list().join(" "))
}

// The numbers in the printed Standing Orders.
data Rules {
  loss: Int,
  further_loss: Int,
  per_full: Int,
  glut_brambles: Int,
  glut_oodles: Int,
  batter: Int,
  motes_to_mend: Int,
}

// The words that this player's pencil follows. Each # is a number that's read from the screen.
const rules_as_understood = """
  1. The first two dishes meet. The winner meets the third, and so on. The last winner is lunch.
  2. Each family casts one vote per seat, always for the dish that it ranks higher.
  3. In a tie, the dish that was named earlier stays on.
  4. A family that lunch feeds gains the seats shown beside that dish in its ranking.
  5. A family that goes without loses # seat, and # more for every full # that it holds.
  6. No family ever loses its last seat.
  7. The seasons act before the vote. A berry glut adds # Brambles and # Oodle. Cake batter adds #
  to each family. Medicine takes half of each family, sparing the odd one out.
  8. Wren always gets better. If there are # Motes or more after lunch on a medicine's last day,
  they are the ones who help her.
  """

fn read_rules(lines: [Text]) -> Rules {
  words = lines.join(" ").words().list()
  wording = words.map(word => if word.to_int() is none { "{word}" } else { "#" }).join(" ")
  expect wording.contains(rules_as_understood.replace("\n", " "))

  numbers = words.filter_map(word => word.to_int())
  [loss, further_loss, per_full, glut_brambles, glut_oodles, batter, motes_to_mend] =
    numbers else panic("the Standing Orders have seven numbers")
  Rules { loss, further_loss, per_full, glut_brambles, glut_oodles, batter, motes_to_mend }
}

fn read_benches(lines: [Text]) -> List<Bench> {
  top = lines.find_where(line => line.starts_with("Family Seats")) else panic("no rankings")
  lines[top + 1..top + 7].map(line => {
    words = line.words().filter(word => word != ">")
    ranking = words[2..].map(word => {
      (dish, gain) = word.cut('+')
      ("{dish}", gain.map(number))
    })

    Bench { family: words[0], seats: number(words[1]), ranking }
  })
}

fn Bench.backs(self, dish: Str, rival: Str) -> Bool {
  @ranking.first_where(entry => entry.0 == dish or entry.0 == rival) is some((first, _))
    and first == dish
}

fn votes(benches: [Bench], dish: Str, rival: Str) -> Int {
  benches.sum(bench => if bench.backs(dish, rival) { bench.seats } else { 0 })
}

// One side of a round, such as "pears 26 Pippins 13, Rumbles 13".
fn side(benches: [Bench], dish: Str, rival: Str) -> Text {
  backers = benches.filter(bench => bench.backs(dish, rival))
  names = backers.map(bench => " {bench.family} {bench.seats}").join(",")
  "{dish} {votes(benches, dish, rival)}{names}"
}

fn menu_of(benches: [Bench]) -> List<Text> { benches[0].ranking.map(entry => entry.0) }

// An order, and the dish that it would lead to.
data Order { dishes: List<Text>, winner: Text }

fn all_orders(benches: [Bench]) -> List<Order> {
  menu = menu_of(benches)
  var orders = menu.map(dish => Order { dishes: [dish], winner: dish })
  for _ in 1..menu.size {
    orders = orders.flat_map(order => {
      menu.filter(dish => not order.dishes.has(dish)).map(dish => {
        wins = votes(benches, dish, order.winner) > votes(benches, order.winner, dish)
        Order { dishes: order.dishes + [dish], winner: if wins { dish } else { order.winner } }
      })
    })
  }

  orders
}

// Returns, sorted, the items of a list such as "a, b or c." that follows the lead-in.
fn read_list(text: Str, lead_in: Str, conjunction: Str) -> List<Text> {
  rest = text.cut_text(lead_in).1 else panic("the lead-in wasn't printed")
  items = rest.cut('.').0.replace(" {conjunction} ", ", ")
  items.split_text(", ").map(item => "{item}").sorted()
}

// The Clerk has to name just the dishes that some order leads to.
fn check_reach(lines: [Text], benches: [Bench]) {
  reach = winners(benches)
  lead_in = if reach.size == 1 { "every order ends in " } else { "they could be led to " }
  expect read_list(lines.join(" "), lead_in, "or") == reach.sorted()
}

// The count has to give each pair once, with its votes.
fn check_count(lines: [Text], benches: [Bench]) {
  menu = menu_of(benches)
  expect lines.count(line => line.contains(" would ")) == menu.size * (menu.size - 1) / 2
  for dish in menu {
    for rival in menu.filter(other => other != dish) {
      ayes = votes(benches, dish, rival)
      noes = votes(benches, rival, dish)
      if ayes > noes {
        expect lines.has("{dish} would beat {rival} {ayes} to {noes}")
      }

      if ayes == noes {
        tie = "{ayes} to {noes} (the earlier stays on)"
        expect lines.has("{dish} would tie {rival} {tie}")
          or lines.has("{rival} would tie {dish} {tie}")
      }
    }
  }
}

// Each family has to explain the dishes in the order of its ranking.
fn check_why(lines: [Text], bench: Bench) {
  expect lines[1].starts_with("The {bench.family}.")
  for index, entry in bench.ranking {
    expect lines.any(line => line.starts_with("{index + 1}. {entry.0} "))
  }
}

// Returns the winner.
fn check_rounds(lines: [Text], benches: [Bench], order: [Text]) -> Text {
  expect lines.count(line => line.starts_with("Round ")) == order.size - 1
  var holder = order[0]
  for round in 1..order.size {
    challenger = order[round]
    staying = votes(benches, holder, challenger)
    leaving = votes(benches, challenger, holder)
    at = lines.find_where(line => line.starts_with("Round {round}:")) else panic("no such round")
    expect lines[at + 1] == side(benches, holder, challenger)
    expect lines[at + 2] == side(benches, challenger, holder)
    if leaving > staying { holder = challenger }
    verdict = if leaving == staying { "a tie, so {holder} stay" } else { "{holder} win" }
    expect lines[at].starts_with("Round {round}: {verdict}")
  }

  holder
}

// A line such as "Motes 3 -> 2 went without".
data Change { family: Text, before: Int, after: Int, reason: Text }

fn read_changes(lines: [Text]) -> List<Change> {
  lines.filter(line => line.contains("->")).map(line => {
    words = line.words().list()
    Change {
      family: words[0],
      before: number(words[1]),
      after: number(words[3]),
      reason: words[4..].join(" "),
    }
  })
}

fn Bench.goes_to(self, after: Int, reason: Str) -> Change {
  Change { family: @family, before: @seats, after, reason }
}

fn Bench.at_lunch(self, rules: Rules, winner: Str) -> Change {
  if @ranking.first_where(entry => entry.0 == winner) is some((_, some(gain))) {
    expect gain > 0
    return @goes_to(@seats + gain, "fed by the {title(winner)}")
  }

  if @seats == 1 {
    return @goes_to(1, "went without, but the last one holds on")
  }

  @goes_to(@seats - rules.loss - rules.further_loss * (@seats / rules.per_full), "went without")
}

type Season = berry_glut | cake_batter | medicine

// Sittings are numbered from 1, as they are on the screen.
table season_at(sitting: Int) -> Season? {
  5 or 6  => :berry_glut
  8 or 14 => :cake_batter
  11      => :medicine
  else    => none
}

fn Bench.in_season(self, rules: Rules, season: Season) -> Change? {
  match season {
    :berry_glut => match @family {
      "Brambles" => @goes_to(@seats + rules.glut_brambles, "fed by the berry glut")
      "Oodles" => @goes_to(@seats + rules.glut_oodles, "fed by the berry glut")
      else => none
    }
    :cake_batter => @goes_to(@seats + rules.batter, "fed by a lick of cake batter")
    :medicine if @seats == 1 => @goes_to(1, "the last one hid from the medicine")
    :medicine => @goes_to(@seats.ceil_div(2), "halved by the medicine")
  }
}

// The changes that a season should make as the sitting after these days opens.
fn season_after(rules: Rules, days: [Day]) -> List<Change> {
  season = season_at(days.size + 1) else return []
  days[days.size - 1].after_lunch.filter_map(bench => bench.in_season(rules, season))
}

fn changed(benches: [Bench], changes: [Change]) -> List<Bench> {
  benches.map(bench => {
    change = changes.first_where(each => each.family == bench.family)
    Bench { ..bench, seats: change?.after else bench.seats }
  })
}

fn seating(benches: [Bench]) -> List<(Text, Int)> {
  benches.map(bench => (bench.family, bench.seats))
}

// Wren has to get better after the 12th lunch, and only then. Returns the mender.
fn check_night(rules: Rules, days: [Day]) -> Text {
  for held, day in days {
    expect day.outcome.join(" ").count("Wren feels better") == if held == 11 { 1 } else { 0 }
  }

  story = days[11].outcome.join(" ")
  benches = days[11].after_lunch
  motes = benches[5].seats
  if motes >= rules.motes_to_mend {
    expect story.contains("There are {motes} Motes.")
    expect story.contains("In the morning Wren feels better") and not story.contains("a week")
    return "Motes"
  }

  var mender = benches[0]
  for bench in benches[1..5] {
    if bench.seats > mender.seats { mender = bench }
  }

  expect story.contains("The Motes number {motes}, and it takes {rules.motes_to_mend}.")
  expect story.contains("pass their needles to the {mender.family}. The {mender.family} ")
  expect story.contains("It takes a week") and not story.contains("In the morning")
  mender.family
}

fn check_letter(lines: [Text], lunches: [Text], mender: Str) {
  expect lines.has("Dear Wren,")
  letter = lines.join(" ")
  expect letter.contains("It was the {mender} who mended")

  tallies = Set.of(lunches).keys().map(dish => match lunches.count(lunch => lunch == dish) {
    1 => "{title(dish)} once"
    2 => "{title(dish)} twice"
    count => "{title(dish)} {count} times"
  })

  expect read_list(letter, "We asked for ", "and") == tallies.sorted()
}

// What the player saw of one sitting.
data Day {
  opening: List<Text>,
  benches: List<Bench>,  // As they stood at the vote.
  order: List<Text>,
  outcome: List<Text>,
  lunch: Text,
  after_lunch: List<Bench>,
}

// The petitions, copied by hand from their terms.
table Wish | family: Str | first: Int | last: Int {
  rumbles  | "Rumbles"   | 1          | 3
  brambles | "Brambles"  | 4          | 6
  oodles   | "Oodles"    | 5          | 9
  dollops  | "Dollops"   | 7          | 10
  pippins  | "Pippins"   | 10         | 13
  motes    | "Motes"     | 11         | 14
}

// Returns whether the terms are met, and the numbers that bear on that.
fn Wish.judge(self, benches: [Bench], lunches: [Text]) -> (Bool, List<Int>) {
  own = benches.sum(bench => if bench.family == @family { bench.seats } else { 0 })
  others = benches.filter(bench => bench.family != @family).map(bench => bench.seats).sorted()
  berries = lunches[@first - 1..].count(lunch => lunch == "berries")
  noodles = lunches[@first - 1..].count(lunch => lunch == "noodles")
  match self {
    :rumbles => (own >= 18, [own])
    :brambles => (berries >= 2, [berries])
    :oodles => (noodles >= 2, [noodles])
    :dollops => (own >= 7, [own])
    :pippins => (others.all(seats => own > seats), [own, others[4]])
    :motes => (benches.all(bench => bench.seats >= 4), [min(own, others[0])])
  }
}

fn winners(benches: [Bench]) -> List<Text> {
  Set.of(all_orders(benches).map(order => order.winner)).keys()
}

// Tries every order at every sitting that's left. Only the rankings are taken from the later days.
fn Wish.can_be_had(self, rules: Rules, days: [Day], benches: [Bench], lunches: [Text]) -> Bool {
  winners(benches).any(lunch => {
    fed = benches.map(bench => Bench { ..bench, seats: bench.at_lunch(rules, lunch).after })
    eaten = lunches + [lunch]
    if eaten.size == @last { return @judge(fed, eaten).0 }

    var next = copy days[eaten.size].benches
    for index, bench in fed {
      next[index].seats = bench.seats
      if season_at(eaten.size + 1) is some(season)
          and bench.in_season(rules, season) is some(change) {
        next[index].seats = change.after
      }
    }

    @can_be_had(rules, days, next, eaten)
  })
}

fn numbers_in(text: Str) -> List<Int> { text.words().filter_map(word => word.to_int()) }

// The Clerk has to give a true line to each pending petition, and none to any other.
fn check_pending(rules: Rules, days: [Day], sitting: Int) {
  Day { opening, benches, .. } = days[sitting - 1]
  lunches = days[..sitting - 1].map(day => day.lunch)
  for wish in Wish.all {
    span = " {wish.first}-{wish.last} "
    lines = opening.filter(line => line.starts_with(wish.family) and line.contains(span))
    expect lines.size == if wish.first <= sitting <= wish.last { 1 } else { 0 }
    for line in lines {
      progress = line.cut_text(span).1 else panic("the line has its span")
      expect numbers_in(progress.replace(" of 2", "")) == wish.judge(benches, lunches).1
      is_open = wish.can_be_had(rules, days, benches, lunches)
      expect progress.ends_with(if is_open { " open" } else { " out of reach" })
    }
  }
}

// If a petition was due, returns its verdict as a plan would have put it.
fn check_verdict(days: [Day], sitting: Int) -> Text? {
  Day { outcome, after_lunch, .. } = days[sitting - 1]
  said = outcome.join(" ")
  due = Wish.all.filter(wish => wish.last == sitting)
  expect said.count("' petition, for ") == due.size

  wish = try due.first()
  (is_met, numbers) = wish.judge(after_lunch, days[..sitting].map(day => day.lunch))
  terms = said.cut_text("The {wish.family}' petition, for ").1 else panic("no verdict")
  verdict = terms.cut('.').0.cut_text(", is ").1 else panic("no verdict")
  expect verdict.starts_with(if is_met { "granted" } else { "missed" })
  expect numbers_in(verdict) == numbers
  "The {wish.family}' petition would be {verdict}."
}

// A row of a plan, such as "1 March pears 8 17 15 4 7 2".
fn row(days: [Day], sitting: Int, cause: Str, benches: [Bench]) -> Text {
  seats = benches.map(bench => "{bench.seats}").join(" ")
  "{sitting} {month(days[sitting - 1])} {cause} {seats}"
}

fn month(day: Day) -> Text { day.opening[1].trim_prefix("== ").cut(':').0 }

// All that a plan should have said of these sittings, going by what then happened. `held` votes
// came before it, and `opened` sittings had opened.
fn hindsight(days: [Day], mender: Str, held: Int, opened: Int, last: Int) -> Text {
  var told = List<Text>()
  for sitting in held + 1..=min(last + 1, 14) {
    day = days[sitting - 1]
    if sitting > opened and season_at(sitting) is some(season) {
      told.push(row(days, sitting, season.name.replace("_", " "), day.benches))
    }

    if sitting > last { break }
    told.push(row(days, sitting, day.lunch, day.after_lunch))
    if check_verdict(days, sitting) is some(verdict) { told.push(verdict) }
    if sitting == 12 { told.push("The {mender} would do the mending.") }
  }

  told.join(" ")
}

// Plays the same year again. Before and after each sitting opens, plans the next lunch, and then
// all the rest.
fn replay_with_plans(days: [Day], mender: Str) {
  var game = Game.new()
  for held, day in days {
    for opened in [held, held + 1] {
      if opened > held { expect read_answer(edit game, "") == day.opening }
      for last in [held + 1, 14] {
        lunches = days[held..last].map(planned => planned.lunch).join(" ")
        shown = read_answer(edit game, "plan {lunches}").filter(line => line != "").join(" ")
        ending = if last == 14 {
          "That would be the last lunch"
        } else {
          "Then at sitting {last + 1} ({month(days[last])}), "
        }

        expect shown.contains("Motes {hindsight(days, mender, held, opened, last)} {ending}")
        if last < 14 {
          reach = shown.replace("), only ", "), ").replace(" would be within reach", "")
          expect read_list(reach, ending, "and") == winners(days[last].benches).sorted()
        }
      }
    }

    expect read_answer(edit game, day.order.join(" ")) == day.outcome
  }
}

// Plays the same year again, and studies each vote before its sitting opens. An answer has to name
// the sitting, account for any seats that have changed since lunch, and then say just what it does
// in the sitting. Everything else has to read as it did the first time.
fn replay_with_study(rules: Rules, days: [Day], letter: [Text]) {
  var game = Game.new()
  for held, day in days {
    trial = "try {day.order.join(" ")}"
    questions = [trial, "why", "table", "why {day.benches[held % 6].family}", "count", trial]
    answers = questions.map(question => read_answer(edit game, question))
    expect read_answer(edit game, "") == day.opening

    by_season = season_after(rules, days[..held])
    for index, question in questions {
      answer = answers[index]
      foreseen = if question.starts_with("why") { List<Change>() } else { by_season }
      body = if foreseen.is_empty() { 2 } else { 5 + foreseen.size }
      in_sitting = read_answer(edit game, question)
      prompt = in_sitting.find_last_where(line => line == "") else panic("no prompt")

      expect answer[..2] == ["", "The Clerk turns ahead to sitting {held + 1} ({month(day)})."]
      expect read_changes(answer[..body]) == foreseen
      expect answer[body..] == in_sitting[..prompt] + ["", "Press Enter to go on."]
    }

    expect check_rounds(answers[0], day.benches, day.order) == day.lunch
    expect read_answer(edit game, day.order.join(" ")) == day.outcome
  }

  expect read_answer(edit game, "table")[1] == "There are no votes left to study."
  expect read_answer(edit game, "") == letter
}

// Plays the sitting that follows these days, and checks each answer as it comes.
fn play_sitting(
  edit game: Game,
  rules: Rules,
  days: [Day],
  choose: fn(Int, [Bench]) -> List<Text>,
) -> Day {
  opening = read_answer(edit game, "")
  benches = read_benches(opening)
  by_season = season_after(rules, days)
  expect read_changes(opening) == by_season
  if days.last() is some(previous) {
    expect seating(benches) == seating(changed(previous.after_lunch, by_season))
  }

  check_reach(opening, benches)
  check_count(read_answer(edit game, "count"), benches)
  expect read_benches(read_answer(edit game, "table")) == benches
  for bench in benches {
    check_why(read_answer(edit game, "why {bench.family}"), bench)
  }

  order = choose(days.size + 1, benches)
  rehearsal = read_answer(edit game, "try {order.join(" ")}")
  lunch = check_rounds(rehearsal, benches, order)
  expect rehearsal.join(" ").contains("So it would be {title(lunch)}.")

  outcome = read_answer(edit game, order.join(" "))
  by_lunch = benches.map(bench => bench.at_lunch(rules, lunch))
  expect check_rounds(outcome, benches, order) == lunch
  expect outcome.join(" ").contains("hankering for {title(lunch)}.")
  expect read_changes(outcome) == by_lunch

  Day { opening, benches, order, outcome, lunch, after_lunch: changed(benches, by_lunch) }
}

// Plays a year, checks what can only be judged in hindsight, and then replays it twice. `choose`
// gives the order for each sitting, from its number and its rankings.
fn check_year(choose: fn(Int, [Bench]) -> List<Text>) {
  var game = Game.new(), days = List<Day>()
  rules = read_rules(read_answer(edit game, "rules"))
  for _ in 1..=14 { days.push(play_sitting(edit game, rules, days, choose)) }
  letter = read_answer(edit game, "")
  expect game.has_ended

  mender = check_night(rules, days)
  check_letter(letter, days.map(day => day.lunch), mender)
  for sitting in 1..=14 {
    check_pending(rules, days, sitting)
    _ = check_verdict(days, sitting)
  }

  replay_with_plans(days, mender)
  replay_with_study(rules, days, letter)
}

test "a careful player foresees every number in the year" (picks: [[u8; 5]; 14]) {
  check_year((sitting, benches) => {
    var unnamed = menu_of(benches), order = List<Text>()
    for pick in picks[sitting - 1][..unnamed.size] {
      order.push(unnamed.remove(Int(pick) % unnamed.size))
    }

    order
  })
}

// Random orders seldom let one dish take over, or keep the Motes going, so these years do.
test "a careful player foresees a year spent on one dish" {
  wish = each("noodles", "pears", "lentils", "yogurt", "berries", "soup", "cake")
  check_year((_, benches) => {
    orders = all_orders(benches)
    (orders.first_where(order => order.winner == wish) else orders[0]).dishes
  })
}

// Random orders seldom grant the later petitions.
test "a careful player foresees the year that grants all six petitions" {
  check_year((sitting, benches) => {
    order = all_orders(benches).first_where(each => each.winner == all_six[sitting - 1].name)
    (order else panic("each of those lunches is within reach")).dishes
  })
}
