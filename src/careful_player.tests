// A careful player, who knows only the Standing Orders and what is printed. They foresee each round
// and each change of seats with a pencil, and use none of the game's own counting.
import ./game { Game }

// One row of the printed rankings, with each dish's gain.
data Bench { family: Text, seats: Int, ranking: List<(Text, Int?)> }

fn number(word: Str) -> Int { word.to_int() else panic("a number was expected") }

fn reply(edit game: Game, line: Str) -> List<Text> {
  lines = game.answer(line).lines
  expect lines.all(printed => printed.size < 80 and printed.is_ascii() and not printed.has('\n'))
  lines.map(printed => printed.words().list().join(" "))
}

fn read_benches(lines: [Text]) -> List<Bench> {
  top = lines.find_where(line => line.starts_with("Family Seats")) else panic("no rankings")
  lines[top + 1..top + 7].map(line => {
    words = line.words().filter(word => word != ">")
    ranking = words[2..].map(word => {
      (dish, gain) = word.cut('+')
      ("{dish}", gain.map(number))
    })

    Bench { family: words[0], seats: number(words[1]), ranking }
  })
}

fn votes(benches: [Bench], dish: Str, rival: Str) -> Int {
  benches.sum(bench => {
    pair = bench.ranking.filter(entry => entry.0 == dish or entry.0 == rival)
    if pair[0].0 == dish { bench.seats } else { 0 }
  })
}

// Returns the winner.
fn check_rounds(lines: [Text], benches: [Bench], order: [Text]) -> Text {
  var holder = order[0]
  for round in 1..order.size {
    challenger = order[round]
    staying = votes(benches, holder, challenger)
    leaving = votes(benches, challenger, holder)
    at = lines.find_where(line => line.starts_with("Round {round}:")) else panic("no such round")
    expect lines[at + 1].words().list()[..2].join(" ") == "{holder} {staying}"
    expect lines[at + 2].words().list()[..2].join(" ") == "{challenger} {leaving}"
    if leaving > staying { holder = challenger }
    expect lines[at].contains(holder)
  }

  expect lines.join(" ").replace("barley ", "").contains("hankering for {holder}.")
  holder
}

// Follows each line such as "Motes 3 -> 2 went without", which has to give a reason.
fn follow_changes(edit seats: Map<Text, Int>, lines: [Text]) {
  for line in lines {
    [family, before, "->", after, _, ..] = line.words().list() else continue
    expect seats.get(family) == number(before)
    seats[family] = number(after)
  }
}

fn seats_after_lunch(bench: Bench, winner: Str) -> Int {
  if bench.ranking.first_where(entry => entry.0 == winner) is some((_, some(gain))) {
    expect gain > 0
    return bench.seats + gain
  }

  max(bench.seats - 1 - bench.seats / 10, 1)
}

test "a careful player foresees every number in the year" (picks: [[u8; 5]; 14]) {
  var game = Game.new(), seats = Map<Text, Int>(), recoveries = 0
  for day, todays_picks in picks {
    opening = reply(edit game, "")
    follow_changes(edit seats, opening)
    benches = read_benches(opening)
    shown = Map.of(benches, bench => (bench.family, bench.seats))
    if day == 0 { seats = copy shown }
    expect shown == seats

    var unnamed = benches[0].ranking.map(entry => entry.0), order = List<Text>()
    for pick in todays_picks[..unnamed.size] {
      order.push(unnamed.remove(Int(pick) % unnamed.size))
    }

    outcome = reply(edit game, order.join(" "))
    winner = check_rounds(outcome, benches, order)
    follow_changes(edit seats, outcome)
    expect seats == Map.of(benches, bench => (bench.family, seats_after_lunch(bench, winner)))
    recoveries += outcome.join(" ").count("Wren feels better")
  }

  expect recoveries == 1
  expect reply(edit game, "").has("Dear Wren,")
  expect game.has_ended()
}
