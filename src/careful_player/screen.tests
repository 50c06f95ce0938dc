// How the careful player reads the screen. Nothing here works anything out.
import ../game { Game }

pub fn read_answer(edit game: Game, line: Str) -> List<Text> {
  lines = game.answer(line).lines
  expect lines.all(printed => printed.size < 80 and printed.is_ascii() and not printed.has('\n'))
  lines.map(printed => printed.words().list().join(" "))
}

fn number(word: Str) -> Int { word.to_int() else panic("a number was expected") }

pub fn numbers_in(text: Str) -> List<Int> { text.words().filter_map(word => word.to_int()) }

// Returns, sorted, the items of a list such as "a, b or c." that follows the lead-in.
pub fn read_list(text: Str, lead_in: Str, conjunction: Str) -> List<Text> {
  rest = text.cut_text(lead_in).1 else panic("the lead-in wasn't printed")
  items = rest.cut('.').0.replace(" {conjunction} ", ", ")
  items.split_text(", ").map(item => "{item}").sorted()
}

pub fn title(dish: Str) -> Text {
  if dish == "soup" { "barley soup" } else { dish }
}

// The numbers in the printed Standing Orders.
pub data Rules {
  loss: Int,
  further_loss: Int,
  per_full: Int,
  glut_brambles: Int,
  glut_oodles: Int,
  batter: Int,
  motes_to_mend: Int,
}

// The words that this player's pencil follows. Each # is a number that's read from the screen.
const rules_as_understood = """
  1. The first two dishes meet. The winner meets the third, and so on. The last winner is lunch.
  2. Each family casts one vote per seat, always for the dish that it ranks higher.
  3. In a tie, the dish that was named earlier stays on.
  4. A family that lunch feeds gains the seats shown beside that dish in its ranking.
  5. A family that goes without loses # seat, and # more for every full # that it holds.
  6. No family ever loses its last seat.
  7. The seasons act before the vote. A berry glut adds # Brambles and # Oodle. Cake batter adds #
  to each family. Medicine takes half of each family, sparing the odd one out.
  8. Wren always gets better. If there are # Motes or more after lunch on a medicine's last day,
  they are the ones who help her.
  """

pub fn read_rules(lines: [Text]) -> Rules {
  words = lines.join(" ").words().list()
  wording = words.map(word => if word.to_int() is none { "{word}" } else { "#" }).join(" ")
  expect wording.contains(rules_as_understood.replace("\n", " "))

  numbers = words.filter_map(word => word.to_int())
  [loss, further_loss, per_full, glut_brambles, glut_oodles, batter, motes_to_mend] =
    numbers else panic("the Standing Orders have seven numbers")
  Rules { loss, further_loss, per_full, glut_brambles, glut_oodles, batter, motes_to_mend }
}

// One row of the printed rankings, with each dish's gain.
pub data Bench { family: Text, seats: Int, ranking: List<(Text, Int?)> }

pub fn read_benches(lines: [Text]) -> List<Bench> {
  top = lines.find_where(line => line.starts_with("Family Seats")) else panic("no rankings")
  lines[top + 1..top + 7].map(line => {
    words = line.words().filter(word => word != ">")
    ranking = words[2..].map(word => {
      (dish, gain) = word.cut('+')
      ("{dish}", gain.map(number))
    })

    Bench { family: words[0], seats: number(words[1]), ranking }
  })
}

pub fn menu_of(benches: [Bench]) -> List<Text> { benches[0].ranking.map(entry => entry.0) }

pub fn seating(benches: [Bench]) -> List<(Text, Int)> {
  benches.map(bench => (bench.family, bench.seats))
}

// A line such as "Motes 3 -> 2 went without".
pub data Change { family: Text, before: Int, after: Int, reason: Text }

pub fn read_changes(lines: [Text]) -> List<Change> {
  lines.filter(line => line.contains("->")).map(line => {
    words = line.words().list()
    Change {
      family: words[0],
      before: number(words[1]),
      after: number(words[3]),
      reason: words[4..].join(" "),
    }
  })
}

// What the player saw of one sitting.
pub data Day {
  opening: List<Text>,
  benches: List<Bench>,  // As they stood at the vote.
  order: List<Text>,
  outcome: List<Text>,
  lunch: Text,
  after_lunch: List<Bench>,
}

pub fn month(day: Day) -> Text { day.opening[1].trim_prefix("== ").cut(':').0 }
