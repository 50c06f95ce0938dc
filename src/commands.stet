// Reads a line that the player typed.
import ./dishes { Dish }
import ./families { Family }

pub type Command =
  | go_on
  | order(List<Dish>)
  | study(Question)
  | petitions
  | calendar
  | plan(List<Dish>)
  | rules
  | help
  | quit

// What the chair can ask about a vote without holding it.
pub type Question = rehearse(List<Dish>) | count | why(List<Family>) | rankings

pub type Unclear = not_a_dish | not_a_family | not_a_plan | one_soup_or_two | stray_q

const spacing = ascii_set(" \t\r,.")
const dividers = ascii_set(";>")
const separators = ascii_set_where(c => spacing.has(c) or dividers.has(c))
const fillers: List<Text> = ["and", "then", "the", "vs"]

// Two words are side by side if only spacing stands between them, and no divider or filler.
data Word { text: Str, is_beside_previous: Bool }

// A word is whatever stands between separators, unless that's a filler.
fn words_in(plain: Str) -> List<Word> {
  var words = List<Word>(), rest = plain, was_word = false
  loop {
    gap = rest[..rest.bytes.skip(0, separators)]
    rest = rest[gap.size..]
    if rest.is_empty() { return words }

    text = rest[..(rest.find_in(separators) else rest.size)]
    rest = rest[text.size..]

    is_word = not fillers.has(text)
    if is_word {
      words.push(Word { text, is_beside_previous: was_word and gap.find_in(dividers) is none })
    }

    was_word = is_word
  }
}

pub spec fn asks_to_leave(line: Str) -> Bool {
  words_in(line.lower_ascii()) is [only] and only.text is "quit" | "exit"
}

pub fn parse(line: Str) -> Command {
  claim (succeeds and result is :quit) == asks_to_leave(line)

  plain = line.lower_ascii()
  words = words_in(plain)
  first = words.first() else return :go_on
  match (first.text, words[1..]) {
    ("next", []) => :go_on
    ("try", rest) => :study(:rehearse(parse_dishes(rest)))
    ("count", []) => :study(:count)
    ("why", []) => :study(:why(Family.all))
    ("why", [name]) => :study(:why([parse_family(name.text)]))
    ("table", []) => :study(:rankings)
    ("petitions", []) => :petitions
    ("calendar", []) => :calendar
    ("plan", rest) => :plan(parse_dishes(rest) catch :not_a_dish { fail Unclear.not_a_plan })
    ("rules", []) => :rules
    ("help" | "?", []) => :help
    ("quit" | "exit", []) => :quit
    ("q", []) => fail Unclear.stray_q
    else => :order(parse_dishes(words))
  }
}

fn parse_dishes(words: [Word]) -> List<Dish> {
  var dishes = List<Dish>(), at = 0
  while at < words.size {
    (dish, words_used) = parse_first_dish(words[at..])
    dishes.push(dish)
    at += words_used
  }

  dishes
}

// Returns the dish that these words begin with, and how many of them name it. Only "barley soup"
// takes two. Its barley has to be in full, since "bar soup" could mean one lunch or two.
fn parse_first_dish(words: [Word]) -> (Dish, Int) {
  if not begins_like_barley_soup(words) { return (parse_dish(words[0].text), 1) }
  if words[0].text != "barley" { fail Unclear.one_soup_or_two }
  (:soup, 2)
}

fn begins_like_barley_soup(words: [Word]) -> Bool {
  [first, second, ..] = words else return false
  is_barley(first.text) and second.is_beside_previous and "soup".starts_with(second.text)
}

// No two dishes begin with the same letter, so b by itself is for berries, and not for barley.
fn is_barley(word: Str) -> Bool { word != "b" and "barley".starts_with(word) }

fn parse_dish(word: Str) -> Dish {
  if is_barley(word) { return :soup }
  if word == "yoghurt" { return :yogurt }
  Dish.all.first_where(dish => dish.name.starts_with(word)) else fail Unclear.not_a_dish
}

fn parse_family(word: Str) -> Family {
  Family.all.first_where(family => family.name.starts_with(word)) else fail Unclear.not_a_family
}
