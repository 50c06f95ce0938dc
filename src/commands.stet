// Reads a line that the player typed.
import ./dishes { Dish }
import ./families { Family }

pub type Command =
  | go_on
  | order(List<Dish>)
  | study(Question)
  | petitions
  | calendar
  | plan(List<Dish>)
  | rules
  | help
  | quit

// What the chair can ask about a vote without holding it.
pub type Question = rehearse(List<Dish>) | count | why(List<Family>) | rankings

pub type Unclear = not_a_dish | not_a_family | not_a_plan | one_soup_or_two | stray_q

// Two words are side by side if only spacing stands between them.
const spacing = ascii_set(" \t\r,.")
const dividers = ascii_set(";>")
const separators = ascii_set_where(c => spacing.has(c) or dividers.has(c))
const fillers: List<Text> = ["", "and", "then", "the", "vs"]

fn words_in(plain: Str) -> List<Str> {
  plain.split_in(separators).filter(word => not fillers.has(word))
}

pub spec fn asks_to_leave(line: Str) -> Bool { words_in(line.lower_ascii()) is ["quit"] | ["exit"] }

pub fn parse(line: Str) -> Command {
  claim (succeeds and result is :quit) == asks_to_leave(line)

  plain = line.lower_ascii()
  match words_in(plain) {
    [] | ["next"] => :go_on
    ["try", ..] => :study(:rehearse(parse_dishes(text_after("try", plain))))
    ["count"] => :study(:count)
    ["why"] => :study(:why(Family.all))
    ["why", name] => :study(:why([parse_family(name)]))
    ["table"] => :study(:rankings)
    ["petitions"] => :petitions
    ["calendar"] => :calendar
    ["plan", ..] =>
      :plan(parse_dishes(text_after("plan", plain)) catch :not_a_dish { fail Unclear.not_a_plan })
    ["rules"] => :rules
    ["help"] | ["?"] => :help
    ["quit"] | ["exit"] => :quit
    ["q"] => fail Unclear.stray_q
    else => :order(parse_dishes(plain))
  }
}

fn text_after(command: Str, line: Str) -> Str {
  line.cut_text(command).1 else panic("the line has that command")
}

// Takes the text and not its words, since a filler or a divider keeps "barley" and "soup" apart.
fn parse_dishes(text: Str) -> List<Dish> {
  var dishes = List<Dish>()
  for stretch in text.split_in(dividers) {
    words = stretch.split_in(spacing).filter(word => not word.is_empty())
    for at, word in words {
      if at > 0 and is_barley(words[at - 1]) and "soup".starts_with(word) {
        if words[at - 1] != "barley" { fail Unclear.one_soup_or_two }
      } else if not fillers.has(word) {
        dishes.push(parse_dish(word))
      }
    }
  }

  dishes
}

// No two dishes begin with the same letter, so b by itself is for berries, and not for barley.
fn is_barley(word: Str) -> Bool { word != "b" and "barley".starts_with(word) }

fn parse_dish(word: Str) -> Dish {
  if is_barley(word) { return :soup }
  if word == "yoghurt" { return :yogurt }
  Dish.all.first_where(dish => dish.name.starts_with(word)) else fail Unclear.not_a_dish
}

fn parse_family(word: Str) -> Family {
  Family.all.first_where(family => family.name.starts_with(word)) else fail Unclear.not_a_family
}
