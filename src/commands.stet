// Reads a line that the player typed.
import ./dishes { Dish }
import ./families { Family }

pub type Command =
  | go_on
  | order(List<Dish>)
  | study(Question)
  | petitions
  | calendar
  | plan(List<Dish>)
  | rules
  | help
  | quit

// What the chair can ask about a vote without holding it.
pub type Question = rehearse(List<Dish>) | count | why(List<Family>) | rankings

pub type Unclear = not_a_dish | not_a_family | not_a_plan

const separators = ascii_set(" \t\r,.;>")
const fillers: List<Text> = ["", "and", "then", "the", "vs"]

pub fn parse(line: Str) -> Command {
  plain = line.lower_ascii()
  words = plain.split_in(separators).filter(word => not fillers.has(word))
  match words {
    [] | ["next"] => :go_on
    ["try", ..] => :study(:rehearse(parse_dishes(words[1..])))
    ["count"] => :study(:count)
    ["why"] => :study(:why(Family.all))
    ["why", name] => :study(:why([parse_family(name)]))
    ["table"] => :study(:rankings)
    ["petitions"] => :petitions
    ["calendar"] => :calendar
    ["plan", ..] => :plan(parse_dishes(words[1..]) catch _ { fail Unclear.not_a_plan })
    ["rules"] => :rules
    ["help"] | ["?"] => :help
    ["quit"] | ["q"] | ["exit"] => :quit
    else => :order(parse_dishes(words))
  }
}

fn parse_dishes(words: [Str]) -> List<Dish> {
  var dishes = List<Dish>()
  for at, word in words {
    is_rest_of_title = at > 0 and words[at - 1] == "barley" and "soup".starts_with(word)
    if not is_rest_of_title { dishes.push(parse_dish(word)) }
  }

  dishes
}

// No two dishes begin with the same letter, so b by itself is for berries, and not for barley.
fn parse_dish(word: Str) -> Dish {
  if word != "b" and "barley".starts_with(word) { return :soup }
  if word == "yoghurt" { return :yogurt }
  Dish.all.first_where(dish => dish.name.starts_with(word)) else fail Unclear.not_a_dish
}

fn parse_family(word: Str) -> Family {
  Family.all.first_where(family => family.name.starts_with(word)) else fail Unclear.not_a_family
}
