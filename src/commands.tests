test parse {
  "noodles pears lentils"               => :order([:noodles, :pears, :lentils])
  " N,p  L "                            => :order([:noodles, :pears, :lentils])
  "Barley soup vs pear, then the cake." => :order([:soup, :pears, :cake])
  "barley b yoghurt"                    => :order([:soup, :berries, :yogurt])
  ""                                    => :go_on
  "try c y"                             => :study(:rehearse([:cake, :yogurt]))
  "count"                               => :study(:count)
  "why the Motes"                       => :study(:why([:motes]))
  "petitions"                           => :petitions
  "Calendar"                            => :calendar
  "plan barley soup, soup then p p"     => :plan([:soup, :soup, :pears, :pears])
  "then; Plan barley > soup"            => :plan([:soup, :soup])
  "plan soup soup soup barley bar bar"  => :plan(List.filled(6, Dish.soup))
  "QUIT"                                => :quit
}

expect parse("why") == :study(:why(Family.all))
expect parse("noodles pizza") fails :not_a_dish
expect parse("plan n toast") fails :not_a_plan
expect parse(each("pln n", "petition", "calendar?")) fails :not_a_dish
expect parse("why not") fails :not_a_family

test "a word is beside the one before it, unless a divider or a filler comes between" {
  words = words_in(" plan  barley,. soup then p; n")
  expect words.map(word => word.text) == ["plan", "barley", "soup", "p", "n"]
  expect words.map(word => word.is_beside_previous) == [false, true, true, false, false]
}

test "a dish's first letter is enough" {
  dish = each(Dish.all)
  expect parse(dish.name.first_bytes(1)) == :order([dish])
}

test "any beginning of a dish's name will do, in any case" {
  dish = each(Dish.all)
  name = each(dish.name, dish.title)
  typed = name.first_bytes(each(1..=name.size))

  // By itself, b is for berries.
  if not (dish == :soup and typed == "b") {
    expect parse(each("{typed}", typed.upper_ascii())) == :order([dish])
  }
}

test "any beginning of a family's name will do" {
  family = each(Family.all)
  expect parse("why {family.title.first_bytes(each(1..=family.title.size))}")
    == :study(:why([family]))
}

test "spaces and commas don't matter" {
  gap = each(" ", "  ", ",", ", ", "\t")
  expect parse(["pears", "barley", "soup", "cake"].join(gap)) == :order([:pears, :soup, :cake])
}

// What a player may put between two words. Only the first kind leaves them side by side.
const close_gaps: List<Text> = [" ", ",", ".", ", ", ". ", "\t", " ,.  "]

const wide_gaps: List<Text> = [
  " then ", " and ", " the ", " vs ", ";", ">", "; ", " > ", ", and then ", ".then,", ",;.",
]

// How a player names one lunch. The numbers choose the gaps, and how much of a word is typed.
type Naming = by_name(Dish, u8) | as_soup(u8) | as_barley(u8) | as_barley_soup(gap: u8, u8)
data Lunch { gap: u8, naming: Naming }

const barleys: List<Text> = ["barley", "barle", "barl", "bar", "ba"]

fn pick(choices: [Text], number: u8) -> Str { choices[Int(number) % choices.size] }

fn beginning(word: Str, number: u8) -> Str { word.first_bytes(1 + Int(number) % word.size) }

fn Lunch.dish(self) -> Dish {
  if @naming is :by_name(dish, _) { dish } else { :soup }
}

fn Lunch.words(self) -> Text {
  match @naming {
    :by_name(dish, cut) => beginning(dish.name, cut)
    :as_soup(cut) => beginning("soup", cut)
    :as_barley(cut) => pick(barleys, cut)
    :as_barley_soup(gap, cut) => "barley{pick(close_gaps, gap)}{beginning("soup", cut)}"
  }
}

// Writes each lunch after any gap, except that a lone barley is kept apart from a following soup.
fn written(lunches: [Lunch]) -> Text {
  var line = ""
  for at, lunch in lunches {
    could_join =
      at > 0 and lunches[at - 1].naming is :as_barley(_) and lunch.words().starts_with("s")
    gaps = if could_join { wide_gaps } else { close_gaps + wide_gaps }
    line.add(pick(gaps, lunch.gap) + lunch.words())
  }

  line
}

test "a line has just the lunches that were named, however they're spelled or separated" (
  lunches: List<Lunch>,
  is_upper_case: Bool,
) {
  line = if is_upper_case { written(lunches).upper_ascii() } else { written(lunches) }
  meant = lunches.map(lunch => lunch.dish())
  expect parse("plan{line}") == :plan(meant)
  expect parse("try{line}") == :study(:rehearse(meant))
  expect parse(line) == if meant.is_empty() { :go_on } else { :order(meant) }
}

test "a shortened barley beside soup is refused, wherever it stands" (
  before: List<Lunch>,
  after: List<Lunch>,
  barley: u8,
  gap: u8,
  soup: u8,
) {
  near_miss = "{pick(barleys[1..], barley)}{pick(close_gaps, gap)}{beginning("soup", soup)}"
  for verb in ["plan", "try", ""] {
    expect parse("{verb}{written(before)} {near_miss}{written(after)}") fails :one_soup_or_two
  }
}
