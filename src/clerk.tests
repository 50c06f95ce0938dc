import ./chairs { all_six, order_for, sitting_after, year_of }

test "the rankings show all that's needed to foresee a vote" {
  var page = Page.new()
  read_rankings(edit page, Year.new())
  expect page.lines == [
    "",
    "  Family  Seats  Ranking, best first (+ seats gained if that dish wins)",
    "  Oodles      9  noodles+6 > lentils+2 > pears",
    "  Pippins    13  pears+4   > noodles   > lentils",
    "  Rumbles    13  lentils+4 > pears+2   > noodles",
    "  Dollops     5  noodles   > lentils   > pears",
    "  Brambles    8  noodles   > lentils   > pears",
    "  Motes       3  noodles   > lentils   > pears",
    "",
    "The Clerk murmurs that they could be led to noodles, pears or lentils.",
  ]
}

test "an outcome gives each round, the hankering, and the reason for each change" {
  var page = Page.new(), year = Year.new()
  read_outcome(edit page, Year.new(), year.sit([:noodles, :lentils, :pears]))
  expect page.lines == [
    "",
    "Round 1: noodles win.",
    "  noodles  38  Oodles 9, Pippins 13, Dollops 5, Brambles 8, Motes 3",
    "  lentils  13  Rumbles 13",
    "Round 2: pears win.",
    "  noodles  25  Oodles 9, Dollops 5, Brambles 8, Motes 3",
    "  pears    26  Pippins 13, Rumbles 13",
    "",
    "Wren has a sudden hankering for pears. She eats one under the table, and",
    "plants the pips in a boot.",
    "",
    "  Oodles      9 ->  8  went without",
    "  Pippins    13 -> 17  fed by the pears",
    "  Rumbles    13 -> 15  fed by the pears",
    "  Dollops     5 ->  4  went without",
    "  Brambles    8 ->  7  went without",
    "  Motes       3 ->  2  went without",
  ]
}

test "a tie is announced as one" {
  round = Round { holder: :soup, challenger: :lentils, for_holder: 3, for_challenger: 3 }
  expect round_result(round) == "a tie, so soup stays on"
}

test "the count shows the first day's majorities running in a circle" {
  var page = Page.new()
  read_pairs(edit page, Year.new())
  expect page.lines[2..] == [
    "  noodles would beat lentils  38 to 13",
    "  pears   would beat noodles  26 to 25",
    "  lentils would beat pears    38 to 13",
  ]
}

test "the count lists each pair once, ties included" {
  var ties = 0
  for wish in Dish.all {
    var year = Year.new()
    while not year.is_over() {
      var page = Page.new()
      read_pairs(edit page, year)
      dishes = year.sitting().menu().size
      expect page.lines[2..].size == dishes * (dishes - 1) / 2
      ties += page.lines.count(line => line.contains("would tie"))
      _ = year.sit(order_for(year, [wish]))
    }
  }

  expect ties > 0
}

fn pending_after(lunches: [Dish]) -> List<Text> {
  var page = Page.new()
  read_pending(edit page, sitting_after(lunches))
  page.lines[1..]
}

test "each pending petition has a line, with its terms, its progress and its standing" {
  expect pending_after(year_of([:noodles]).lunches[..7]) == [
    "  Petition  Asks for                           Span   So far      Standing",
    "  Oodles    noodles at least twice             5-9    2 of 2      open",
    "  Dollops   7 seats or more                    7-10   2 seats     out of reach",
  ]
  expect pending_after(all_six[..10])[1..] == [
    "  Pippins   more seats than any other family   10-13  7 vs 13     open",
    "  Motes     at least 4 seats for every family  11-14  fewest 2    open",
  ]
}

test "some petition is pending at every sitting, so the Clerk's table is never empty" {
  sitting = each(1..=sittings.size)
  expect Petition.all.any(petition => petition.presented <= sitting <= petition.due)
}
