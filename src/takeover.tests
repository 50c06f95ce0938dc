import ./calendar { sittings }
import ./chairs { year_after }
import ./year { Year }

// Every way in which a chair can come to this sitting, having taken noodles whenever they could be
// had, and anything at all when they couldn't. Sittings are numbered from 1.
fn noodle_years(sitting: Int) -> List<Year> {
  var years: List<Year> = [Year.new()]
  for _ in 1..sitting {
    years = years.flat_map(year => {
      choices: List<Dish> = if year.reach().has(:noodles) { [:noodles] } else { year.reach() }
      choices.map(dish => year_after([dish], start: year))
    })
  }

  years
}

// How many dishes are within reach, in each of those years.
fn choices_left(sitting: Int) -> List<Int> { noodle_years(sitting).map(year => year.reach().size) }

test choices_left {
  1 => [3]
  2 => [4]
  3 => [4]
}

expect choices_left(each(4..=14)) == [1]

test "a chair who always takes noodles can have them whenever they're on the menu" {
  for year in noodle_years(each(1..=14)) {
    expect year.reach().has(:noodles) == year.sitting().menu().has(:noodles)
  }
}

test "after three wins for noodles, that chair can never arrange anything in their place" {
  for year in noodle_years(each(4..=14)) {
    if year.sitting().menu().has(:noodles) { expect year.reach() == [:noodles] }
  }
}

test "from June on, that chair faces a majority of Oodles" {
  for year in noodle_years(each(4..=14)) {
    expect 2 * year.chamber.seats(:oodles) > year.chamber.total()
  }
}

test "no dish can take over before June" {
  var year = Year.new()
  for _ in 1..=3 {
    reach = year.reach()
    expect reach.size > 1
    year = year_after([each(reach)], start: year)
  }
}

fn reach_after(lunches: [Dish]) -> List<Dish> { year_after(lunches).reach() }

// Each dish can come to be the only one within reach.
test reach_after {
  [:noodles, :noodles, :noodles, :berries] => [:noodles]
  [:pears, :soup, :soup, :soup, :pears, :pears, :pears, :pears] => [:pears]
  [:lentils; 8]                            => [:lentils]
  [:lentils, :yogurt, :soup, :berries, :berries, :berries, :yogurt, :cake] => [:yogurt]
  [:lentils, :lentils, :noodles, :berries] => [:berries]
  [:noodles, :soup, :soup, :soup, :berries, :berries, :yogurt, :soup, :yogurt, :soup] => [:soup]
  [:noodles, :noodles, :noodles, :berries, :noodles, :berries, :noodles] => [:cake]
}

test "five lunches of noodles in a row don't hand the house to cake" {
  until_november: List<Dish> = [:lentils, :soup, :soup, :soup, :lentils, :soup, :lentils, :soup]
  expect reach_after(until_november + List.filled(5, Dish.noodles)) == [:noodles]
}

// Every way in which the house can be seated at this sitting, if noodles have won whenever they
// were on the menu, from sitting `since` on. Any dish may have won on the other days, even one that
// was out of reach, so this covers every year that can be played.
fn chambers_after_noodles(since: Int, sitting: Int) -> List<Chamber> {
  var chambers: List<Chamber> = [Chamber.new()]
  for day in 1..sitting {
    menu = sittings[day - 1].menu()
    winners: List<Dish> = if day >= since and menu.has(:noodles) { [:noodles] } else { menu }
    var next = Set<Chamber>()
    for before in chambers {
      for winner in winners {
        var after = copy before
        _ = after.apply(:lunch(winner))
        if sittings[day].season is some(season) { _ = after.apply(season) }
        next.add(after)
      }
    }

    chambers = next.keys()
  }

  chambers
}

// What's within reach in those chambers, without repeats.
fn reaches_after_noodles(since: Int, sitting: Int) -> List<List<Dish>> {
  menu = sittings[sitting - 1].menu()
  reaches = chambers_after_noodles(since, sitting).map(seated => vote.within_reach(seated, menu))
  Set.of(reaches).keys()
}

fn noodle_days() -> List<Int> {
  List
    .filled_by(sittings.size, index => index + 1)
    .filter(day => sittings[day - 1].menu().has(:noodles))
}

// Only from November on are noodles offered more than three times in a row.
test "in any year, noodles are still within reach after four lunches of them in a row" {
  set_time_limit(120s)
  since = each(9, 10)
  expect reaches_after_noodles(since, since + 4).all(reach => reach.has(:noodles))
}

test "in any year, five lunches of noodles in a row leave nothing else within reach" {
  expect reaches_after_noodles(9, 14) == [[:noodles]]
}

test "in any year, so does taking noodles six times running, whatever is eaten between" {
  days = noodle_days()
  first = each(0..days.size - 6)
  expect reaches_after_noodles(days[first], days[first + 6]) == [[:noodles]]
}
