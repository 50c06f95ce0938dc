import ./chairs { all_six, order_for, order_numbered, pippins_tie, year_after, year_of }

test "an order has to name each of today's dishes once" {
  var year = Year.new()
  expect year.sit([:noodles, :pears, :cake]) fails :not_on_menu(:cake)
  expect year.sit([:noodles, :pears, :pears]) fails :repeated(:pears)
  expect year.sit([:pears]) fails :left_out([:noodles, :lentils])
  expect year.sit([]) fails :left_out(_)
  expect year.lunches.is_empty()
}

test "if noodles keep winning, soon nothing else can be arranged" {
  var year = Year.new()
  expect year.reach() == [:noodles, :pears, :lentils]
  for _ in 0..3 { _ = year.sit(order_for(year, [:noodles])) }
  expect year.lunches == [:noodles, :noodles, :noodles]

  // June has no noodles, so the Oodles get their second choice.
  expect year.reach() == [:berries]
  _ = year.sit(order_for(year, [:berries]))
  expect year.reach() == [:noodles]
}

test "the Motes do the mending if they were kept going on soup" {
  expect year_of([:soup]).mender == :motes
  expect year_of([:noodles]).mender == :oodles
}

fn mender_among(seats: [Int; 6]) -> Family {
  choose_mender(Chamber.seated_by(family => seats[Int(family)]))
}

test mender_among {
  [30, 1, 1, 1, 1, 10] => :motes
  [2, 3, 8, 4, 5, 9]   => :rumbles
  [2, 3, 3, 7, 7, 1]   => :dollops
  [1, 1, 1, 1, 1, 1]   => :oodles
}

test "the Motes' night takes some cunning: reading out the menu isn't enough" {
  expect year_of([]).mender != :motes
}

test "soup that only starts with the medicine comes too late for the Motes" {
  var chamber = Chamber.new()
  for index, sitting in sittings[..12] {
    if sitting.season is some(season) { _ = chamber.apply(season) }

    // Before then they get cake when there is any, and no other dish feeds them.
    second_best: Dish = if sitting.menu().has(:cake) { :cake } else { :pears }
    _ = chamber.apply(:lunch(if index >= 10 { :soup } else { second_best }))
  }

  expect choose_mender(chamber) != :motes
}

test "any orders bring the year to its end, with Wren well" (numbers: [u8; 14]) {
  var year = Year.new()
  for number in numbers { _ = year.sit(order_numbered(year, number)) }
  expect year.is_over() and year.mender is not none
}

// `sit` applies the next sitting's season, so the first sitting can't have one.
expect sittings[0].season is none

test "a season is in the seats from the lunch before, and is unannounced until its sitting opens" {
  var year = year_after(all_six[..10])
  expect year.sitting_number() == 11 and year.has_opened(10) and not year.has_opened(11)
  expect year.unannounced_season() == :medicine
  expect year.season_changes().has(Change { family: :dollops, before: 7, after: 4 })

  year.open_sitting()
  expect year.sitting_number() == 11 and year.has_opened(11) and not year.has_opened(12)
  expect year.unannounced_season() is none and year.chamber.seats(:dollops) == 4
}

fn rumbles_verdict(lunches: [Dish]) -> Tally? { year_after(lunches).verdict(:rumbles) }

// In the second, the Rumbles had 19 seats in April.
test rumbles_verdict {
  [:lentils, :lentils, :soup] => Tally { count: 18, needed: 18 }
  [:pears, :lentils, :soup]   => Tally { count: 17, needed: 18 }
  [:pears, :lentils]          => none
  [:pears, :soup]             => none
}

fn Year.seating(self) -> List<Int> { Family.all.map(family => @chamber.seats(family)) }

fn Year.granted(self) -> List<Petition> { Petition.all.filter(each => @has_granted(each)) }

test "one year can grant all six petitions, and have the Motes do the mending" {
  year = year_after(all_six)
  expect year.granted() == Petition.all
  expect year.mender == :motes and year.after_lunch[11].seats(:motes) == 10
  expect year.seating() == [11, 18, 9, 4, 9, 11]
}

test "a petition is settled before the next season" {
  year = year_after(all_six[..10])
  expect year.chamber.seats(:dollops) == 4
  expect year.verdict(:dollops) == Tally { count: 7, needed: 7 }
}

test "a year of noodles grants the Brambles' petition and the Oodles'" {
  year = year_of([:noodles])
  expect year.lunches.filter(dish => dish != :noodles) == [:berries, :berries, :cake]
  expect year.granted() == [:brambles, :oodles]
}

test "a tie isn't enough for the Pippins, and noodles before their span don't help the Oodles" {
  year = year_after(pippins_tie)
  expect year.after_lunch[12] == Chamber.seated_by(family => [9, 11, 11, 1, 2, 10][Int(family)])
  expect year.verdict(:pippins) == Tally { count: 11, needed: 12 }
  expect year.verdict(:oodles) == Tally { count: 1, needed: 2 }
}
