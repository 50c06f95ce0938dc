import ./chairs { order_for, order_numbered, year_of }

fn Year.reach(self) -> List<Dish> { vote.within_reach(@chamber, @sitting().menu()) }

test "an order has to name each of today's dishes once" {
  var year = Year.new()
  expect year.sit([:noodles, :pears, :cake]) fails :not_on_menu(:cake)
  expect year.sit([:noodles, :pears, :pears]) fails :repeated(:pears)
  expect year.sit([:pears]) fails :left_out([:noodles, :lentils])
  expect year.sit([]) fails :left_out(_)
  expect year.lunches.is_empty()
}

test "if noodles keep winning, soon nothing else can be arranged" {
  var year = Year.new()
  expect year.reach() == [:noodles, :pears, :lentils]
  for _ in 0..3 { _ = year.sit(order_for(year, [:noodles])) }
  expect year.lunches == [:noodles, :noodles, :noodles]

  // June has no noodles, so the Oodles get their second choice.
  expect year.reach() == [:berries]
  _ = year.sit(order_for(year, [:berries]))
  expect year.reach() == [:noodles]
}

test "the Motes do the mending if they were kept going on soup" {
  expect year_of([:soup]).mender == :motes
  expect year_of([:noodles]).mender == :oodles
}

fn mender_among(seats: [Int; 6]) -> Family {
  choose_mender(Chamber.seated_by(family => seats[Int(family)]))
}

test mender_among {
  [30, 1, 1, 1, 1, 10] => :motes
  [2, 3, 8, 4, 5, 9]   => :rumbles
  [2, 3, 3, 7, 7, 1]   => :dollops
  [1, 1, 1, 1, 1, 1]   => :oodles
}

test "the Motes' night takes some cunning: reading out the menu isn't enough" {
  expect year_of([]).mender != :motes
}

test "soup that only starts with the medicine comes too late for the Motes" {
  var chamber = Chamber.new()
  for index, sitting in sittings[..12] {
    if sitting.event is some(event) { _ = chamber.apply(event) }

    // Before then they get cake when there is any, and no other dish feeds them.
    second_best: Dish = if sitting.menu().has(:cake) { :cake } else { :pears }
    _ = chamber.apply(:lunch(if index >= 10 { :soup } else { second_best }))
  }

  expect choose_mender(chamber) != :motes
}

test "any orders bring the year to its end, with Wren well" (numbers: [u8; 14]) {
  var year = Year.new()
  for number in numbers { _ = year.sit(order_numbered(year, number)) }
  expect year.is_over() and year.mender is not none
}

// `sit` applies the next sitting's event, so the first sitting can't have one.
expect sittings[0].event is none
