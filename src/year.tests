import ./chairs { order_for, order_numbered, year_of }

fn Year.reach(self) -> List<Dish> { vote.within_reach(@chamber, @sitting().menu()) }

test "an order has to name each of today's dishes once" {
  var year = Year.new()
  expect year.sit([:noodles, :pears, :cake]) fails :not_on_menu(:cake)
  expect year.sit([:noodles, :pears, :pears]) fails :repeated(:pears)
  expect year.sit([:pears]) fails :left_out([:noodles, :lentils])
  expect year.sit([]) fails :left_out(_)
  expect year.lunches.is_empty()
}

test "if noodles keep winning, soon nothing else can be arranged" {
  var year = Year.new()
  expect year.reach() == [:noodles, :pears, :lentils]
  for _ in 0..2 { _ = year.sit(order_for(year, [:noodles])) }
  expect year.reach() == [:noodles]

  // June has no noodles, which gives the chair a way back.
  _ = year.sit(order_for(year, [:pears]))
  expect year.lunches == [:noodles, :noodles, :noodles]
  expect year.reach().size > 1
}

test "the Motes do the mending if they were kept going on soup" {
  expect year_of([:soup]).mender == :motes
  expect year_of([:noodles]).mender == :oodles
}

test "any orders bring the year to its end, with Wren well" (numbers: [u8; 14]) {
  var year = Year.new()
  for number in numbers { _ = year.sit(order_numbered(year, number)) }
  expect year.is_over() and year.mender is not none
}

// `sit` applies the next sitting's event, so the first sitting can't have one.
expect sittings[0].event is none
