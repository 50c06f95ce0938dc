import ./chairs { order_for, order_numbered, unwrapped, year_of }

expect lunches_asked_for([:cake, :soup, :pears, :soup, :pears, :soup])
  == "barley soup 3 times, pears twice and cake once"

fn letter_after(wishes: [Dish]) -> Text {
  var page = Page.new()
  write(edit page, year_of(wishes))
  page.lines.join(" ")
}

test "the letter remembers who did the mending" {
  expect letter_after([:soup]).contains("It was the Motes who mended")
  expect letter_after([:noodles]).contains("It was the Oodles who mended")
}

test "the letter is just as fond, whichever dish the chair favored" {
  letter = letter_after([each(Dish.all)])
  expect letter.contains("it was all delicious") and letter.contains("With love")
  expect Family.all.all(family => letter.contains("{family.title}:"))
}

test fortune {
  1  => :few
  4  => :few
  5  => :comfortable
  13 => :comfortable
  14 => :crowded
  70 => :crowded
}

test "each family's part goes by the seats that it ends with" (numbers: [u8; 14]) {
  var year = Year.new(), page = Page.new()
  for number in numbers { _ = year.sit(order_numbered(year, number)) }
  write(edit page, year)
  letter = unwrapped(page.lines.join(" "))
  for family in Family.all {
    seats = year.chamber.seats(family)
    band: Fortune = if seats <= 4 { :few } else if seats <= 13 { :comfortable } else { :crowded }
    expect letter.contains("{family.title}: {unwrapped(message(family, band))}")
  }
}

test "a family has something different to say in each band" {
  family = each(Family.all)
  expect Set.of(Fortune.all.map(band => "{message(family, band)}")).size == 3
}

test "Pippins who have lost a seat over the year don't send out for more chairs" {
  lunches: List<Dish> = [
    :lentils,
    :lentils,
    :lentils,
    :lentils,
    :berries,
    :berries,
    :yogurt,
    :cake,
    :yogurt,
    :lentils,
    :pears,
    :soup,
    :pears,
    :lentils,
  ]
  var year = Year.new(), page = Page.new()
  for dish in lunches { _ = year.sit(order_for(year, [dish])) }
  expect year.chamber.seats(:pippins) == Family.pippins.first_seats - 1

  write(edit page, year)
  expect not unwrapped(page.lines.join(" ")).contains("more chairs")
}
