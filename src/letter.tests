import ./chairs { all_six, order_numbered, pippins_tie, spelled, unwrapped, year_after, year_of }

expect lunches_asked_for([:cake, :soup, :pears, :soup, :pears, :soup])
  == "barley soup 3 times, pears twice and cake once"

fn letter_of(year: Year) -> Text {
  var page = Page.new()
  write(edit page, year)
  page.lines.join("\n")
}

test "the letter remembers who did the mending" {
  expect unwrapped(letter_of(year_of([:soup]))).contains("It was the Motes who mended")
  expect unwrapped(letter_of(year_of([:noodles]))).contains("It was the Oodles who mended")
}

test "the letter is just as fond, whichever dish the chair favored" {
  letter = unwrapped(letter_of(year_of([each(Dish.all)])))
  expect letter.contains("it was all delicious") and letter.contains("With love")
  expect Family.all.all(family => letter.contains("{family.title}:"))
}

test fortune {
  1  => :few
  4  => :few
  5  => :comfortable
  13 => :comfortable
  14 => :crowded
  70 => :crowded
}

test "each family's part goes by the seats that it ends with" (numbers: [u8; 14]) {
  var year = Year.new()
  for number in numbers { _ = year.sit(order_numbered(year, number)) }
  letter = unwrapped(letter_of(year))
  for family in Family.all {
    seats = year.chamber.seats(family)
    band: Fortune = if seats <= 4 { :few } else if seats <= 13 { :comfortable } else { :crowded }
    expect letter.contains("{family.title}: {unwrapped(message(family, band))}")
  }
}

test "a family has something different to say in each band" {
  family = each(Family.all)
  expect Set.of(Fortune.all.map(band => "{message(family, band)}")).size == 3
}

test "Pippins who have lost a seat over the year don't send out for more chairs" {
  year = year_after(spelled("l l l l b b y c y l p s p l"))
  expect year.chamber.seats(:pippins) == Family.pippins.first_seats - 1
  expect not unwrapped(letter_of(year)).contains("more chairs")
}

test "each family ends its part with how its own petition went" {
  year = each(year_after(all_six), year_after(pippins_tie + [:soup]), year_of([:noodles]))
  parts = letter_of(year).split_text("\n\n").map(part => unwrapped(part))
  for petition in Petition.all {
    sentence = recollection(petition, year.has_granted(petition)).trim_prefix("/ ")
    expect parts.any(part => {
      part.starts_with("{petition.family.title}: ") and part.ends_with(unwrapped(sentence))
    })
  }
}

test "the Brambles' sentence is a couplet of its own" {
  expect letter_of(year_after(all_six)).contains("""
    unmatched.
                We begged two berry lunches, Wren,
                and summer brought them, there and then.
    """)
}

test "only a year with all six granted has the further postscript" {
  expect letter_of(year_after(all_six)).contains("any of it.\n\nP.P.S. All six")

  five = year_after(all_six[..13] + [:pears])
  expect Petition.all.count(petition => five.has_granted(petition)) == 5
  expect letter_of(each(five, year_of([:noodles]))).ends_with("nothing to do with any of it.")
}
