import ./chairs { year_of }

expect lunches_asked_for([:cake, :soup, :pears, :soup, :pears, :soup])
  == "barley soup 3 times, pears twice and cake once"

fn letter_after(wishes: [Dish]) -> Text {
  var page = Page.new()
  write(edit page, year_of(wishes))
  page.lines.join(" ")
}

test "the letter remembers who did the mending" {
  expect letter_after([:soup]).contains("It was the Motes who mended")
  expect letter_after([:noodles]).contains("It was the Oodles who mended")
}

test "the letter is just as fond, whichever dish the chair favored" {
  letter = letter_after([each(Dish.all)])
  expect letter.contains("it was all delicious") and letter.contains("With love")
  expect Family.all.all(family => letter.contains("{family.title}:"))
}
