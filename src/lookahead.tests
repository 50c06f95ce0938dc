import ./chairs { all_six, year_after }
import ./dishes { Dish }

test "the list of petitions has each one's standing, terms and dates" {
  var page = Page.new()
  list_petitions(edit page, year_after(all_six[..10]))
  expect page.lines[3..] == [
    "  Rumbles   18 seats or more: granted, with 21 seats",
    "            Presented at sitting 1 (March), due at 3 (May).",
    "  Brambles  berries at least twice: granted, with 2 lunches in its span",
    "            Presented at sitting 4 (June), due at 6 (August).",
    "  Oodles    noodles at least twice: granted, with 2 lunches in its span",
    "            Presented at sitting 5 (July), due at 9 (November).",
    "  Dollops   7 seats or more: granted, with 7 seats",
    "            Presented at sitting 7 (September), due at 10 (December).",
    "  Pippins   more seats than any other family: open",
    "            Presented at sitting 10 (December), due at 13 (February).",
    "  Motes     at least 4 seats for every family: to come",
    "            Presented at sitting 11 (January), due at 14 (March Again).",
  ]
}

fn calendar_after(lunches: [Dish]) -> List<Text> {
  var page = Page.new()
  show_calendar(edit page, year_after(lunches))
  page.lines[3..]
}

test "the calendar has past lunches, and the menus and seasons to come" {
  expect calendar_after(all_six[..5]) == [
    "          1  March         had pears",
    "          2  April         had lentils",
    "          3  May           had pears",
    "          4  June          had soup",
    "          5  July          had berries",
    "  next >  6  August        soup, pears, lentils, berries        berry glut",
    "          7  September     noodles, pears, lentils, yogurt",
    "          8  October       soup, pears, lentils, cake           cake batter",
    "          9  November      noodles, pears, lentils, yogurt",
    "         10  December      soup, noodles, pears, lentils, yogurt",
    "         11  January       soup, noodles, pears, yogurt         medicine",
    "         12  Late January  soup, noodles, pears, lentils        mender chosen",
    "         13  February      noodles, pears, lentils, yogurt",
    "         14  March Again   soup, noodles, pears, lentils, cake  cake batter",
  ]
}

test "after the last vote, the calendar has 14 lunches and no next vote" {
  lines = calendar_after(all_six)
  expect lines.size == 14 and lines.all(line => line.contains(" had ") and not line.has('>'))
  expect lines[11].ends_with("mender chosen")
}
