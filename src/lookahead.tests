import ./chairs { all_six, year_after }

test "the list of petitions has each one's standing, terms and dates" {
  var page = Page.new()
  list_petitions(edit page, year_after(all_six[..10]), 10)
  expect page.lines[3..] == [
    "  Rumbles   18 seats or more: granted, with 21 seats",
    "            Presented at sitting 1 (March), due at 3 (May).",
    "  Brambles  berries at least twice: granted, with 2 lunches in its span",
    "            Presented at sitting 4 (June), due at 6 (August).",
    "  Oodles    noodles at least twice: granted, with 2 lunches in its span",
    "            Presented at sitting 5 (July), due at 9 (November).",
    "  Dollops   7 seats or more: granted, with 7 seats",
    "            Presented at sitting 7 (September), due at 10 (December).",
    "  Pippins   more seats than any other family: open",
    "            Presented at sitting 10 (December), due at 13 (February).",
    "  Motes     at least 4 seats for every family: to come",
    "            Presented at sitting 11 (January), due at 14 (March Again).",
  ]
}
