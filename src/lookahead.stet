// What the Clerk shows a chair who looks ahead. None of it gives away an order or a story.
import ./calendar { sittings }
import ./chamber { Cause }
import ./clerk
import ./page { Page }
import ./petitions { Petition }
import ./prospects
import ./year { Year }

// `opened` is how many sittings have opened so far.
pub fn list_petitions(edit page: Page, year: Year, opened: Int) {
  page.paragraph("The Clerk takes the petitions out from under the teapot.")
  page.gap()
  for petition in Petition.all {
    standing = if year.verdict(petition) is some(tally) {
      clerk.settlement(petition, tally)
    } else {
      "{prospects.standing(year, opened, petition).title}"
    }

    page.labeled("  {petition.family.title}".pad_end(12), "{clerk.terms(petition)}: {standing}")
    page.labeled(" ".repeat(12), """
      Presented at sitting {clerk.dated(petition.presented)}, due at {clerk.dated(petition.due)}.
      """)
  }
}

pub fn show_calendar(edit page: Page, year: Year) {
  page.paragraph("The Clerk unrolls the calendar. A season comes before that day's vote.")
  page.gap()
  for index, sitting in sittings {
    var notes = List<Text>()
    food = if year.lunches.get(index) is some(lunch) {
      "had {lunch.name}"
    } else {
      if sitting.event is some(season) { notes.push(cause_name(season)) }
      sitting.menu().map(dish => dish.name).join(", ")
    }

    if sitting.ends_earache { notes.push("mender chosen") }
    mark = if index == year.lunches.size { "next >" } else { "" }
    page.line("  {mark.pad_end(7)}{day(index + 1)}{food.pad_end(37)}{notes.join(", ")}")
  }
}

// Two columns, for a sitting's number and its month.
fn day(sitting: Int) -> Text {
  number = "{sitting}".pad_start(2)
  "{number}  {sittings[sitting - 1].month().pad_end(14)}"
}

fn cause_name(cause: Cause) -> Text {
  match cause {
    :lunch(dish) => dish.name
    :berry_glut => "berry glut"
    :cake_batter => "cake batter"
    :medicine => "medicine"
  }
}
