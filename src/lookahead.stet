// What the Clerk shows a chair who looks ahead. None of it gives away an order or a story.
import ./calendar { sittings }
import ./chamber { Cause, Chamber }
import ./clerk
import ./families { Family }
import ./page { Page }
import ./petitions { Petition }
import ./plans { Obstacle, Plan }
import ./prospects
import ./year { Year }

pub fn list_petitions(edit page: Page, year: Year) {
  page.paragraph("The Clerk takes the petitions out from under the teapot.")
  page.gap()
  for petition in Petition.all {
    standing = if year.verdict(petition) is some(tally) {
      clerk.settlement(petition, tally)
    } else {
      "{prospects.standing(year, petition).title}"
    }

    page.beside_family(petition.family.title, "{clerk.terms(petition)}: {standing}")
    page.beside_family(
      "",
      """
        Presented at sitting {clerk.dated(petition.presented)}, due at {clerk.dated(petition.due)}.
        """,
    )
  }
}

pub fn show_calendar(edit page: Page, year: Year) {
  page.paragraph("The Clerk unrolls the calendar. A season comes before that day's vote.")
  page.gap()
  for index, sitting in sittings {
    var notes = List<Text>()
    food = if year.lunches.get(index) is some(lunch) {
      "had {lunch.name}"
    } else {
      if sitting.season is some(season) { notes.push(cause_name(season)) }
      sitting.menu().map(dish => dish.name).join(", ")
    }

    if sitting.ends_earache { notes.push("mender chosen") }
    number = index + 1
    mark = if number == year.sitting_number() { "next >" } else { "" }
    page.line("  {mark.pad_end(7)}{day(number)}{food.pad_end(37)}{notes.join(", ")}")
  }
}

pub fn show_plan(edit page: Page, plan: Plan) {
  var rows = Page.new()
  for step, year in plan.years {
    if step > 0 { show_latest_lunch(edit rows, year) }

    if year.unannounced_season() is some(season) {
      show_seats(edit rows, year.sitting_number(), season, year.chamber)
    }
  }

  page.paragraph("The Clerk takes up a pencil. This is only supposing, and changes nothing.")
  if not rows.lines.is_empty() {
    page.gap()
    page.line("  Seats after".pad_end(31) + Family.all.map(family => " {family.title}").join(""))
    for row in rows.lines { page.line(row) }
  }

  last = plan.years.last() else panic("a plan begins with the year as it stands")
  page.paragraph(conclusion(last, plan.obstacle))
}

fn show_latest_lunch(edit page: Page, year: Year) {
  held = year.lunches.size
  show_seats(edit page, held, :lunch(year.lunches[held - 1]), year.after_lunch[held - 1])

  indent = " ".repeat(8)
  if year.just_settled() is some((petition, tally)) {
    page.labeled(indent, """
      The {petition.family.title}' petition would be {clerk.settlement(petition, tally)}.
      """)
  }

  if sittings[held - 1].ends_earache and year.mender is some(mender) {
    page.labeled(indent, "The {mender.title} would do the mending.")
  }
}

fn show_seats(edit page: Page, sitting: Int, cause: Cause, chamber: Chamber) {
  seats = Family.all.map(family => "{chamber.seats(family)}".pad_start(family.title.size + 1))
  page.line("  {day(sitting)}{cause_name(cause).pad_end(11)}{seats.join("")}")
}

// `year` is as the plan leaves it.
fn conclusion(year: Year, obstacle: Obstacle?) -> Text {
  if year.is_over() { return "That would be the last lunch of the year." }
  next = "sitting {clerk.dated(year.sitting_number())}"
  reach = match year.reach() {
    [only] => "only {only.name} would be within reach"
    several => "{clerk.names(several)} would be within reach"
  }

  match obstacle {
    none => "Then at {next}, {reach}."
    some(:off_the_menu(dish)) =>
      "The plan stops at {next}, where {dish.name} would be off the menu. There, {reach}."
    some(:out_of_reach(dish)) => """
      The plan stops at {next}, where {dish.name} would be on the menu but out of reach. There,
      {reach}.
      """
  }
}

// Two columns, for a sitting's number and its month.
fn day(sitting: Int) -> Text {
  number = "{sitting}".pad_start(2)
  "{number}  {sittings[sitting - 1].month().pad_end(14)}"
}

fn cause_name(cause: Cause) -> Text {
  match cause {
    :lunch(dish) => dish.name
    :berry_glut => "berry glut"
    :cake_batter => "cake batter"
    :medicine => "medicine"
  }
}
