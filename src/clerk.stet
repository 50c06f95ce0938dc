// What the Clerk reads out before and after each vote.
import ./calendar { sittings }
import ./chamber { Cause, Chamber, Change }
import ./dishes { Dish }
import ./families { Family, helping }
import ./page { Page, listed, times }
import ./petitions { Petition, Tally }
import ./pleas
import ./prospects
import ./vote { Round, Vote }
import ./year { Outcome, Year }

pub fn open_sitting(edit page: Page, year: Year) {
  require year.is_in_session

  // The sitting's season is announced once, with what it really changed.
  claim read_changes.calls.size == if year.sitting().season is none { 0 } else { 1 }
  claim every read_changes(_, cause, changes) returned _ {
    year.sitting().season == cause and changes == year.season_changes()
  }

  sitting = year.sitting()
  page.heading("{sitting.heading} ({year.sitting_number()} of {sittings.size})")
  page.paragraph(sitting.scene)
  if sitting.season is some(season) { read_changes(edit page, season, year.season_changes()) }

  page.gap()
  for (family, speech) in sitting.speeches { read_speech(edit page, family, speech) }

  for petition in Petition.all {
    if petition.presented == year.sitting_number() { present(edit page, petition) }
  }

  read_rankings(edit page, year)
  read_pending(edit page, year)
}

pub fn name_coming_sitting(edit page: Page, year: Year) {
  page.paragraph("The Clerk turns ahead to sitting {dated(year.sitting_number())}.")
}

pub fn foretell_season(edit page: Page, season: Cause, changes: [Change]) {
  page.paragraph("The season will change the seats before that vote. The Clerk allows for it:")
  read_changes(edit page, season, changes)
}

fn read_speech(edit page: Page, family: Family, speech: Str) {
  page.beside_family("{family.title}:", speech)
}

fn present(edit page: Page, petition: Petition) {
  due = "sitting {dated(petition.due)}"
  counted = match petition.terms {
    :lunches(_, _) => "from today to {due}, both included"
    :seats(_) | :most_seats | :seats_for_all(_) => "counted after lunch at {due}"
  }

  page.paragraph(
    "The {petition.family.title} present a petition. It asks for {terms(petition)}, {counted}."
  )
  page.gap()
  read_speech(edit page, petition.family, pleas.plea(petition))
}

// Sittings are numbered from 1.
pub fn dated(sitting: Int) -> Text { "{sitting} ({sittings[sitting - 1].month()})" }

pub fn terms(petition: Petition) -> Text {
  match petition.terms {
    :seats(needed) => "{needed} seats or more"
    :lunches(dish, needed) => "{dish.title} at least {times(needed)}"
    :most_seats => "more seats than any other family"
    :seats_for_all(needed) => "at least {needed} seats for every family"
  }
}

// Gives a line to each petition that has been presented, and isn't settled yet.
fn read_pending(edit page: Page, year: Year) {
  today = year.sitting_number()
  page.gap()
  page.line("  Petition  Asks for                           Span   So far      Standing")
  for petition in Petition.all {
    if not petition.presented <= today <= petition.due { continue }
    span = "{petition.presented}-{petition.due}"
    asked = "{petition.family.title.pad_end(10)}{terms(petition).pad_end(35)}{span.pad_end(7)}"
    so_far = progress(petition, petition.tally(year.chamber, year.lunches))
    standing = prospects.standing(year, petition)
    page.line("  {asked}{so_far.pad_end(12)}{standing.title}")
  }
}

fn progress(petition: Petition, tally: Tally) -> Text {
  match petition.terms {
    :seats(_) => tally.count.with_noun("seat", "seats")
    :lunches(_, _) => "{tally.count} of {tally.needed}"
    :most_seats => "{tally.count} vs {tally.needed - 1}"
    :seats_for_all(_) => "fewest {tally.count}"
  }
}

pub fn read_verdict(edit page: Page, petition: Petition, tally: Tally) {
  page.paragraph("""
    The {petition.family.title}' petition, for {terms(petition)}, is {settlement(petition, tally)}.
    """)
  page.gap()
  read_speech(edit page, petition.family, pleas.answer(petition, tally.is_enough()))
}

// Says how a petition went, and the numbers that decided it.
pub fn settlement(petition: Petition, tally: Tally) -> Text {
  seats = tally.count.with_noun("seat", "seats")
  numbers = match petition.terms {
    :seats(_) => seats
    :lunches(_, _) => "{tally.count.with_noun("lunch", "lunches")} in its span"
    :most_seats => "{seats} to the largest other family's {tally.needed - 1}"
    :seats_for_all(_) => "{seats} for the smallest family"
  }

  "{if tally.is_enough() { "granted" } else { "missed" }}, with {numbers}"
}

pub fn read_rankings(edit page: Page, year: Year) {
  menu = year.sitting().menu()
  page.gap()
  page.line("  Family  Seats  Ranking, best first (+ seats gained if that dish wins)")
  for family in Family.all {
    ranking = family.rank(menu).map(dish => ranked_dish(family, dish).pad_end(9)).join(" > ")
    page.line("  {family.title.pad_end(10)}{column(year.chamber.seats(family))}  {ranking}")
  }

  page.paragraph(match year.reach() {
    [only] => "The Clerk sighs. With these seats, every order ends in {only.name}."
    several => "The Clerk murmurs that they could be led to {names(several, "or")}."
  })
}

fn ranked_dish(family: Family, dish: Dish) -> Text {
  if helping(family, dish) is some(gain) { "{dish.name}+{gain}" } else { dish.name }
}

pub fn names(dishes: [Dish], conjunction: Str = "and") -> Text {
  listed(dishes.map(dish => "{dish.name}"), conjunction)
}

fn column(number: Int) -> Text { "{number}".pad_start(3) }

// `year` is as it stood when the vote was called.
pub fn read_outcome(edit page: Page, year: Year, outcome: Outcome) {
  winner = outcome.vote.winner
  read_vote(edit page, year.chamber, outcome.vote)
  page.paragraph(
    "Wren has a sudden hankering for {winner.title}. {year.sitting().lunch_story(winner)}"
  )
  read_changes(edit page, :lunch(winner), outcome.lunch_changes)
}

pub fn read_rehearsal(edit page: Page, chamber: Chamber, rehearsed: Vote) {
  read_vote(edit page, chamber, rehearsed)
  page.paragraph("So it would be {rehearsed.winner.title}. The Clerk rubs it out again.")
}

pub fn read_pairs(edit page: Page, year: Year) {
  menu = year.sitting().menu()
  page.paragraph("The Clerk counts heads, or what pass for them.")
  for index, dish in menu {
    for rival_index, rival in menu {
      round = vote.count(year.chamber, dish, rival)
      score = "{round.for_holder} to {round.for_challenger}"
      if round.for_holder > round.for_challenger {
        page.line("  {dish.name.pad_end(7)} would beat {rival.name.pad_end(7)}  {score}")
      } else if round.for_holder == round.for_challenger and index < rival_index {
        page.line(
          "  {dish.name.pad_end(7)} would tie  {rival.name.pad_end(7)}  {score} (the earlier stays on)"
        )
      }
    }
  }
}

fn read_vote(edit page: Page, chamber: Chamber, held: Vote) {
  page.gap()
  for index, round in held.rounds {
    Round { holder, challenger, for_holder, for_challenger } = round
    page.line("Round {index + 1}: {round_result(round)}.")
    page.line(side(chamber, holder, challenger, for_holder))
    page.line(side(chamber, challenger, holder, for_challenger))
  }
}

fn side(chamber: Chamber, dish: Dish, rival: Dish, votes: Int) -> Text {
  backers = Family.all
    .filter(family => family.prefers(dish, rival))
    .map(family => "{family.title} {chamber.seats(family)}")
  "  {dish.name.pad_end(8)}{column(votes)}  {backers.join(", ")}"
}

fn round_result(round: Round) -> Text {
  winner = round.winner()
  ending = if winner.is_plural { "" } else { "s" }
  if round.for_holder == round.for_challenger { return "a tie, so {winner.name} stay{ending} on" }
  "{winner.name} win{ending}"
}

fn read_changes(edit page: Page, cause: Cause, changes: [Change]) {
  page.gap()
  for change in changes {
    if cause is :berry_glut and change.after == change.before { continue }
    seats = "{column(change.before)} ->{column(change.after)}"
    page.line("  {change.family.title.pad_end(10)}{seats}  {reason(cause, change)}")
  }
}

fn reason(cause: Cause, change: Change) -> Text {
  match cause {
    :lunch(dish) if change.after > change.before => "fed by the {dish.title}"
    :lunch(_) if change.after < change.before => "went without"
    :lunch(_) => "went without, but the last one holds on"
    :berry_glut => "fed by the berry glut"
    :cake_batter => "fed by a lick of cake batter"
    :medicine if change.after < change.before => "halved by the medicine"
    :medicine => "the last one hid from the medicine"
  }
}
