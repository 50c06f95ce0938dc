// The conversation with the player: a line comes in, and a page goes out.
import ./clerk
import ./commands { Question, Unclear }
import ./dishes { Dish }
import ./families { Family }
import ./guide
import ./letter
import ./lookahead
import ./page { Page }
import ./plans { BadPlan }
import ./reasons
import ./recovery
import ./refusals { OutOfTurn }
import ./vote { is_whole_order, left_after }
import ./year { BadOrder, Year }

pub type Game { pub readonly year: Year, pub readonly has_ended: Bool = false }

pub fn Game.new() -> Game { Game { year: Year.new() } }

pub fn Game.welcome(self) -> Page {
  var page = Page.new()
  guide.welcome(edit page)
  @prompt(edit page)
  page
}

pub fn Game.answer(edit self, line: Str) -> Page uses nothing {
  require not @has_ended

  // The order is the chair's only power. A whole one that's given in session decides lunch, and no
  // other line changes the year, except to open a sitting.
  claim if commands.parse(line) returns :order(order)
      and old @year.is_in_session
      and is_whole_order((old @year).sitting().menu(), order) {
    @year.lunches == old @year.lunches + [left_after(old @year.chamber, order, order.size - 1)]
  } else if commands.parse(line) returns :go_on and not (old @year).is_over() {
    @year.is_opening_of(old @year)
  } else {
    identical(@year, old @year)
  }

  // Quitting always ends the game. Nothing else does, apart from going on to the letter.
  claim @has_ended
    == (commands.parse(line) returns :quit
      or (commands.parse(line) returns :go_on and (old @year).is_over()))

  // Until then, going on always leaves the house sitting, so no year gets stuck in a recess.
  claim if commands.parse(line) returns :go_on and not @year.is_over() { @year.is_in_session }

  // Nothing is saved, so a year that isn't over is only lost by asking to leave in so many words.
  claim if not @year.is_over() { @has_ended == commands.asks_to_leave(line) }

  // A sitting lasts until its vote, unless the chair quits.
  claim if old @year.is_in_session and not @year.is_in_session {
    @year.lunches != old @year.lunches
  }

  // The Clerk is given a vote's real outcome, and a recess follows.
  claim clerk.read_outcome.calls.size == @year.lunches.size - (old @year).lunches.size
  claim before clerk.read_outcome(_, _, outcome) { last Year.sit returned real and outcome == real }
  claim every clerk.read_outcome(_, year, outcome) returned _ {
    year == old @year
      and not year.is_over()
      and @year == year.after(outcome.vote.winner)
      and not @year.is_in_session
  }

  // A sitting only begins with the Clerk opening it, which announces its season.
  claim if @year.is_in_session and not old @year.is_in_session {
    clerk.open_sitting(year: @year) called
  }

  // A rehearsal is of the order that was typed, with the seats as they are.
  claim every clerk.read_rehearsal(_, seated, rehearsed) returned _ {
    commands.parse(line) returns :study(:rehearse(order))
      and order.size > 0
      and seated == @year.chamber
      and rehearsed == vote.hold(seated, order)
  }

  // In a sitting or before it, an order can be tried exactly when it could be given at that vote.
  claim clerk.read_rehearsal.calls.size
    == if commands.parse(line) returns :study(:rehearse(order))
        and not @year.is_over()
        and is_whole_order(@year.sitting().menu(), order) {
          1
        } else {
          0
        }

  // The vote is counted just as a rehearsal is. Only a vote changes the year, so a trial comes true
  // whatever is typed in between.
  claim every clerk.read_outcome(_, _, outcome) returned _ {
    commands.parse(line) returns :order(order)
      and order.size > 0
      and outcome.vote == vote.hold(old @year.chamber, order)
  }

  // An order between sittings does nothing, so no vote is held by accident.
  claim if commands.parse(line) returns :order(_) and not old @year.is_in_session {
    identical(self, old self)
  }

  // A line is refused when obeying it fails, as it does for any line that can't be read. That
  // changes nothing at all.
  claim if Game.obey never returned _ { identical(self, old self) }
  claim if commands.parse(line) fails { Game.obey never returned _ }

  // Studying and looking ahead change nothing at all, and start from the year as it really is.
  claim if commands.parse(line) returns :study(_) | :petitions | :calendar | :plan(_) {
    identical(self, old self) and clerk.open_sitting never called
  }

  claim every clerk.read_rankings(_, year) returned _ { year == @year }
  claim every clerk.read_pairs(_, year) returned _ { year == @year }
  claim every lookahead.list_petitions(_, year) returned _ { year == @year }
  claim every lookahead.show_plan(_, plan) returned _ {
    commands.parse(line) returns :plan(dishes) and plan == plans.suppose(@year, dishes)
  }

  // A verdict is read once, after the petition's due lunch, with the numbers that settled it.
  claim clerk.read_verdict.calls.size
    == if @year.lunches != old @year.lunches and @year.lunches.size is 3 | 6 | 9 | 10 | 13 | 14 {
      1
    } else {
      0
    }

  claim every clerk.read_verdict(_, petition, tally) returned _ {
    petition.due == @year.lunches.size and @year.verdict(petition) == tally
  }

  // Nobody who gets through the last vote leaves without the letter.
  claim if @has_ended and @year.is_over() { letter.write called }

  // The night is told once, after the 12th lunch, with the real mender and number of Motes.
  claim recovery.tell.calls.size
    == if (old @year).lunches.size == 11 and @year.lunches.size == 12 { 1 } else { 0 }
  claim every recovery.tell(_, mender, motes) returned _ {
    @year.mender == mender and motes == @year.chamber.seats(:motes)
  }

  var page = Page.new()
  @obey(edit page, line) catch problem {
    page.paragraph(match problem {
      Unclear(unclear) => refusals.explain_unclear(unclear)
      BadOrder(bad) => refusals.explain_bad_order(bad, @year)
      BadPlan(bad) => refusals.explain_bad_plan(bad)
      OutOfTurn(out_of_turn) => refusals.explain_out_of_turn(out_of_turn)
    })
  }

  @prompt(edit page)
  page
}

fn Game.obey(edit self, edit page: Page, line: Str) {
  match commands.parse(line) {
    :help => guide.help(edit page)
    :rules => guide.rules(edit page)
    :petitions => lookahead.list_petitions(edit page, @year)
    :calendar => lookahead.show_calendar(edit page, @year)
    :plan(dishes) => lookahead.show_plan(edit page, plans.suppose(@year, dishes))
    :quit if @year.is_over() => @go_on(edit page)  // Nobody who got this far misses the letter.
    :quit => @adjourn(edit page)
    :go_on => @go_on(edit page)
    :order(_) if not @year.is_in_session => fail OutOfTurn.in_recess
    :order(order) => @hold_vote(edit page, order)
    :study(question) => @study(edit page, question)
  }
}

// Answers a question about the next vote, whether or not its sitting has opened.
fn Game.study(self, edit page: Page, question: Question) {
  // Between sittings, an answer that shows seats or votes says how a coming season changes them.
  spec shows_numbers = question is not :why(_)
  spec awaits_season =
    not @year.is_in_session and not @year.is_over() and @year.sitting().season is not none

  claim clerk.foretell_season.calls.size
    == if succeeds and shows_numbers and awaits_season { 1 } else { 0 }
  claim every clerk.foretell_season(_, season, changes) returned _ {
    awaits_season and @year.sitting().season == season and changes == @year.season_changes()
  }

  if @year.is_over() { fail OutOfTurn.no_votes_left }
  if not @year.is_in_session { clerk.name_coming_sitting(edit page, @year) }

  // A season only has to be explained before numbers, and neither a refusal nor `why` has any.
  if question is :rehearse(order) { @year.check_order(order) }
  if question is not :why(_) and @year.unannounced_season() is some(season) {
    clerk.foretell_season(edit page, season, @year.season_changes())
  }

  match question {
    :rehearse(order) => clerk.read_rehearsal(edit page, @year.chamber, @year.rehearse(order))
    :count => clerk.read_pairs(edit page, @year)
    :rankings => clerk.read_rankings(edit page, @year)
    :why(families) => for family in families {
      reasons.give_reasons(edit page, family, @year.sitting().menu())
    }
  }
}

fn Game.go_on(edit self, edit page: Page) {
  if @year.is_over() {
    letter.write(edit page, @year)
    @has_ended = true
  } else if not @year.is_in_session {
    @year.open_sitting()
    clerk.open_sitting(edit page, @year)
  }
}

fn Game.hold_vote(edit self, edit page: Page, order: [Dish]) {
  before = @year
  outcome = @year.sit(order)
  clerk.read_outcome(edit page, before, outcome)
  if @year.just_settled() is some((petition, tally)) {
    clerk.read_verdict(edit page, petition, tally)
  }

  if before.mender is none and @year.mender is some(mender) {
    recovery.tell(edit page, mender, outcome.lunch_changes[Int(Family.motes)].after)
  }
}

fn Game.adjourn(edit self, edit page: Page) {
  page.paragraph("The house is adjourned. Wren has a sandwich, and is perfectly all right.")
  @has_ended = true
}

fn Game.prompt(self, edit page: Page) {
  if @has_ended { return }
  if @year.is_in_session {
    page.paragraph("In what order, Chair? Name {clerk.names(@year.sitting().menu())}.")
  } else {
    page.paragraph("Press Enter to go on.")
  }
}
