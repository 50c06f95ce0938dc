// The conversation with the player: a line comes in, and a page goes out.
import ./clerk
import ./commands { Question, Unclear }
import ./dishes { Dish }
import ./families { Family }
import ./guide
import ./letter
import ./lookahead
import ./page { Page }
import ./plans { BadPlan }
import ./reasons
import ./recovery
import ./refusals { OutOfTurn }
import ./vote
import ./year { BadOrder, Year }

pub type Game { pub readonly year: Year, pub readonly has_ended: Bool = false }

pub fn Game.new() -> Game { Game { year: Year.new() } }

pub fn Game.welcome(self) -> Page {
  var page = Page.new()
  guide.welcome(edit page)
  @prompt(edit page)
  page
}

// What's proved of every answer is in promises.stet.
pub fn Game.answer(edit self, line: Str) -> Page uses nothing {
  require not @has_ended

  var page = Page.new()
  @obey(edit page, line) catch problem {
    page.paragraph(match problem {
      Unclear(unclear) => refusals.explain_unclear(unclear)
      BadOrder(bad) => refusals.explain_bad_order(bad, @year)
      BadPlan(bad) => refusals.explain_bad_plan(bad)
      OutOfTurn(out_of_turn) => refusals.explain_out_of_turn(out_of_turn)
    })
  }

  @prompt(edit page)
  page
}

fn Game.obey(edit self, edit page: Page, line: Str) {
  match commands.parse(line) {
    :help => guide.help(edit page)
    :rules => guide.rules(edit page)
    :petitions => lookahead.list_petitions(edit page, @year)
    :calendar => lookahead.show_calendar(edit page, @year)
    :plan(dishes) => lookahead.show_plan(edit page, plans.suppose(@year, dishes))
    :quit if @year.is_over() => @go_on(edit page)  // Nobody who got this far misses the letter.
    :quit => @adjourn(edit page)
    :go_on => @go_on(edit page)
    :order(_) if not @year.is_in_session => fail OutOfTurn.in_recess
    :order(order) => @hold_vote(edit page, order)
    :study(question) => @study(edit page, question)
  }
}

// Answers a question about the next vote, whether or not its sitting has opened.
fn Game.study(self, edit page: Page, question: Question) {
  // Between sittings, an answer that shows seats or votes says how a coming season changes them.
  spec shows_numbers = question is not :why(_)
  spec awaits_season =
    not @year.is_in_session and not @year.is_over() and @year.sitting().season is not none

  claim clerk.foretell_season.calls.size
    == if succeeds and shows_numbers and awaits_season { 1 } else { 0 }
  claim every clerk.foretell_season(_, season, changes) returned _ {
    awaits_season and @year.sitting().season == season and changes == @year.season_changes()
  }

  if @year.is_over() { fail OutOfTurn.no_votes_left }
  if not @year.is_in_session { clerk.name_coming_sitting(edit page, @year) }

  // A season only has to be explained before numbers, and neither a refusal nor `why` has any.
  if question is :rehearse(order) { @year.check_order(order) }
  if question is not :why(_) and @year.unannounced_season() is some(season) {
    clerk.foretell_season(edit page, season, @year.season_changes())
  }

  match question {
    :rehearse(order) =>
      clerk.read_rehearsal(edit page, @year.chamber, vote.hold(@year.chamber, order))
    :count => clerk.read_pairs(edit page, @year)
    :rankings => clerk.read_rankings(edit page, @year)
    :why(families) => for family in families {
      reasons.give_reasons(edit page, family, @year.sitting().menu())
    }
  }
}

fn Game.go_on(edit self, edit page: Page) {
  if @year.is_over() {
    letter.write(edit page, @year)
    @has_ended = true
  } else if not @year.is_in_session {
    @year.open_sitting()
    clerk.open_sitting(edit page, @year)
  }
}

fn Game.hold_vote(edit self, edit page: Page, order: [Dish]) {
  before = @year
  outcome = @year.sit(order)
  clerk.read_outcome(edit page, before, outcome)
  if @year.just_settled() is some((petition, tally)) {
    clerk.read_verdict(edit page, petition, tally)
  }

  if before.mender is none and @year.mender is some(mender) {
    recovery.tell(edit page, mender, outcome.lunch_changes[Int(Family.motes)].after)
  }
}

fn Game.adjourn(edit self, edit page: Page) {
  page.paragraph("The house is adjourned. Wren has a sandwich, and is perfectly all right.")
  @has_ended = true
}

fn Game.prompt(self, edit page: Page) {
  if @has_ended { return }
  if @year.is_in_session {
    page.paragraph("In what order, Chair? Name {clerk.names(@year.sitting().menu())}.")
  } else {
    page.paragraph("Press Enter to go on.")
  }
}
