// What `Game.answer` does with any line, in any game that hasn't ended, a subject at a time.
//
// Nothing here runs. A lemma can't call a function that edits its argument, so each subject is a
// plain function that only answers the line.
import ./clerk
import ./commands { asks_to_leave, parse }
import ./game { Game }
import ./letter
import ./lookahead
import ./plans
import ./recovery
import ./vote { is_whole_order, left_after }
import ./year { Year }

pub fn opening_a_sitting(edit game: Game, line: Str) {
  require not game.has_ended

  // Until the last vote, going on always leaves the house sitting, so no year gets stuck.
  claim if parse(line) returns :go_on and not game.year.is_over() { game.year.is_in_session }

  // A sitting only begins with the Clerk opening it, which announces its season.
  claim if game.year.is_in_session and not old game.year.is_in_session {
    clerk.open_sitting(year: game.year) called
  }

  // It then lasts until its vote.
  claim if old game.year.is_in_session and not game.year.is_in_session {
    game.year.lunches != old game.year.lunches
  }

  _ = game.answer(line)
}

pub fn voting(edit game: Game, line: Str) {
  require not game.has_ended

  // The order is the chair's only power. A whole one that's given in session decides lunch, and no
  // other line changes the year, except to open a sitting.
  claim if parse(line) returns :order(order)
      and old game.year.is_in_session
      and is_whole_order((old game.year).sitting().menu(), order) {
    game.year.lunches
      == old game.year.lunches + [left_after(old game.year.chamber, order, order.size - 1)]
  } else if parse(line) returns :go_on and not (old game.year).is_over() {
    game.year.is_opening_of(old game.year)
  } else {
    identical(game.year, old game.year)
  }

  // The Clerk is given a vote's real outcome, and a recess follows.
  claim clerk.read_outcome.calls.size == game.year.lunches.size - (old game.year).lunches.size
  claim before clerk.read_outcome(_, _, outcome) { last Year.sit returned real and outcome == real }
  claim every clerk.read_outcome(_, year, outcome) returned _ {
    year == old game.year
      and not year.is_over()
      and game.year == year.after(outcome.vote.winner)
      and not game.year.is_in_session
  }

  // The vote is counted just as a rehearsal is. Only a vote changes the seats, so a trial comes
  // true whatever is typed in between.
  claim every clerk.read_outcome(_, _, outcome) returned _ {
    parse(line) returns :order(order)
      and order.size > 0
      and outcome.vote == vote.hold(old game.year.chamber, order)
  }

  _ = game.answer(line)
}

pub fn after_lunch(edit game: Game, line: Str) {
  require not game.has_ended

  // A verdict is read once, after the petition's due lunch, with the numbers that settled it.
  claim clerk.read_verdict.calls.size
    == if game.year.lunches != old game.year.lunches
        and game.year.lunches.size is 3 | 6 | 9 | 10 | 13 | 14 {
          1
        } else {
          0
        }

  claim every clerk.read_verdict(_, petition, tally) returned _ {
    petition.due == game.year.lunches.size and game.year.verdict(petition) == tally
  }

  // The night is told once, after the 12th lunch, with the real mender and number of Motes.
  claim recovery.tell.calls.size
    == if (old game.year).lunches.size == 11 and game.year.lunches.size == 12 { 1 } else { 0 }
  claim every recovery.tell(_, mender, motes) returned _ {
    game.year.mender == mender and motes == game.year.chamber.seats(:motes)
  }

  _ = game.answer(line)
}

pub fn studying_and_looking_ahead(edit game: Game, line: Str) {
  require not game.has_ended

  // In a sitting or before it, an order can be tried exactly when it could be given at that vote.
  claim clerk.read_rehearsal.calls.size
    == if parse(line) returns :study(:rehearse(order))
        and not game.year.is_over()
        and is_whole_order(game.year.sitting().menu(), order) {
          1
        } else {
          0
        }

  // A rehearsal is of the order that was typed, with the seats as they are.
  claim every clerk.read_rehearsal(_, seated, rehearsed) returned _ {
    parse(line) returns :study(:rehearse(order))
      and order.size > 0
      and seated == game.year.chamber
      and rehearsed == vote.hold(seated, order)
  }

  // The other answers start from the year as it really is, too.
  claim every clerk.read_rankings(_, year) returned _ { year == game.year }
  claim every clerk.read_pairs(_, year) returned _ { year == game.year }
  claim every lookahead.list_petitions(_, year) returned _ { year == game.year }
  claim every lookahead.show_plan(_, plan) returned _ {
    parse(line) returns :plan(dishes) and plan == plans.suppose(game.year, dishes)
  }

  _ = game.answer(line)
}

pub fn changing_nothing(edit game: Game, line: Str) {
  require not game.has_ended

  // Studying and looking ahead change nothing at all, and open no sitting.
  claim if parse(line) returns :study(_) | :petitions | :calendar | :plan(_) {
    identical(game, old game) and clerk.open_sitting never called
  }

  // Nor does an order between sittings, so no vote is held by accident.
  claim if parse(line) returns :order(_) and not old game.year.is_in_session {
    identical(game, old game)
  }

  // Nor does a refused line, which is one that obeying fails on. That includes any that can't be
  // read.
  claim if Game.obey never returned _ { identical(game, old game) }
  claim if parse(line) fails { Game.obey never returned _ }

  _ = game.answer(line)
}

pub fn leaving(edit game: Game, line: Str) {
  require not game.has_ended

  // Quitting always ends the game. Nothing else does, apart from going on to the letter.
  claim game.has_ended
    == (parse(line) returns :quit or (parse(line) returns :go_on and (old game.year).is_over()))

  // Nothing is saved, so a year that isn't over is only lost by asking to leave in so many words.
  claim if not game.year.is_over() { game.has_ended == asks_to_leave(line) }

  // Nobody who gets through the last vote leaves without the letter.
  claim if game.has_ended and game.year.is_over() { letter.write called }

  _ = game.answer(line)
}
