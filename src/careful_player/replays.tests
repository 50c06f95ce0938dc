// How the careful player checks looking ahead and studying, by replaying a year that they know.
import ../game { Game }
import ./checks { check_rounds, check_verdict }
import ./pencil { season_after, season_at, winners }
import ./screen { Bench, Change, Day, Rules, month, read_answer, read_changes, read_list }

// A row of a plan, such as "1 March pears 8 17 15 4 7 2".
fn row(days: [Day], sitting: Int, cause: Str, benches: [Bench]) -> Text {
  seats = benches.map(bench => "{bench.seats}").join(" ")
  "{sitting} {month(days[sitting - 1])} {cause} {seats}"
}

// All that a plan should have said of these sittings, going by what then happened. `held` votes
// came before it, and `opened` sittings had opened.
fn hindsight(days: [Day], mender: Str, held: Int, opened: Int, last: Int) -> Text {
  var told = List<Text>()
  for sitting in held + 1..=min(last + 1, 14) {
    day = days[sitting - 1]
    if sitting > opened and season_at(sitting) is some(season) {
      told.push(row(days, sitting, season.name.replace("_", " "), day.benches))
    }

    if sitting > last { break }
    told.push(row(days, sitting, day.lunch, day.after_lunch))
    if check_verdict(days, sitting) is some(verdict) { told.push(verdict) }
    if sitting == 12 { told.push("The {mender} would do the mending.") }
  }

  told.join(" ")
}

// Plays the same year again. Before and after each sitting opens, plans the next lunch, and then
// all the rest.
pub fn replay_with_plans(days: [Day], mender: Str) {
  var game = Game.new()
  for held, day in days {
    for opened in [held, held + 1] {
      if opened > held { expect read_answer(edit game, "") == day.opening }
      for last in [held + 1, 14] {
        lunches = days[held..last].map(planned => planned.lunch).join(" ")
        shown = read_answer(edit game, "plan {lunches}").filter(line => line != "").join(" ")
        ending = if last == 14 {
          "That would be the last lunch"
        } else {
          "Then at sitting {last + 1} ({month(days[last])}), "
        }

        expect shown.contains("Motes {hindsight(days, mender, held, opened, last)} {ending}")
        if last < 14 {
          reach = shown.replace("), only ", "), ").replace(" would be within reach", "")
          expect read_list(reach, ending, "and") == winners(days[last].benches).sorted()
        }
      }
    }

    expect read_answer(edit game, day.order.join(" ")) == day.outcome
  }
}

// Plays the same year again, and studies each vote before its sitting opens. An answer has to name
// the sitting, account for any seats that have changed since lunch, and then say just what it does
// in the sitting. Everything else has to read as it did the first time.
pub fn replay_with_study(rules: Rules, days: [Day], letter: [Text]) {
  var game = Game.new()
  for held, day in days {
    trial = "try {day.order.join(" ")}"
    questions = [trial, "why", "table", "why {day.benches[held % 6].family}", "count", trial]
    answers = questions.map(question => read_answer(edit game, question))
    expect read_answer(edit game, "") == day.opening

    by_season = season_after(rules, days[..held])
    for index, question in questions {
      answer = answers[index]
      foreseen = if question.starts_with("why") { List<Change>() } else { by_season }
      body = if foreseen.is_empty() { 2 } else { 5 + foreseen.size }
      in_sitting = read_answer(edit game, question)
      prompt = in_sitting.find_last_where(line => line == "") else panic("no prompt")

      expect answer[..2] == ["", "The Clerk turns ahead to sitting {held + 1} ({month(day)})."]
      expect read_changes(answer[..body]) == foreseen
      expect answer[body..] == in_sitting[..prompt] + ["", "Press Enter to go on."]
    }

    expect check_rounds(answers[0], day.benches, day.order) == day.lunch
    expect read_answer(edit game, day.order.join(" ")) == day.outcome
  }

  expect read_answer(edit game, "table")[1] == "There are no votes left to study."
  expect read_answer(edit game, "") == letter
}
