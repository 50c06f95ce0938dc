// What the player is told when a line is refused.
import ./clerk
import ./commands { Unclear }
import ./dishes { Dish }
import ./plans { BadPlan }
import ./year { BadOrder, Year }

// A command that was understood, but can't be obeyed at this point in the year.
pub type OutOfTurn = in_recess | no_votes_left

pub fn explain_out_of_turn(out_of_turn: OutOfTurn) -> Text {
  match out_of_turn {
    :in_recess => "The house isn't sitting just now."
    :no_votes_left => "There are no votes left to study."
  }
}

pub fn explain_unclear(unclear: Unclear) -> Text {
  match unclear {
    :not_a_family => "No family answers to that name. Type why by itself to hear from them all."
    :not_a_dish =>
      "The Clerk can't find that among the dishes or the commands. Type help for a list."
    :not_a_plan => """
      That plan has a word that isn't a dish. The dishes are {clerk.names(Dish.all)}.
      """
    :one_soup_or_two => """
      The Clerk can't tell if that's one soup or two. For one lunch of soup, write barley soup in
      full, or just soup.
      """
    :stray_q => "The Clerk won't adjourn for one letter. Type quit to leave."
  }
}

pub fn explain_bad_order(bad: BadOrder, year: Year) -> Text {
  day = if year.is_in_session { "today" } else { year.sitting().month() }
  slip = match bad {
    :not_on_menu(dish) => "{day}'s menu has no {dish.title}"
    :repeated(dish) => "you have named {dish.name} more than once"
    :left_out(dishes) => "you have left out {clerk.names(dishes)}"
  }

  "Point of order: {slip}."
}

pub fn explain_bad_plan(bad: BadPlan) -> Text {
  match bad {
    :no_dishes => "That plan has no dishes. Name one for each sitting, as in plan p l p."
    :too_long(_, 0) => "There are no votes left to plan for."
    :too_long(dishes, votes_left) => """
      That plan has {dishes} dishes, and the year has only {votes_left.with_noun("vote", "votes")}
      left.
      """
  }
}
