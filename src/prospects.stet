// Where each petition stands, and whether the chair could still grant it.
import ./dishes { Dish }
import ./petitions { Petition }
import ./year { Year }

pub table Standing | title: Str {
  to_come          | "to come"
  open             | "open"
  out_of_reach     | "out of reach"
  granted          | "granted"
  missed           | "missed"
}

// Whether some orders from here on would grant the petition. `Year.sit` claims that a whole order
// leads to just the year that's named here.
spec fn some_orders_grant(year: Year, petition: Petition) -> Bool {
  decreases petition.due - year.lunches.size

  if year.lunches.size >= petition.due { return year.met_terms(petition) }
  any dish: Dish {
    year.can_be_led_to(dish) and some_orders_grant(year.after(dish), petition)
  }
}

pub fn standing(year: Year, petition: Petition) -> Standing {
  spec is_settled = year.lunches.size >= petition.due
  spec is_pending = not is_settled and year.has_opened(petition.presented)

  claim (result == :granted) == year.met_terms(petition)
  claim (result == :missed) == (is_settled and not year.met_terms(petition))
  claim (result == :open) == (is_pending and some_orders_grant(year, petition))
  claim (result == :out_of_reach) == (is_pending and not some_orders_grant(year, petition))

  if year.verdict(petition) is some(tally) {
    return if tally.is_enough() { :granted } else { :missed }
  }

  if not year.has_opened(petition.presented) { return :to_come }
  if can_grant(year, petition) { :open } else { :out_of_reach }
}

// Tries every run of lunches that orders could lead to. There are only a few hundred, since no
// petition stands for more than five sittings.
fn can_grant(year: Year, petition: Petition) -> Bool {
  claim result == some_orders_grant(year, petition)

  if year.lunches.size >= petition.due { return year.has_granted(petition) }
  reach = year.reach()
  for at, dish in reach {
    invariant every tried in reach[..at] { not some_orders_grant(year.after(tried), petition) }

    if can_grant(year.after(dish), petition) { return true }
  }

  false
}
