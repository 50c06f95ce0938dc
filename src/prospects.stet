// Where each petition stands, and whether the chair could still grant it.
import ./petitions { Petition }
import ./vote
import ./year { Year }

pub table Standing | title: Str {
  to_come          | "to come"
  open             | "open"
  out_of_reach     | "out of reach"
  granted          | "granted"
  missed           | "missed"
}

// `opened` is how many sittings have opened so far.
pub fn standing(year: Year, opened: Int, petition: Petition) -> Standing {
  if year.verdict(petition) is some(tally) {
    return if tally.is_enough() { :granted } else { :missed }
  }

  if opened < petition.presented { return :to_come }
  if can_grant(year, petition) { :open } else { :out_of_reach }
}

// Tries every run of lunches that orders could lead to. There are only a few hundred, since no
// petition stands for more than five sittings.
fn can_grant(year: Year, petition: Petition) -> Bool {
  if year.lunches.size >= petition.due { return year.has_granted(petition) }
  year.reach().any(dish => can_grant(year.after(dish), petition))
}
