// Where the year stands, and how it moves on.
//
// Each sitting is awaited in a recess, is opened, and ends with its vote. Sittings are numbered
// from 1, as they are on the screen. The current sitting is the one whose vote is next, open or
// not.
//
// A sitting's season changes the seats straight after the lunch before it, so that the coming vote
// can be studied in the recess. But it's only announced as the sitting opens. Until then, whatever
// shows those seats has to account for the `unannounced_season`.
import ./calendar { Sitting, sittings }
import ./chamber { Cause, Chamber, Change, seats_due }
import ./dishes { Dish }
import ./families { Family }
import ./petitions { Petition, Tally, terms_are_met }
import ./vote { Vote, is_whole_order }

// The Motes' speeches spell this number out.
pub const motes_to_mend = 10

pub type Year {
  pub readonly chamber: Chamber,  // The seats for the next vote, its season included.
  pub readonly lunches: List<Dish> = [],  // What Wren has eaten, one for each vote so far.
  pub readonly after_lunch: List<Chamber> = [],  // The seats as each lunch left them.
  pub readonly mender: Family? = none,  // Who helped Wren to feel better, once she does.
  pub readonly is_in_session: Bool = false,  // Whether the current sitting has opened.
}
  claim @lunches.size <= sittings.size
  claim @after_lunch.size == @lunches.size
  claim if @is_in_session { @lunches.size < sittings.size }

  // A lunch adds at most 6 seats and a season 3, so supposing a lunch can never overflow.
  claim every family: Family { @chamber.seats(family) <= 13 + 9 * @lunches.size }

  // Wren recovers after the 12th lunch, and no sooner, so no year ends without that.
  claim (@mender is not none) == (@lunches.size >= 12)

// Everything that followed from one order, for the player to be told.
pub data Outcome { vote: Vote, lunch_changes: List<Change> }

pub type BadOrder = not_on_menu(Dish) | repeated(Dish) | left_out(List<Dish>)

pub fn Year.new() -> Year { Year { chamber: Chamber.new() } }

pub fn Year.is_over(self) -> Bool { @lunches.size == sittings.size }

pub fn Year.sitting(self) -> read Sitting {
  require not @is_over()

  sittings[@lunches.size]
}

pub fn Year.sitting_number(self) -> Int { @lunches.size + 1 }

pub fn Year.has_opened(self, number: Int) -> Bool {
  number < @sitting_number() or (number == @sitting_number() and @is_in_session)
}

// Returns the season that the seats include, if the player is still to be told of it.
pub fn Year.unannounced_season(self) -> Cause? {
  if @is_in_session or @is_over() { none } else { @sitting().season }
}

// Returns how the seats have changed since the latest lunch, which is the season's doing.
pub fn Year.season_changes(self) -> List<Change> {
  fed = @after_lunch.last() else return []  // The first sitting has no season.
  Family.all.map(family => Change {
    family,
    before: fed.seats(family),
    after: @chamber.seats(family),
  })
}

// Whether nothing differs but that the current sitting has opened.
pub spec fn Year.is_opening_of(self, earlier: Year) -> Bool {
  not earlier.is_over() and identical(self, Year { ..earlier, is_in_session: true })
}

pub fn Year.open_sitting(edit self) {
  require not @is_over()

  @is_in_session = true
}

pub spec fn Year.can_be_led_to(self, dish: Dish) -> Bool {
  not @is_over() and any order: List<Dish> {
    is_whole_order(@sitting().menu(), order) and vote.leads_to(@chamber, order, dish)
  }
}

// Returns the dishes that some order leads to at the next vote.
pub fn Year.reach(self) -> List<Dish> {
  require not @is_over()

  claim every dish: Dish { result.has(dish) == @can_be_led_to(dish) }

  vote.within_reach(@chamber, @sitting().menu())
}

// Whether the terms were met, by the seats and lunches just after the due lunch.
pub spec fn Year.met_terms(self, petition: Petition) -> Bool {
  @lunches.size >= petition.due
    and terms_are_met(petition, @after_lunch[petition.due - 1], @lunches[..petition.due])
}

// Returns the numbers that settled a petition, or none if its due lunch is still to come.
pub fn Year.verdict(self, petition: Petition) -> Tally? {
  claim (result is none) == (@lunches.size < petition.due)
  claim if result is some(tally) { tally.is_enough() == @met_terms(petition) }

  if @lunches.size < petition.due { return none }
  petition.tally(@after_lunch[petition.due - 1], @lunches[..petition.due])
}

pub fn Year.has_granted(self, petition: Petition) -> Bool {
  claim result == @met_terms(petition)

  @verdict(petition) is some(tally) and tally.is_enough()
}

// Returns the petition that the latest lunch settled, if any.
pub fn Year.just_settled(self) -> (Petition, Tally)? {
  claim every petition: Petition {
    (result is some((settled, _)) and settled == petition) == (petition.due == @lunches.size)
  }

  claim if result is some((petition, tally)) { @verdict(petition) == tally }

  petition = try Petition.all.first_where(each => each.due == @lunches.size)
  (petition, try @verdict(petition))
}

pub fn Year.check_order(self, order: [Dish]) {
  require not @is_over()

  claim succeeds == is_whole_order(@sitting().menu(), order)

  menu = @sitting().menu()
  if order.first_where(dish => not menu.has(dish)) is some(stray) {
    fail BadOrder.not_on_menu(stray)
  }

  if menu.first_where(dish => order.count(each => each == dish) > 1) is some(twice) {
    fail BadOrder.repeated(twice)
  }

  missing = menu.filter(dish => not order.has(dish))
  if not missing.is_empty() { fail BadOrder.left_out(missing) }
}

// The Motes mend if there are 10 or more. Otherwise the largest other family does, and in a tie,
// the first listed.
spec fn should_mend(mender: Family, seats: fn(Family) -> Int) -> Bool {
  if seats(:motes) >= 10 { return mender == :motes }
  mender != :motes and every other: Family {
    if other != :motes {
      seats(other) < seats(mender) or (seats(other) == seats(mender) and Int(mender) <= Int(other))
    }
  }
}

// If the Motes are too few, they teach the largest of the other families.
fn choose_mender(chamber: Chamber) -> Family {
  claim should_mend(result, family => chamber.seats(family))

  if chamber.seats(:motes) >= motes_to_mend { return :motes }
  others = Family.all.filter(family => family != :motes)
  others.max_by(family => chamber.seats(family)) else panic("there are five other families")
}

// The seats that a family has once a dish has been eaten, and before the next season.
spec fn seats_after_lunch(year: Year, dish: Dish, family: Family) -> Int {
  seats_due(:lunch(dish), family, year.chamber.seats(family))
}

// The season that opens the sitting after this one, if there is one.
spec fn next_season(year: Year) -> Cause? {
  if year.lunches.size + 1 < sittings.size { sittings[year.lunches.size + 1].season } else { none }
}

pub fn Year.sit(edit self, order: [Dish]) -> Outcome {
  require not @is_over()

  // A whole order is always accepted, and any other changes nothing.
  claim succeeds == is_whole_order((old self).sitting().menu(), order)
  claim if fails { identical(self, old self) }

  // The vote goes as it does in a rehearsal, and its winner is lunch.
  claim if succeeds { result.vote == vote.hold(old @chamber, order) }
  claim if succeeds {
    result.vote.winner == vote.left_after(old @chamber, order, order.size - 1)
      and @lunches == old @lunches + [result.vote.winner]
  }

  // The seats change by that lunch, then by the next season, and by nothing else.
  claim if succeeds {
    every family: Family {
      fed = seats_after_lunch(old self, result.vote.winner, family)
      @chamber.seats(family)
        == if next_season(old self) is some(season) { seats_due(season, family, fed) } else { fed }
    }
  }

  // The changes that are reported lead from the old seats, through lunch, to the new ones.
  claim if succeeds {
    result.lunch_changes.size == 6 and @season_changes().size == 6
  }

  claim if succeeds {
    every family: Family {
      fed = seats_after_lunch(old self, result.vote.winner, family)
      result.lunch_changes[Int(family)].goes(family, (old @chamber).seats(family), fed)
        and @season_changes()[Int(family)].goes(family, fed, @chamber.seats(family))
    }
  }

  // A recess follows, with the next season still to be announced.
  claim if succeeds {
    not @is_in_session and @unannounced_season() == next_season(old self)
  }

  // The mender is chosen by the seats after the 12th lunch, and is never changed.
  claim if succeeds and @lunches.size == 12 {
    @mender is some(mender)
      and should_mend(mender, family => seats_after_lunch(old self, result.vote.winner, family))
  } else {
    @mender == old @mender
  }

  // The seats are recorded as lunch left them, before the season, and no earlier record changes.
  claim if succeeds {
    @after_lunch[..@lunches.size - 1] == old @after_lunch and every family: Family {
      @after_lunch[@lunches.size - 1].seats(family)
        == seats_after_lunch(old self, result.vote.winner, family)
    }
  }

  // Once a petition is settled, it stays as it was.
  claim every petition: Petition {
    if petition.due <= (old @lunches).size {
      @met_terms(petition) == (old self).met_terms(petition)
    }
  }

  // Whichever order brought this lunch, the year is now just as `after` supposed.
  claim if succeeds { self == (old self).after(result.vote.winner) }

  @check_order(order)
  held = vote.hold(@chamber, order)
  lunch_changes = @serve(held.winner)
  Outcome { vote: held, lunch_changes }
}

// Returns the year as it would stand if this dish won the next vote.
pub fn Year.after(self, dish: Dish) -> Year {
  require not @is_over()

  claim never panics
  claim result.lunches == @lunches + [dish]

  var supposed = self
  _ = supposed.serve(dish)
  supposed
}

// Ends the sitting with this lunch, and lets the next one's season act. Returns the lunch's
// changes.
fn Year.serve(edit self, dish: Dish) -> List<Change> {
  require not @is_over()

  ends_earache = sittings[@lunches.size].ends_earache
  lunch_changes = @chamber.apply(:lunch(dish))
  if ends_earache { @mender = choose_mender(@chamber) }
  @lunches.push(dish)
  @after_lunch.push(@chamber)
  @is_in_session = false

  if sittings.get(@lunches.size) is some(next) and next.season is some(season) {
    _ = @chamber.apply(season)
  }

  lunch_changes
}
