// The seats that each family holds, and every way in which they can change.
import ./dishes { Dish }
import ./families { Family, helping }

// No family ever loses its last seat.
pub type Seats = Int where it >= 1

// The seats are private, so they only change through `apply`, which reports what it did.
pub type Chamber { benches: [Int; 6] }
  claim every seats in @benches { seats >= 1 }

pub type Cause = lunch(Dish) | berry_glut | cake_batter | medicine

pub data Change { family: Family, before: Int, after: Int }

pub spec fn Change.goes(self, family: Family, from: Int, to: Int) -> Bool {
  @family == family and @before == from and @after == to
}

// The Standing Orders on seats, as a player would work them out by hand. The numbers are written
// out again here, so that a slip in the code can't change both.
pub spec fn seats_due(cause: Cause, family: Family, seats: Int) -> Int {
  match cause {
    :lunch(dish) if helping(family, dish) is some(gain) => seats + gain
    :lunch(_) => max(seats - 1 - seats / 10, 1)
    :berry_glut if family == :brambles => seats + 3
    :berry_glut if family == :oodles => seats + 1
    :berry_glut => seats
    :cake_batter => seats + 1
    :medicine => (seats + 1) / 2
  }
}

pub fn Chamber.new() -> Chamber { Chamber.seated_by(family => family.first_seats) }

pub fn Chamber.seated_by(seats: fn(Family) -> Seats) -> Chamber {
  var benches = [1; 6]
  for family in Family.all { benches[Int(family)] = seats(family) }
  Chamber { benches }
}

pub fn Chamber.seats(self, family: Family) -> Int { @benches[Int(family)] }

pub fn Chamber.total(self) -> Int { Family.all.sum(family => @seats(family)) }

// Large families lose more. That slows a takeover, but promises no way back from one.
fn hunger(seats: Seats) -> Int {
  if seats == 1 { 0 } else { 1 + seats / 10 }
}

table windfall(family: Family) -> Int {
  :brambles => 3
  :oodles   => 1
  else      => 0
}

fn seats_after(cause: Cause, family: Family, seats: Seats) -> Int {
  claim result >= 1
  claim result == seats_due(cause, family, seats)

  match cause {
    :lunch(dish) => seats + (helping(family, dish) else -hunger(seats))
    :berry_glut => seats + windfall(family)
    :cake_batter => seats + 1
    :medicine => seats - seats / 2
  }
}

pub fn Chamber.apply(edit self, cause: Cause) -> List<Change> {
  // Each family's seats are reported as they really were, and as they now are.
  claim result.size == 6
  claim every family: Family {
    result[Int(family)]
      == Change { family, before: (old self).seats(family), after: @seats(family) }
  }

  // Each family gains or loses just what the Standing Orders say.
  claim every family: Family {
    @seats(family) == seats_due(cause, family, (old self).seats(family))
  }

  // Lunch gives more seats to exactly the families that it feeds.
  claim if cause is :lunch(dish) {
    every family: Family {
      (@seats(family) > (old self).seats(family)) == (helping(family, dish) is not none)
    }
  }

  // The medicine leaves half of each family, and the odd one out.
  claim if cause is :medicine {
    every family: Family { 0 <= 2 * @seats(family) - (old self).seats(family) <= 1 }
  }

  changes = Family.all.map(family => {
    before = @seats(family)
    Change { family, before, after: seats_after(cause, family, before) }
  })

  self = Chamber.seated_by(family => changes[Int(family)].after)
  changes
}
