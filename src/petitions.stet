// What each family asks for, and how that is judged.
import ./chamber { Chamber }
import ./dishes { Dish }
import ./families { Family }

pub type Terms = seats(Int) | lunches(Dish, Int) | most_seats | seats_for_all(Int)

// Sittings are numbered from 1, as they are on the screen. Both of a petition's sittings count.
pub table Petition | family: Family | presented: Int | due: Int | terms: Terms {
  rumbles          | :rumbles       | 1              | 3        | :seats(18)
  brambles         | :brambles      | 4              | 6        | :lunches(:berries, 2)
  oodles           | :oodles        | 5              | 9        | :lunches(:noodles, 2)
  dollops          | :dollops       | 7              | 10       | :seats(7)
  pippins          | :pippins       | 10             | 13       | :most_seats
  motes            | :motes         | 11             | 14       | :seats_for_all(4)
}

pub fn Petition.of(family: Family) -> Petition {
  Petition.all.first_where(each => each.family == family) else panic("every family has one")
}

// The number that a petition's terms are about, and the least that would meet them.
pub data Tally { count: Int, needed: Int }

pub fn Tally.is_enough(self) -> Bool { @count >= @needed }

// The terms as a player would check them by hand, given the seats and the year's lunches on the due
// day. The numbers are written out again here, so that a slip in the table can't change both.
pub spec fn terms_are_met(petition: Petition, chamber: Chamber, lunches: [Dish]) -> Bool {
  match petition {
    :rumbles => lunches.size == 3 and chamber.seats(:rumbles) >= 18
    :brambles => lunches.size == 6 and lunches[3..].count(lunch => lunch == :berries) >= 2
    :oodles => lunches.size == 9 and lunches[4..].count(lunch => lunch == :noodles) >= 2
    :dollops => lunches.size == 10 and chamber.seats(:dollops) >= 7
    :pippins => lunches.size == 13 and every other: Family {
      other == :pippins or chamber.seats(:pippins) > chamber.seats(other)
    }
    :motes => lunches.size == 14 and every family: Family { chamber.seats(family) >= 4 }
  }
}

// `lunches` are all of the year's so far.
pub fn Petition.tally(self, chamber: Chamber, lunches: [Dish]) -> Tally {
  require @presented - 1 <= lunches.size <= @due

  claim if lunches.size == @due { result.is_enough() == terms_are_met(self, chamber, lunches) }

  match @terms {
    :seats(needed) => Tally { count: chamber.seats(@family), needed }
    :lunches(dish, needed) => Tally {
      count: lunches[@presented - 1..].count(lunch => lunch == dish),
      needed,
    }
    :most_seats => {
      rivals = Family.all.filter(family => family != @family).map(family => chamber.seats(family))
      largest = rivals.max() else panic("there are five other families")
      Tally { count: chamber.seats(@family), needed: largest + 1 }
    }
    :seats_for_all(needed) => {
      benches = Family.all.map(family => chamber.seats(family))
      fewest = benches.min() else panic("there are six families")
      Tally { count: fewest, needed }
    }
  }
}
