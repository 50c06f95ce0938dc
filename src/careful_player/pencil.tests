// What the careful player works out by pencil, from what they have read. This repeats the game's
// rules on purpose, so it mustn't use any of the game's own counting.
import ./screen { Bench, Change, Day, Rules, menu_of, title }

pub fn backs(bench: Bench, dish: Str, rival: Str) -> Bool {
  bench.ranking.first_where(entry => entry.0 == dish or entry.0 == rival) is some((first, _))
    and first == dish
}

pub fn votes(benches: [Bench], dish: Str, rival: Str) -> Int {
  benches.sum(bench => if backs(bench, dish, rival) { bench.seats } else { 0 })
}

// An order, and the dish that it would lead to.
pub data Order { dishes: List<Text>, winner: Text }

pub fn all_orders(benches: [Bench]) -> List<Order> {
  menu = menu_of(benches)
  var orders = menu.map(dish => Order { dishes: [dish], winner: dish })
  for _ in 1..menu.size {
    orders = orders.flat_map(order => {
      menu.filter(dish => not order.dishes.has(dish)).map(dish => {
        wins = votes(benches, dish, order.winner) > votes(benches, order.winner, dish)
        Order { dishes: order.dishes + [dish], winner: if wins { dish } else { order.winner } }
      })
    })
  }

  orders
}

pub fn winners(benches: [Bench]) -> List<Text> {
  Set.of(all_orders(benches).map(order => order.winner)).keys()
}

fn goes_to(bench: Bench, after: Int, reason: Str) -> Change {
  Change { family: bench.family, before: bench.seats, after, reason }
}

pub fn at_lunch(bench: Bench, rules: Rules, winner: Str) -> Change {
  if bench.ranking.first_where(entry => entry.0 == winner) is some((_, some(gain))) {
    expect gain > 0
    return goes_to(bench, bench.seats + gain, "fed by the {title(winner)}")
  }

  if bench.seats == 1 {
    return goes_to(bench, 1, "went without, but the last one holds on")
  }

  goes_to(
    bench,
    bench.seats - rules.loss - rules.further_loss * (bench.seats / rules.per_full),
    "went without",
  )
}

pub type Season = berry_glut | cake_batter | medicine

// Sittings are numbered from 1, as they are on the screen.
pub table season_at(sitting: Int) -> Season? {
  5 or 6  => :berry_glut
  8 or 14 => :cake_batter
  11      => :medicine
  else    => none
}

fn in_season(bench: Bench, rules: Rules, season: Season) -> Change? {
  match season {
    :berry_glut => match bench.family {
      "Brambles" => goes_to(bench, bench.seats + rules.glut_brambles, "fed by the berry glut")
      "Oodles" => goes_to(bench, bench.seats + rules.glut_oodles, "fed by the berry glut")
      else => none
    }
    :cake_batter => goes_to(bench, bench.seats + rules.batter, "fed by a lick of cake batter")
    :medicine if bench.seats == 1 => goes_to(bench, 1, "the last one hid from the medicine")
    :medicine => goes_to(bench, bench.seats.ceil_div(2), "halved by the medicine")
  }
}

// The changes that a season should make as the sitting after these days opens.
pub fn season_after(rules: Rules, days: [Day]) -> List<Change> {
  season = season_at(days.size + 1) else return []
  days[days.size - 1].after_lunch.filter_map(bench => in_season(bench, rules, season))
}

pub fn changed(benches: [Bench], changes: [Change]) -> List<Bench> {
  benches.map(bench => {
    change = changes.first_where(each => each.family == bench.family)
    Bench { ..bench, seats: change?.after else bench.seats }
  })
}

// The petitions, copied by hand from their terms.
pub table Wish | family: Str | first: Int | last: Int {
  rumbles      | "Rumbles"   | 1          | 3
  brambles     | "Brambles"  | 4          | 6
  oodles       | "Oodles"    | 5          | 9
  dollops      | "Dollops"   | 7          | 10
  pippins      | "Pippins"   | 10         | 13
  motes        | "Motes"     | 11         | 14
}

// Returns whether the terms are met, and the numbers that bear on that.
pub fn Wish.judge(self, benches: [Bench], lunches: [Text]) -> (Bool, List<Int>) {
  own = benches.sum(bench => if bench.family == @family { bench.seats } else { 0 })
  others = benches.filter(bench => bench.family != @family).map(bench => bench.seats).sorted()
  berries = lunches[@first - 1..].count(lunch => lunch == "berries")
  noodles = lunches[@first - 1..].count(lunch => lunch == "noodles")
  match self {
    :rumbles => (own >= 18, [own])
    :brambles => (berries >= 2, [berries])
    :oodles => (noodles >= 2, [noodles])
    :dollops => (own >= 7, [own])
    :pippins => (others.all(seats => own > seats), [own, others[4]])
    :motes => (benches.all(bench => bench.seats >= 4), [min(own, others[0])])
  }
}

// Tries every order at every sitting that's left. Only the rankings are taken from the later days.
pub fn Wish.can_be_had(self, rules: Rules, days: [Day], benches: [Bench], lunches: [Text]) -> Bool {
  winners(benches).any(lunch => {
    fed = benches.map(bench => Bench { ..bench, seats: at_lunch(bench, rules, lunch).after })
    eaten = lunches + [lunch]
    if eaten.size == @last { return @judge(fed, eaten).0 }

    var next = copy days[eaten.size].benches
    for index, bench in fed {
      next[index].seats = bench.seats
      if season_at(eaten.size + 1) is some(season)
          and in_season(bench, rules, season) is some(change) {
        next[index].seats = change.after
      }
    }

    @can_be_had(rules, days, next, eaten)
  })
}
