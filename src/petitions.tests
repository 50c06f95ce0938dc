fn is_met_by_seats(petition: Petition, seats: [Int; 6]) -> Bool {
  chamber = Chamber.seated_by(family => seats[Int(family)])
  petition.tally(chamber, List.filled(petition.due, Dish.cake)).is_enough()
}

test is_met_by_seats {
  :rumbles, [1, 1, 18, 1, 1, 1]      => true
  :rumbles, [30, 30, 17, 30, 30, 30] => false
  :dollops, [1, 1, 1, 7, 1, 1]       => true
  :dollops, [30, 30, 30, 6, 30, 30]  => false
  :pippins, [11, 12, 11, 11, 11, 11] => true
  :pippins, [9, 11, 11, 1, 2, 10]    => false
  :pippins, [1, 11, 1, 1, 1, 12]     => false
  :motes, [4, 4, 4, 4, 4, 4]         => true
  :motes, [3, 9, 9, 9, 9, 9]         => false
  :motes, [9, 9, 9, 9, 9, 3]         => false
}

fn berries_counted(lunches: [Dish]) -> Int { Petition.brambles.tally(Chamber.new(), lunches).count }

// The Brambles' span is from the 4th sitting to the 6th.
test berries_counted {
  [:berries, :berries, :berries]                    => 0
  [:soup, :soup, :berries, :soup, :berries, :soup]  => 1
  [:soup, :soup, :soup, :berries, :pears, :berries] => 2
}

expect Petition.all.map(petition => petition.family).sorted_by(family => Int(family)) == Family.all

// `Year.just_settled` only finds one petition for each sitting.
expect Set.of(Petition.all.map(petition => petition.due)).size == Petition.all.size
