import ./chairs { all_six, pippins_tie, sitting_after, spelled, year_after, year_of }

fn in_recess(lunches: [Dish], petition: Petition) -> Standing {
  standing(year_after(lunches), petition)
}

test in_recess {
  [], :rumbles               => :to_come
  spelled("p"), :rumbles     => :open
  spelled("p s"), :rumbles   => :out_of_reach
  spelled("p s l"), :rumbles => :missed
  spelled("l l s"), :rumbles => :granted
  all_six[..10], :dollops    => :granted
  all_six[..10], :pippins    => :open
  all_six[..10], :motes      => :to_come
  pippins_tie[..6], :oodles  => :open
  pippins_tie[..7], :oodles  => :out_of_reach
}

fn in_a_year_of_noodles(sitting: Int, petition: Petition) -> Standing {
  standing(sitting_after(year_of([:noodles]).lunches[..sitting - 1]), petition)
}

// Yogurt is on three of the Dollops' four menus, but no order leads to it.
test in_a_year_of_noodles {
  6, :dollops => :to_come
  7, :dollops => :out_of_reach
  8, :oodles  => :open
  9, :oodles  => :open
  10, :oodles => :granted
}
