fn seats_following(seats: [Int; 6], cause: Cause) -> List<Int> {
  var chamber = Chamber.seated_by(family => seats[Int(family)])
  _ = chamber.apply(cause)
  Family.all.map(family => chamber.seats(family))
}

test seats_following {
  [9, 13, 13, 5, 8, 3], :lunch(:noodles) => [15, 11, 11, 4, 7, 2]
  [9, 13, 13, 5, 8, 3], :lunch(:soup)    => [8, 15, 11, 4, 7, 7]
  [9, 13, 13, 5, 8, 3], :lunch(:cake)    => [11, 15, 15, 7, 10, 5]
  [9, 13, 13, 5, 8, 3], :berry_glut      => [10, 13, 13, 5, 11, 3]
  [9, 13, 13, 5, 8, 3], :cake_batter     => [10, 14, 14, 6, 9, 4]
  [9, 13, 2, 1, 8, 3], :medicine         => [5, 7, 1, 1, 4, 2]
  [20, 1, 1, 10, 9, 1], :lunch(:pears)   => [17, 5, 3, 8, 8, 1]
}

expect Chamber.new().total() == 51
