// The six families: how they rank the dishes, and which dishes feed them.
import ./dishes { Dish }

// These numbers and rankings are balanced so that majorities run in circles on most days, which is
// what gives the chair any power. A small edit can spoil that.
pub table Family | title: Str | first_seats: Int | ranking: [Dish; 7] {
  oodles         | "Oodles"   | 9                | [:noodles, :berries, :cake, :lentils, :pears, :soup, :yogurt]
  pippins        | "Pippins"  | 13               | [:pears, :soup, :berries, :cake, :yogurt, :noodles, :lentils]
  rumbles        | "Rumbles"  | 13               | [:lentils, :pears, :soup, :cake, :yogurt, :berries, :noodles]
  dollops        | "Dollops"  | 5                | [:yogurt, :cake, :noodles, :lentils, :pears, :soup, :berries]
  brambles       | "Brambles" | 8                | [:berries, :yogurt, :soup, :noodles, :cake, :lentils, :pears]
  motes          | "Motes"    | 3                | [:soup, :cake, :noodles, :lentils, :pears, :yogurt, :berries]
}

// What a player means by "ranks higher", on reading a ranking from left to right.
pub spec fn ranks_above(family: Family, dish: Dish, rival: Dish) -> Bool {
  any i in 0..7 {
    family.ranking[i] == dish and any j in i + 1..7 { family.ranking[j] == rival }
  }
}

pub fn Family.prefers(self, dish: Dish, rival: Dish) -> Bool {
  claim result == ranks_above(self, dish, rival)

  @place_of(dish) < @place_of(rival)
}

fn Family.place_of(self, dish: Dish) -> Int {
  @ranking.find(dish) else panic("every family ranks every dish")
}

// Returns the dishes on the menu, best first.
pub fn Family.rank(self, menu: [Dish]) -> List<Dish> { @ranking.filter(dish => menu.has(dish)) }

// The seats that a family gains when a dish wins, or none if that dish doesn't feed it.
pub table helping(family: Family, dish: Dish) -> Int? {
  :oodles   | :noodles             => 6
  :oodles   | :berries or :lentils => 2
  :pippins  | :pears               => 4
  :pippins  | :soup                => 2
  :rumbles  | :lentils             => 4
  :rumbles  | :pears               => 2
  :dollops  | :yogurt              => 4
  :brambles | :berries             => 4
  :brambles | :yogurt              => 2
  :motes    | :soup                => 4
  _         | :cake                => 2
  _         | _                    => none
}

// Noodles give 6 seats to the Oodles alone, and cake gives 2 to all. Any other dish gives 4 to the
// family whose favorite it is, 2 to one other, and nothing to the rest.
pub proof fn helpings_are_as_promised(family: Family, dish: Dish) {
  claim helping(:oodles, :noodles) == 6
  claim if family != :oodles { helping(family, :noodles) is none }
  claim helping(family, :cake) == 2
  claim if dish is not :noodles | :cake {
    (helping(family, dish) == 4) == (family.ranking[0] == dish)
      and helping(family, dish) is none | some(2 | 4)
      and Family.all.count(each => helping(each, dish) == 4) == 1
      and Family.all.count(each => helping(each, dish) == 2) == 1
  }
}
