// Who the families are, and why they rank the dishes as they do.
//
// A dish is only ever ranked low because of some quirk of the family's, and never because there's
// anything wrong with the food.
import ./dishes { Dish }
import ./families { Family }
import ./page { Page }

pub fn give_reasons(edit page: Page, family: Family, menu: [Dish]) {
  page.paragraph("The {family.title}. {introduction(family)}")
  for index, dish in family.rank(menu) {
    page.labeled("  {index + 1}. {dish.name.pad_end(9)}", reason(family, dish))
  }
}

table introduction(family: Family) -> Str {
  :oodles   => "Quick, loud, and delighted to be here."
  :pippins  => "An old orchard family, with views on napkins."
  :rumbles  => "Slow, thorough, and audible from outside."
  :dollops  => "They arrived with her first milk, and still think of her as the baby."
  :brambles => "They blew in from a hedge, and will only speak in couplets."
  :motes    => "They do the mending, and would rather you didn't look."
}

table reason(family: Family, dish: Dish) -> Str {
  :oodles   | :noodles => "They're the same shape as US!"
  :oodles   | :berries => "They go POP and then it's all sugar! No waiting!"
  :oodles   | :cake    => "It's a noodle that went to a party!"
  :oodles   | :lentils => "There's starch inside! You have to knock for ages, but it's there!"
  :oodles   | :pears   => "Lovely! Slippery! We can never get hold of any!"
  :oodles   | :soup    => "We keep thinking there'll be a noodle in it! We look every time!"
  :oodles   | :yogurt  => "Very nice, but which end do you start?"

  :pippins  | :pears   => """
    Pectin, Chair. Our family has been in pectin for nine thousand generations.
    """
  :pippins  | :soup    => "It is pearl barley. One can always be seen with pearls."
  :pippins  | :berries => "Cousins of ours. Charming, if a little apt to stain."
  :pippins  | :cake    => "It comes with a small fork, and we respect that."
  :pippins  | :yogurt  => "It has often been seen in the company of fruit."
  :pippins  | :noodles => "Great fun, we are sure. We have never learned to slurp."
  :pippins  | :lentils => "Admirable. But they do encourage the Rumbles to speak."

  :rumbles  | :lentils => """
    The lentil has a coat, and under the coat a further coat, and a family that applies itself may
    still be at work on one at bedtime, when our findings are published.
    """
  :rumbles  | :pears   => """
    We refer the house to the skin, on which we have written at length, and to the gritty bits, on
    which we are about to.
    """
  :rumbles  | :soup    => """
    It does not feed us, as such, but anything that has been simmering for four hours without
    coming to the point has our sympathy.
    """
  :rumbles  | :cake    => "It is one of the few dishes at which somebody may call for a speech."
  :rumbles  | :yogurt  => """
    A distinguished dish, but other bacteria have already been through it, and have left us very
    little to add.
    """
  :rumbles  | :berries => """
    We had prepared some remarks on the berry, but by the end of the preamble it was out of
    season.
    """
  :rumbles  | :noodles => """
    We have nothing against the noodle, which is, if anything, of an exemplary length, except that
    the Oodles have finished it before we have cleared our throats.
    """

  :dollops  | :yogurt  => "It's like a letter from home, dear. Half of it is relatives."
  :dollops  | :cake    => "We remember her first. She had it mostly through the hair."
  :dollops  | :noodles => "The first thing she ever ate by herself. And so easy on old gums."
  :dollops  | :lentils => "Lovely when they're mashed. Nobody mashes things any more."
  :dollops  | :pears   => "They used to come in such dear little jars."
  :dollops  | :soup    => "He does make it nicely. We just worry that it's hot."
  :dollops  | :berries => "She does love them. We can't help thinking of the laundry."

  :brambles | :berries => "O purple thumb! O scratch! O seed! / What other lunch could poets need?"
  :brambles | :yogurt  => "A cool white page, a field of snow, / and now and then there's jam below."
  :brambles | :soup    => "The barley grew beside our hedge. / We used to wave across the edge."
  :brambles | :noodles => """
    They loop, they sprawl, they won't lie flat. / A bramble has to honor that.
    """
  :brambles | :cake    => "We love a cake, we truly do. / We only wish that it were blue."
  :brambles | :lentils => """
    A worthy pulse, both mild and gentle, / but very little rhymes with lentil.
    """
  :brambles | :pears   => "A noble fruit, but hung so high, / a hedge can only look and sigh."

  :motes    | :soup    => "(the barley has a sort of thread in it. it's what we darn with.)"
  :motes    | :cake    => """
    (there's always a crumb that nobody else has noticed. we know how it feels.)
    """
  :motes    | :noodles => "(they sometimes come in broth. it's nice to be reminded.)"
  :motes    | :lentils => "(they're small too.)"
  :motes    | :pears   => "(they seem very kind. we haven't been introduced.)"
  :motes    | :yogurt  => "(it's full of new people.)"
  :motes    | :berries => "(they're lovely. it's just that they go pop.)"
}
