// The letter that the families write to Wren at the end of the year.
import ./chamber { Seats }
import ./dishes { Dish }
import ./families { Family }
import ./page { Page, listed, times }
import ./petitions { Petition }
import ./year { Year }

pub fn write(edit page: Page, year: Year) {
  require year.is_over()

  mender = year.mender else panic("no year ends without Wren's recovery")
  page.heading("A Letter, Passed Without a Vote")
  page.paragraph("Dear Wren,")
  page.paragraph("""
    You don't know us, but we have had lunch with you every day of your life. Sometimes this year
    you wanted something all of a sudden, and couldn't say why. That was us. We asked for
    {lunches_asked_for(year.lunches)}. You listened every time, and it was all delicious.
    """)
  page.paragraph(
    "We are sorry about your ear. You were right to take the medicine. {thanks(mender)}"
  )
  page.paragraph("Everybody wants to add something.")

  for family in Family.all {
    seats = year.chamber.seats(family)
    petition = Petition.of(family)
    part = "{message(family, fortune(seats))} {recollection(petition, year.has_granted(petition))}"
    page.gap()
    page.beside_family("{family.title}:", part)
  }

  page.paragraph("""
    We disagree about nearly everything, but you are the only place that any of us has ever wanted
    to live. Happy birthday.
    """)
  page.paragraph("With love from the middle of you,")
  page.line("The Small Parliament of Lunch")
  page.paragraph("P.S. The Chair says that the Chair had nothing to do with any of it.")
  if Petition.all.all(petition => year.has_granted(petition)) {
    page.paragraph("""
      P.P.S. All six of our petitions were granted, which has never happened before, in you or in
      anybody. The Chair says that it was a coincidence. The Clerk is having it framed.
      """)
  }
}

fn lunches_asked_for(lunches: [Dish]) -> Text {
  wins = Dish.all
    .filter(dish => lunches.has(dish))
    .map(dish => (dish, lunches.count(lunch => lunch == dish)))
    .sorted_by(((_, count)) => -count)
  listed(wins.map(((dish, count)) => "{dish.title} {times(count)}"))
}

fn thanks(mender: Family) -> Text {
  if mender == :motes {
    """
      It was the Motes who mended your tummy afterward. They began the year as the smallest family
      here, and Grandpa's barley soup kept them going. Do tell him.
      """
  } else {
    "It was the {mender.title} who mended your tummy afterward, and the Motes who showed them how."
  }
}

type Fortune = few | comfortable | crowded

table fortune(seats: Int) -> Fortune {
  1..=4  => :few
  5..=13 => :comfortable
  else   => :crowded
}

// A family only tells Wren of its crowds if it has grown. It only says that it's down to a few if
// it has shrunk, apart from the Motes, who just say that they're still here.
claim every family: Family, seats: Seats {
  match fortune(seats) {
    :few => seats < family.first_seats or family == :motes
    :comfortable => true
    :crowded => seats > family.first_seats
  }
}

table message(family: Family, fortune: Fortune) -> Str {
  :oodles   | :few         => """
    There's only a few of us now so we each have to shout MORE! We don't mind! HAPPY BIRTHDAY!
    """
  :oodles   | :comfortable => """
    You're SEVEN! That's the longest you've ever been! Keep going! Be a noodle!
    """
  :oodles   | :crowded     => """
    There are SO MANY of us! When you feel like running and don't know why, that's us saying
    hello!
    """

  :pippins  | :few         => """
    We are now a very select circle. Should you pass a pear, do remember us to it.
    """
  :pippins  | :comfortable => """
    We have had a most agreeable year. You are ripening nicely, and there is no hurry at all.
    """
  :pippins  | :crowded     => """
    We have had to send out for more chairs. You have been a perfect hostess, and you never even
    knew.
    """

  :rumbles  | :few         => """
    Being at present too few to form a subcommittee, we must confine ourselves to our conclusion,
    which is that we love you.
    """
  :rumbles  | :comfortable => """
    Our report on your year runs to nine hundred pages, and finds, on balance and after hearing
    all sides, that you are splendid.
    """
  :rumbles  | :crowded     => """
    That noise in assembly, during the quiet part, was a vote of thanks, and since there are now a
    great many of us and it was carried unanimously, we regret that it could not be made any
    softer.
    """

  :dollops  | :few         => """
    Just a few of us old things left, dear, and that's as it should be. You're growing up. We'll
    keep your room as it was.
    """
  :dollops  | :comfortable => """
    We knew you when you were one day old, dear, and we said then that you'd turn out well. Wear a
    vest.
    """
  :dollops  | :crowded     => """
    Such a houseful, dear, just like when you were a baby. You'll always be the baby. We're sorry,
    but there it is.
    """

  :brambles | :few         => """
    We're down to roots, but roots will do. / We'll see you when the hedge turns blue.
    """
  :brambles | :comfortable => """
    May all your knees be slightly scratched, / and all your summers go unmatched.
    """
  :brambles | :crowded     => """
    We've overgrown the aisle and wall. / Grow wild, dear Wren, and brave, and tall.
    """

  :motes    | :few         => """
    (we're still here. we don't take up much room. give our love to your grandpa.)
    """
  :motes    | :comfortable => """
    (there are enough of us for a small choir now. we won't, but we could.)
    """
  :motes    | :crowded     => """
    (there are rather a lot of us. we've been asked to sit at the front. we're thinking about it.)
    """
}

// One of these follows the family's message, whichever that is. So it only looks back to the day
// that the petition was due, and doesn't say how large the family is now. The Brambles' begins with
// a slash, which starts a new line of verse.
table recollection(petition: Petition, is_granted: Bool) -> Str {
  :oodles   | true  => """
    We did a petition for noodles twice between July and November, and we GOT it!
    """
  :oodles   | false => """
    We did a petition for noodles twice between July and November, and we didn't get it, but we got
    to keep the PEN!
    """

  :pippins  | true  => """
    Our petition to be the largest family in February was granted, and the portrait is thought very
    like.
    """
  :pippins  | false => """
    Our petition to be the largest family in February was not to be, but the hats came out
    beautifully in the portrait.
    """

  :rumbles  | true  => """
    A footnote, which doesn't count, records that our petition for eighteen seats in May was
    granted.
    """
  :rumbles  | false => """
    A footnote, which doesn't count, records that our petition for eighteen seats in May was missed,
    and that we greatly enjoyed drafting it.
    """

  :dollops  | true  => """
    We had the seven seats that we asked for in December, and it was lovely to use the good spoons.
    """
  :dollops  | false => """
    We didn't have the seven seats that we asked for in December, but we had you, and that was
    plenty.
    """

  :brambles | true  => """
    / We begged two berry lunches, Wren, / and summer brought them, there and then.
    """
  :brambles | false => """
    / Our summer berry plea fell through, / but what a summer, spent with you.
    """

  :motes    | true  => """
    (we asked for at least four seats for every family today, and everybody has them.)
    """
  :motes    | false => """
    (we asked for at least four seats for every family today, and not everybody has them, but
    everybody has a place.)
    """
}
