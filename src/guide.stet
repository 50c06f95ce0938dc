// How the game is explained to the player.
import ./page { Page }
import ./year { motes_to_mend }

pub fn welcome(edit page: Page) {
  page.heading("The Small Parliament of Lunch")
  page.paragraph("""
    Inside a six-year-old named Wren, a little way below the ribs, six families of bacteria meet
    every day to vote on lunch. Whatever wins reaches her as a sudden hankering, and the families
    that it feeds have more seats next time.
    """)
  page.paragraph("""
    You are the Chair. You have no vote. But dishes are voted on in pairs, winner staying on, and
    you choose the order. The Clerk, an elderly yeast, says that this is a purely ceremonial duty,
    and winks.
    """)
  page.paragraph("""
    On most days Wren has a bit of everything, and no seats change hands. These are the other days.
    When the house is sitting, you can type:
    """)
  help(edit page)
}

pub fn help(edit page: Page) {
  page.gap()
  for (example, meaning) in commands { page.labeled("  {example}".pad_end(25), meaning) }
  page.paragraph("""
    Between sittings, you can do all of this except hold the vote. Study the coming vote with table,
    count, try and why, or look further ahead with petitions, calendar and plan.
    """)
}

const commands: List<(Text, Text)> = [
  ("pears lentils noodles", "Hold the vote, with the day's dishes in that order."),
  ("p l n", "The same. First letters will do (s for soup)."),
  ("count", "See how each pair of dishes would go."),
  ("try p l n", "See how an order would go, without holding the vote."),
  ("why, or why motes", "Hear the reasons behind all the rankings, or one."),
  ("table", "See the seats and rankings again."),
  ("petitions", "See what each family asks for, and how that stands."),
  ("calendar", "See the lunches so far, and the menus to come."),
  ("plan p l p", "Suppose those lunches, one for each coming vote."),
  ("rules", "Read how votes, seats and petitions work."),
  ("help", "See this list again."),
  ("quit, or exit", "Leave. The year isn't saved."),
]

pub fn rules(edit page: Page) {
  page.heading("Standing Orders")
  page.gap()
  for index, rule in standing_orders { page.labeled("{index + 1}. ".pad_start(5), rule) }
  page.paragraph("In the margin, the Clerk has written: A dish that comes last need only win once.")
}

const standing_orders: List<Text> = [
  "The first two dishes meet. The winner meets the third, and so on. The last winner is lunch.",
  "Each family casts one vote per seat, always for the dish that it ranks higher.",
  "In a tie, the dish that was named earlier stays on.",
  "A family that lunch feeds gains the seats shown beside that dish in its ranking.",
  "A family that goes without loses 1 seat, and 1 more for every full 10 that it holds.",
  "No family ever loses its last seat.",
  """
    The seasons act before the vote. A berry glut adds 3 Brambles and 1 Oodle. Cake batter adds 1
    to each family. Medicine takes half of each family, sparing the odd one out.
    """,
  """
    Wren always gets better. If there are {motes_to_mend} Motes or more after lunch on a medicine's
    last day, they are the ones who help her.
    """,
  """
    Each family presents one petition. Its span runs from that sitting to the one when it's due,
    and both count. It is granted or missed just once, after its due lunch and before the next
    season, by the seats and lunches then. Petitions change no seat, ranking or vote, nor the
    mending.
    """,
  """
    Until it's settled, a petition is open if some orders from here on would grant it. Otherwise it
    is out of reach.
    """,
]
