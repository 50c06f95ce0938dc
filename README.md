# The Small Parliament of Lunch

You chair the bacteria inside a six-year-old named Wren, through one year in 14 sittings. Six
families rank the day's dishes, and vote on them in pairs, winner staying on. You only choose the
order. Whatever wins is lunch, and whoever it feeds has more votes next time. Be careful with the
noodles, and keep an eye on the very small family at the back. Along the way, each family presents a
petition, and one year can grant all six.

    stet build
    tmp/main

Press Enter to open each sitting, and then type a line:

| Type | To |
|-|-|
| `pears lentils noodles`, or `p l n` | hold the vote, with all of the day's dishes in that order |
| `count` | see how each pair of dishes would go |
| `try p l n` | see how an order would go, without holding the vote |
| `why`, or `why motes` | hear the reasons behind the rankings |
| `petitions` | see what each family asks for, by when, and how that stands |
| `calendar` | see the lunches so far, and the menus and seasons to come |
| `plan pears lentils pears` | see what those lunches would do, one for each coming vote |
| `table`, `rules`, `help` | see the rankings, the rules or this list |
| `quit`, or `exit` | leave, without saving the year |

Everything but holding the vote works between sittings too. There, `table`, `count`, `try` and `why`
are about the coming vote, and allow for any season that comes before it.

"Barley" and a following "soup" are one dish only when they're side by side, with just spaces,
commas or full stops between them, and there "barley" has to be spelled out: `bar soup` is refused.
Any word between them, or a `;` or `>`, makes each a dish of its own, so `barley then soup` is soup
twice.

The program reads and prints whole lines, so a game can be piped in. This one gets pears:

    printf '\nnoodles lentils pears\n' | tmp/main

## How it's checked

The Clerk is the character who reads out the numbers. "That Night" is the scene after the 12th
lunch, in which one family, the mender, helps Wren to get better.

**Proved**
- In each round, every seat is counted once, for the dish that its family ranks higher. Dishes meet
  in the order given, a tie keeps the earlier one, and the last winner is lunch. A `try` is
  counted in the same way.
- During a sitting, an order is accepted exactly when it names each of the day's dishes once. No
  other line changes the seats, the lunches or the mender.
- After a vote, the seats change by the winning dish, then by the next sitting's season, and by
  nothing else. Each gain and loss is just the size that NOTES.md gives, and the medicine leaves
  half of each family, rounded up. A family that's fed always gains, and none loses its last seat.
  The changes that are handed to the Clerk are the real ones.
- A dish is found to be within reach exactly when some order leads to it.
- Each lunch of noodles brings the Oodles nearer to a majority, or adds to it. While they have one,
  every order that has noodles in it ends in noodles. Noodles never add a seat to a family that
  would vote against them.
- The mender is chosen once, by the seats after the 12th lunch: the Motes if there are 10 or more,
  and otherwise the largest other family, or the first listed in a tie. "That Night" is told then
  and only then, and is handed that family and the real number of Motes.
- A petition is granted exactly when its terms are met, by the seats and lunches after its due lunch
  and before the next season. Its verdict is handed to the Clerk then and only then, and whether it
  was granted never changes.
- A petition that has been presented, and isn't settled, is found to be out of reach exactly when no
  orders from here on would grant it. Otherwise it's found to be open.
- Each step of a plan is a lunch that some order leads to, and any such order leaves the seats,
  petitions and mender just as the plan supposed. A plan only stops short at a dish that's off the
  menu or out of reach, and knows which. A plan counts as too short or too long exactly when it has
  no dishes, or more than there are votes left.
- Studying (`table`, `count`, `try` and `why`) and looking ahead (`petitions`, `calendar` and
  `plan`) change nothing, and open no sitting. Nor does an order that's given between sittings.
- In a sitting or before it, an order can be tried exactly when it names each of that vote's dishes
  once. If it's then given at the vote, every round goes as it did in the trial.
- Before a sitting that has a season, `table`, `count` and `try` warn of what it will change. It's
  proved that the warning is handed the real changes. That each of the three gives it is only
  tested.
- Between sittings, Enter opens the next one. Only quitting, or Enter after the last vote, ends the
  game, and either always does. After the last vote, both bring the letter.
- Before the last vote, a line ends the game exactly when its one word is `quit` or `exit`, in capitals
  or not. Splitting a line into words, which drops fillers such as "then", is only tested.
- A line that's refused changes nothing. Which spellings are refused, such as `q` and `bar soup`,
  is only tested.
- The letter has words for a family that ends with many seats, and for one that ends with few.
  "Many" is always more than it began with. "Few" is always fewer, except for the Motes.
- The program draws no random numbers, and its answer to a line reads no clock, file or setting.

**Where the proofs stop**
- Except for leaving, they start from the command that a line was read as. They end at the numbers
  and names that are handed over to be printed.
- They don't say that `table`, `count`, `why`, `petitions`, `calendar` or `plan` gets its answer.
  That these work, both in a sitting and between sittings, is only tested.
- They don't cover the loop that reads and prints. If the input can't be read or the output can't be
  written, the program stops with an error, and there's no letter.
- They take the rankings, the first seats, the menus and the dates of the seasons as written, and
  likewise which second family each dish feeds, and when each petition is presented.
- They assume that the program doesn't crash or hang, which is only tested. Indexes, sums and
  `require` lines are checked as it runs, wherever the compiler couldn't prove them.

**Only tested**
- Reading what you type, and all that's printed. A careful player (src/careful_player.tests) plays
  random years, and a year for each dish, from the screen alone. They take their numbers from the
  printed `rules`. At every sitting they foresee each round, the answers to `count` and `try`, what
  the Clerk says is within reach, and each change of seats with its reason. They also check what
  "That Night" says, and the letter's lunches and mender.
- That a plan, an order or a `try` is read as just the dishes that you named. Random lunches are
  written with random spellings and separators, and have to be read back the same, or be refused if
  `bar soup` or the like is put among them.
- What's printed about petitions and plans, including the progress and the deciding numbers, and
  which seasons a plan shows. After each year, the careful player tries every order by pencil to
  check each "open" and "out of reach". They then play it again, planning before and after each
  sitting opens, and compare each plan with what happened.
- What's printed when you study between sittings. The careful player plays each year once more,
  studying every vote. Each answer has to name the sitting, account for any season, and then say
  just what it says in the sitting, and the rest of the year has to read as it did. That the four
  say when no votes are left is only tested too.
- That a petition is "to come" until its sitting opens and no longer, and what the calendar shows.
- That each sitting has its own scene and speeches, and the story of the dish that won.
- That each family's part of the letter goes by its seats and its petition, and that the further
  postscript takes all six.
- The balance. The first day can go three ways, each dish can come to be the only one within reach,
  and the Motes need soup from before the earache to do the mending. How soon noodles take over
  (rule 5 in NOTES.md) is tested for every way that the house can be seated when their run begins.
  One year grants all six petitions and has the Motes do the mending.

That no food is shamed, that nobody is reproached, that the speeches agree with the rankings and the
petitions, and that each family's part of the letter agrees with itself, was checked by reading.
A test only looks for a short list of unkind words.
