# The Small Parliament of Lunch

This is a short terminal game about how much power there is in choosing the order of a vote. You
chair the bacteria inside a six-year-old named Wren, through one year of 14 sittings. Six families
rank the day's dishes and vote on them in pairs, and each winner stays on to meet the next dish. You
only choose the order. The last winner is lunch, and the families that it feeds gain seats, so they
have more votes next time.

There is no score, and Wren always ends the year well. But be careful with the noodles, and keep an
eye on the Motes, who may be the family that mends her after her earache. Each family also presents
a petition, and one year can grant all six. At the end, they write her a letter.

## How to play

    stet build
    tmp/main

Press Enter to open each sitting. The Clerk reads out the seats and rankings, and says which dishes
are within reach, meaning that some order would lead to them. Finding that order is up to you.

| Type | To |
|-|-|
| `pears lentils noodles`, or `p l n` | hold the vote, with all of the day's dishes in that order |
| `count` | see how each pair of dishes would go |
| `try p l n` | see how an order would go, without holding the vote |
| `why`, or `why motes` | hear the reasons behind the rankings |
| `petitions` | see what each family asks for, by when, and how that stands |
| `calendar` | see the lunches so far, and the menus and seasons to come |
| `plan pears lentils pears` | see what those lunches would do, one for each vote from the next on |
| `table`, `rules` | see the seats and rankings, or the rules |
| `help`, or `?` | see this list |
| `quit`, or `exit` | leave at once, with the letter if the last vote is over |

Some sittings have a season, such as a berry glut, that changes the seats before the vote. Nothing
changes on the days between sittings, and nothing is saved when you leave.

Everything but holding the vote works between sittings too. There, `table`, `count`, `try` and `why`
study the coming vote, with the seats as its season will leave them.

### An example

The program reads and prints whole lines, so a game can be piped in. This one opens the first
sitting, and has noodles knock out lentils, which would have beaten pears:

    printf '\nnoodles lentils pears\n' | tmp/main | grep -A 15 '^Round 1'

It prints:

    Round 1: noodles win.
      noodles  38  Oodles 9, Pippins 13, Dollops 5, Brambles 8, Motes 3
      lentils  13  Rumbles 13
    Round 2: pears win.
      noodles  25  Oodles 9, Dollops 5, Brambles 8, Motes 3
      pears    26  Pippins 13, Rumbles 13

    Wren has a sudden hankering for pears. She eats one under the table, and
    plants the pips in a boot.

      Oodles      9 ->  8  went without
      Pippins    13 -> 17  fed by the pears
      Rumbles    13 -> 15  fed by the pears
      Dollops     5 ->  4  went without
      Brambles    8 ->  7  went without
      Motes       3 ->  2  went without

## How it's checked

`stet prove --thorough` checks the proofs, and `stet test --thorough --scripts` runs the tests.
NOTES.md has the exact rules.

These things are **proved**, for every way of playing the year:
- Every seat votes once in each round, for the dish that its family ranks higher. Dishes meet in
  your order, a tie keeps the earlier one, and the last winner is lunch.
- A vote is held exactly when you name each of the day's dishes once, during a sitting. Studying,
  looking ahead and refused lines change nothing.
- Only lunches and seasons change the seats, and by just the amounts in NOTES.md. A family that's
  fed always gains, and none loses its last seat.
- The game finds every dish that's within reach, and no others. A `try` goes as that order would at
  the vote. A plan works out the year that its lunches would really bring, and only stops short at a
  dish that can't be had.
- Each lunch of noodles brings the Oodles nearer to a majority, or adds to it. While they have one,
  noodles win whenever they're on the menu.
- A petition is granted exactly when its terms are met on its due day. While it's pending, it's out
  of reach exactly when no orders could still grant it.
- The family that mends Wren is chosen once, after the 12th lunch, by the rule in NOTES.md.
- Before the last vote, no line ends the game but one whose only word is `quit` or `exit`. After
  it, leaving always brings the letter.
- Nothing is random.

The proofs are about what the game works out, and not the words that it prints. They take the
rankings, first seats, menus and dates as written, and likewise which second family each dish feeds.

These things are **only tested**:
- What you type is split into the right words, and read as the commands and dishes that you meant.
- Each command gets its answer, and the printed numbers, stories and letter are right. A simulated
  player foresees every vote and change of seats in whole years, from the screen alone.
- The game is balanced. The first day can go three ways, noodles take over as soon as NOTES.md says,
  and one year can grant all six petitions and have the Motes do the mending.
- The program doesn't crash or hang, even on very long lines. If it can't read its input or write
  its output, it stops with an error.

The stories and speeches were checked by reading, to see that they agree with the rules, shame no
food and reproach nobody. A test only looks for a short list of unkind words.
