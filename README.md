# The Small Parliament of Lunch

You chair the bacteria inside a six-year-old named Wren, through one year in 14 sittings. Six
families rank the day's dishes, and vote on them in pairs, winner staying on. You only choose the
order. Whatever wins is lunch, and whoever it feeds has more votes next time. Be careful with the
noodles, and keep an eye on the very small family at the back.

    stet build
    tmp/main

Press Enter to open each sitting, and then type a line:

| Type | To |
|-|-|
| `pears lentils noodles`, or `p l n` | hold the vote, with all of the day's dishes in that order |
| `count` | see how each pair of dishes would go |
| `try p l n` | see how an order would go, without holding the vote |
| `why`, or `why motes` | hear the reasons behind the rankings |
| `table`, `rules`, `help`, `quit` | see the rankings, the rules or this list, or leave |

The program reads and prints whole lines, so a game can be piped in. This one gets pears:

    printf '\nnoodles lentils pears\n' | tmp/main

## How it's checked

**Proved**
- In each round, every seat is counted once, for the dish that its family ranks higher. Dishes meet
  in the order given, a tie keeps the earlier one, and the last winner is lunch.
- An order passes its check exactly when it names each of the day's dishes once. One that's refused
  changes nothing.
- Lunch gives more seats to exactly the families that it feeds. The medicine leaves half of each
  family, rounded up. No family loses its last seat.
- No year reaches its end without a family having been chosen to make Wren better.
- The program draws no random numbers.

**Only tested**
- Reading what you type, and all that's printed. One test plays whole years from the screen alone.
  It foresees each round and each lunch's gains and losses, checks that no seat changes without a
  printed reason, and expects the recovery and the letter.
- Which dishes the Clerk says are within reach, and the effects of the berry glut and cake batter.
- The balance: the first day can go three ways, opening with noodles twice forces a third win, and
  the Motes need soup from before the earache to do the mending.

That no food is shamed was checked by reading.
