# Notes

## Open questions
None.

## Rules that must always hold
1. Every vote goes exactly as the rankings and seats on my screen say it will. Nothing is random.
2. Dishes meet in the order that I gave, and the winner stays on. That order is my only power.
3. A family that lunch feeds comes away with more seats.
4. No number changes unless the game tells me by how much, and why.
5. With cunning I can lead the same voters to noodles, pears or lentils, from the first day. If I
   let noodles keep winning, I come to where I can arrange nothing else:
   - Each lunch of noodles brings the Oodles nearer to a majority, or adds to it. While they have
     one, every order that has noodles in it ends in noodles.
   - Whenever I begin, five lunches of noodles in a row leave nothing else within reach. So does
     taking them six times running when they're offered, whatever I take on the days between.
   - If I take them from the first day, three lunches are enough. The Oodles have a majority from
     June to the end of the year.
6. However I play out the year, Wren recovers, no family dies out, and the letter is written.
7. No food is shamed, and nor is Wren for eating it. Nobody reproaches me over a petition.
8. A petition is granted exactly when its terms are met. The Clerk calls it out of reach exactly
   when no orders could still grant it. Petitions change no seat, ranking or vote, nor the mending.
9. One year can grant all six petitions and have the Motes do the mending.
10. A plan supposes exactly the lunches that I named, in my order, however I spell or separate them,
    or else is refused whole. If I get those lunches, everything that it showed comes true.
11. If I try an order, and then give it at that vote, every round goes as it did in the trial.
12. Studying, looking ahead and refused lines change nothing. The rest of the year reads word for
    word as it would have without them.
13. No line ends the game before the last vote but `quit` or `exit`.

## Other rules

### Seats
- Noodles give 6 seats to the Oodles alone, and cake gives 2 to all. Any other dish gives 4 to the
  family whose favorite it is, and 2 to one other.
- A family that lunch doesn't feed loses 1 seat, and 1 more for every full 10 that it holds.
- The gluts of July and August each add 3 Brambles and 1 Oodle. On Grandpa's birthday and Wren's,
  cake batter adds 1 to each family. January's medicine leaves half of each family, rounded up.
- Any dish can come to be the only one within reach, though none before June. A takeover needs no
  way back.
- The Motes do the mending if there are 10 or more after lunch at the 12th sitting. Otherwise the
  largest other family does (in a tie, the first listed), and Wren takes a week in place of a night.

### Petitions and the letter
- Each petition is presented as a sitting opens. Both of its sittings count.

  | Family | Presented at | Due at | Asks for |
  |-|-|-|-|
  | Rumbles | 1 | 3 | 18 seats or more |
  | Brambles | 4 | 6 | berries at least twice in that span |
  | Oodles | 5 | 9 | noodles at least twice in that span |
  | Dollops | 7 | 10 | 7 seats or more |
  | Pippins | 10 | 13 | more seats than any other family |
  | Motes | 11 | 14 | at least 4 seats for every family |

- A petition is "to come" until its sitting has opened. From then until it's settled, it's "open"
  or "out of reach", and each sitting opens with a line on its terms, progress and standing.
- It's settled once, after its due lunch and before the next season, by the seats and lunches then,
  even if it was certain or out of reach before. The game says "granted" or "missed" with the
  deciding numbers, which `petitions` repeats, and the family answers.
- The letter lists the year's lunches and names the mender, and each family's part depends on
  whether it ends with up to 4 seats, up to 13, or more. Each adds a sentence on its petition, which
  holds however its seats ended. Granting all six earns a further postscript.

### Studying and looking ahead
- Neither gives away a scene, a speech or a lunch story, or which order leads to a dish.
- Between sittings, `table`, `count`, `try` and `why` begin with the coming sitting's number and
  month. The first three then say what its season will change, each time. The sitting announces
  that season as it opens.
- `calendar` marks the next vote, and the day when the mender is chosen.
- A plan shows the seats after each lunch and each season that hasn't been announced, any petition
  settled, the mender, and what would be within reach next. It stops at the first dish that's off
  the menu or out of reach, says which, and names what's within reach there.

### Spelling
- Case doesn't matter, and any beginning of a dish's or a family's name will do. So will "yoghurt",
  and any beginning of "barley" but `b`, which is always berries.
- Spaces, tabs, commas, full stops, `;` and `>` separate words. The words "and", "then", "the" and
  "vs" are ignored.
- "Barley" and a following "soup", or any beginning of that, are one dish when they're side by side,
  with only spaces, tabs, commas or full stops between them. Otherwise each is a dish of its own, so
  `barley then soup` is soup twice.
- `next` does what Enter does, which during a sitting is only to ask for the order again. The end of
  the input counts as `quit`.

### Refusals
- A line that can't be read is refused whole, in the same words at any time, even after the last
  vote. Of two slips, the earlier is the one named. The slips are:
  - an unknown word, even a near miss such as `why?` or `pln`, or a word too many, as in `quit now`
  - `ba`, `bar`, `barl` or `barle` side by side with "soup", where the refusal says how to write one
    lunch of soup
  - a `q` by itself, where it says to type `quit`.
- An order is refused between sittings. An order or a `try` is refused unless it names each of that
  vote's dishes once. Between sittings, that refusal of a `try` names the coming sitting, and calls
  the menu by its month.
- A plan is refused if it has no dishes, or more dishes than votes remain.
- After the last vote, `table`, `count`, `try` and `why` say that no votes are left.
