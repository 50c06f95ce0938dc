# Notes

## Open questions
None.

## Rules that must always hold
1. Every vote goes exactly as the rankings and seats on my screen say it will. Nothing is random.
2. Dishes meet in the order that I gave, and the winner stays on. That order is my only power.
3. A family that lunch feeds comes away with more seats.
4. No number changes unless the game tells me by how much, and why.
5. With cunning I can lead the same voters to noodles, pears or lentils, from the first day. If I
   let noodles keep winning, I come to where I can arrange nothing else:
   - Each lunch of noodles brings the Oodles nearer to a majority, or adds to it. While they have
     one, every order that has noodles in it ends in noodles.
   - Whenever I begin, five lunches of noodles in a row leave nothing else within reach. So does
     taking them six times running when they're offered, whatever I take on the days between.
   - If I take them from the first day, three lunches are enough. The Oodles have a majority from
     June to the end of the year.
6. However I play out the year, Wren recovers, no family dies out, and the letter is written.
7. No food is shamed, and nor is Wren for eating it. Nobody reproaches me over a petition.
8. A petition is granted exactly when its terms are met. The Clerk calls it out of reach exactly
   when no orders could still grant it.
9. Petitions change no seat, ranking or vote, nor the mending.
10. If I get the lunches that I planned, everything that the plan showed comes true. Looking ahead
    changes nothing.
11. One year can grant all six petitions and have the Motes do the mending.
12. If I try an order between sittings, and then give it at the coming vote, every round goes as it
    did in the trial.
13. Studying changes nothing. The rest of the year reads word for word as it would have without it.
14. A plan supposes exactly the lunches that I named, in my order, or is refused whole. However I
    spell or separate them, it never adds a lunch or drops one.
15. No line ends the game before the last vote but `quit` or `exit`.
16. A refused line changes nothing. The rest of the year reads word for word as it would have
    without it.

## Other rules
- Noodles give 6 seats to the Oodles alone, and cake gives 2 to all. Any other dish gives 4 to the
  family whose favorite it is, and 2 to one other.
- A family that lunch doesn't feed loses 1 seat, and 1 more for every full 10 that it holds.
- Seasons act before the vote. The gluts of July and August each add 3 Brambles and 1 Oodle. On
  Grandpa's birthday and Wren's, cake batter adds 1 to each family. The medicine comes in January.
- Any dish can come to be the only one within reach, though none before June.
- Before each vote, the Clerk says which dishes some order would lead to, but not which order.
- The Motes do the mending if there are 10 or more after lunch at the 12th sitting. Otherwise the
  largest other family does (in a tie, the first listed), and Wren takes a week in place of a night.
- Each family presents one petition as a sitting opens. Both of its sittings count.

  | Family | Presented at | Due at | Asks for |
  |-|-|-|-|
  | Rumbles | 1 | 3 | 18 seats or more |
  | Brambles | 4 | 6 | berries at least twice in that span |
  | Oodles | 5 | 9 | noodles at least twice in that span |
  | Dollops | 7 | 10 | 7 seats or more |
  | Pippins | 10 | 13 | more seats than any other family |
  | Motes | 11 | 14 | at least 4 seats for every family |

- A petition is settled once, after its due lunch and before the next season, by the seats and
  lunches then. The game says "granted" or "missed" with the deciding numbers, and the family
  answers. It's never settled early, even if it's already certain or out of reach.
- A petition is "to come" until its sitting has opened. From then until it's settled, it's "open"
  or "out of reach", and each sitting opens with a line on its terms, progress and standing.
- `petitions` lists all six, with the deciding numbers of those that are settled.
- `calendar` gives each past sitting's lunch, and the menu and any season of the rest. It marks the
  next vote, and the day when the mender is chosen.
- `plan` supposes one lunch for each sitting, from the next vote on. It shows the seats after each
  lunch and each season that hasn't been announced, any petition settled, the mender, and what
  would be within reach next. It gives away no order and no story.
- A plan stops at the first dish that's off the menu or out of reach, says which, and names what's
  within reach there. One with no dishes, an unknown word, or more dishes than votes remain is
  refused whole.
- There is no score. The letter lists the year's lunches and names the mender, and each family's
  part depends on whether it ends with up to 4 seats, up to 13, or more. Each adds a sentence on its
  petition, which holds however its seats ended. Granting all six earns a further postscript.
- A takeover needs no way back. Nothing changes on the days between sittings, and nothing is saved.
- Case and commas don't matter, and any beginning of a dish's or a family's name will do. But `b`
  is always berries. A tab counts as a space.
- The words "and", "then", "the" and "vs" are ignored, and so are `.`, `;` and `>`, except that all
  but `.` keep "barley" apart from "soup".
- Near misses such as `why?` and `pln` are refused, at no cost.
- A plan, an order or a `try` is refused whole if it has `ba`, `bar`, `barl` or `barle` side by side
  with a following "soup", or any beginning of that. The refusal is the same at any time, and says
  how to write one lunch of soup. If there's an unknown word too, the earlier slip is the one named.
- Between sittings, every command works but an order, which is refused. `next` does what Enter does.
- There, `table`, `count`, `try` and `why` are about the coming vote, and begin with a line that
  gives its sitting's number and month. So does a `try` that's refused for not naming each dish
  once, which calls the menu by its month. They give away no scene, speech or lunch story.
- They use the seats that the vote will have, after any season. So that rule 4 holds, `table`,
  `count` and `try` first say what that season will change, each time. The sitting still announces
  it as it opens, and a plan shows it until then.
- After the last vote, those four say that no votes are left.
- A line with an unknown word, such as `why toast` or `try toast`, gets the same refusal at any
  time, even after the last vote. It doesn't name a sitting.
- A `q` by itself, in either case, is refused at any time, even after the last vote. The refusal
  says to type `quit` to leave. `quit` and `exit` ask for no confirmation.
- The end of the input counts as `quit`. After the last vote, that still brings the letter.
