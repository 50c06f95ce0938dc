# Notes

## Open questions
- "Let noodles keep winning and soon you can arrange nothing else" is taken at its word. A chair who
  opens with three lunches of noodles has no choice at the other 11 sittings (rule 5). Should there
  be a way back, such as a season that thins the Oodles? The brief doesn't ask for one.
- The vote is "daily", but the year is told in "short exchanges". The game plays 14 sittings spread
  over the year, and nothing changes on the days between them. Is that the right length?
- The brief doesn't mention saving. A year is one short run, so nothing is saved.
- Near misses such as `why?`, `bar soup` and `pln` are refused, at no cost. Should they be accepted?

## Rules that must always hold
1. Every vote goes exactly as the rankings and seats on my screen say it will. Nothing is random.
2. Dishes meet in the order that I gave, and the winner stays on. That order is my only power.
3. A family that lunch feeds comes away with more seats.
4. No number changes unless the game tells me by how much, and why.
5. With cunning I can lead the same voters to noodles, pears or lentils, from the first day. If I
   let noodles keep winning, I come to where I can arrange nothing else:
   - Each lunch of noodles brings the Oodles nearer to a majority, or adds to it. While they have
     one, every order that has noodles in it ends in noodles.
   - Whenever I begin, five lunches of noodles in a row leave nothing else within reach. So does
     taking them six times running when they're offered, whatever I take on the days between.
   - If I take them from the first day, three lunches are enough. The Oodles have a majority from
     June to the end of the year.
6. However I play out the year, Wren recovers, no family dies out, and the letter is written.
7. No food is shamed, and nor is Wren for eating it.

## Other rules
- Noodles give 6 seats to the Oodles alone, and cake gives 2 to all. Any other dish gives 4 to the
  family whose favorite it is, and 2 to one other.
- A family that lunch doesn't feed loses 1 seat, and 1 more for every full 10 that it holds.
- Seasons act before the vote. The gluts of July and August each add 3 Brambles and 1 Oodle. On
  Grandpa's birthday and Wren's, cake batter adds 1 to each family. The medicine comes in January.
- Any dish can come to be the only one within reach, though none before June.
- Before each vote, the Clerk says which dishes some order would lead to, but not which order.
- The Motes do the mending if there are 10 or more after lunch at the 12th sitting. Otherwise the
  largest other family does (in a tie, the first listed), and Wren takes a week in place of a night.
- There is no score. The letter lists the year's lunches and names the mender, and each family's
  part depends on whether it ends with up to 4 seats, up to 13, or more.
- Case and commas don't matter, and any beginning of a dish's or a family's name will do. But `b`
  is always berries, and "soup" only joins on to "barley" if that's spelled out.
- The words "and", "then", "the" and "vs" are ignored, and so are `.`, `;` and `>`.
- Between sittings, only Enter (or `next`), `help`, `rules` and `quit` do anything.
- The end of the input counts as `quit`. After the last vote, that still brings the letter.
