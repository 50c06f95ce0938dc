# Notes

## Open questions
- The vote is "daily", but the year is told in "short exchanges". The game plays 14 sittings spread
  over the year, and nothing changes on the days between them. Is that the right length?
- The brief doesn't mention saving. A year is one short run, so nothing is saved.

## Rules that must always hold
1. Every vote goes exactly as the rankings and seats on my screen say it will. Nothing is random.
2. Dishes meet in the order that I gave, and the winner stays on. That order is my only power.
3. A family that lunch feeds comes away with more seats.
4. No number changes unless the game tells me by how much, and why.
5. With cunning I can lead the same voters to noodles, pears or lentils. If I let noodles keep
   winning, soon I can arrange nothing else.
6. However I play, Wren recovers, no family dies out, and the letter is written.
7. No food is shamed, and nor is Wren for eating it.
