# Reviews

## 2027-01-06, at 0d0f532: no bug found

**What I tried**
- 1,000 random years on the built program, against a separate model. Before and during every
  sitting, I compared `table`, `count`, `try`, the order of `why`, `petitions` and a `plan` for the
  rest of the year, and then the vote, the seats, each verdict and the mender. Dishes were spelled
  and separated in many ways. Ties came up often, and each family mended at least once. Each year
  read word for word the same without the studying, and no line was over 80 columns.
- Every year that can be played, in the model alone. Rule 5 of NOTES.md holds for runs of three,
  five and six lunches of noodles. Each dish can come to be the only one within reach, though none
  before June, and the Motes never mend without soup from before the earache.
- The year that grants all six petitions, and all the scenes, speeches and parts of the letter, by
  reading. I found no food shamed, and no speech at odds with a ranking.
- Odd lines: a bare `try` or `plan`, `why toast`, two families at once, dishes off the menu,
  `barley, soup`, a no-break space, a byte-order mark, and a line of 100 MB (1.5 s).
- A terminal, with Ctrl-D in the middle of a line; a pipe that sends half a line; and the program
  piped into itself. A folder as input and a full disk as output each stop it with an error, as
  README.md says.

**For the owner to decide**
- Nothing is saved, and leaving isn't confirmed, so one stray key can lose a year. Enter, `n l p`
  and then `q` ends the game at once. `q` and `exit` both mean `quit`, though neither `help`,
  README.md nor NOTES.md says so. It looks deliberate, and the same orders replay the same year.

**What's called proved**
- No claim says that `plan`, `table` or `count` is answered. In a scratch copy, I had `plan` and
  `count` refused between sittings, and `table` leave out the coming season. Every claim of
  `Game.answer` and `Game.study` was still proved. The program does these things correctly, and its
  tests cover them, but README.md called two of them proved.

## 2027-01-06, at 7e08bfc: one small bug

**Bug: a plan takes `bar soup` as two lunches, where it should be refused**
- Input: `plan lentils bar soup lentils`, as the first line of a game.
- Right answer: a refusal. NOTES.md says that near misses such as `bar soup` are refused. The owner
  confirmed that in the ticket on petitions (728759d): "near misses stay refused", and a plan's
  dishes "are spelled as in an order". In a `try`, it is refused.
- What it did: it planned four lunches, with soup in both April and May, and said "The Rumbles'
  petition would be missed, with 13 seats." For the three lunches that were meant,
  `plan lentils barley soup lentils` says "granted, with 19 seats". `barle soup` and `ba s` are
  doubled too. There's no warning, but the extra row is on the screen, and the year isn't changed.

**What I tried**
- The rare years that random play may miss. I searched every state that a year can reach in a
  separate model, and played 1,359 years on the built program. Between them they have, at each
  sitting, every possible lunch, tied pair, set of dishes within reach, and number of seats for each
  family. They also have every margin for the Pippins' petition, and every mender with every number
  of Motes. The seats after lunch, what's within reach, each "open" and "out of reach", the verdicts
  and the mender all agreed with the model. No year took as much as 0.1 s.
- The 33 different family parts that those years' letters had, each read with its sentence on the
  petition. None contradicts itself.
- The rules in the earlier tickets, against the code, and the rules on spelling where they meet
  `plan`, in which a dish may repeat. That's where the bug is.
- A terminal that's sent a resize, stopped and resumed, left idle for two minutes, sent an arrow
  key, interrupted or hung up. Also input that's non-blocking, closed, in UTF-16 or without a last
  newline, and a reader that stalls for 40 s. None lost a line, hung or panicked.

**For the owner to decide**
- The opposite slip follows from NOTES.md as written. Since "then" is ignored, `plan pears barley
  then soup` is two lunches and not three, so any later dishes would move up a sitting.
