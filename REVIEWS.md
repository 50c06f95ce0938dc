# Reviews

## 2027-01-06, at 0d0f532: no bug found

**What I tried**
- 1,000 random years on the built program, against a separate model. Before and during every
  sitting, I compared `table`, `count`, `try`, the order of `why`, `petitions` and a `plan` for the
  rest of the year, and then the vote, the seats, each verdict and the mender. Dishes were spelled
  and separated in many ways. Ties came up often, and each family mended at least once. Each year
  read word for word the same without the studying, and no line was over 80 columns.
- Every year that can be played, in the model alone. Rule 5 of NOTES.md holds for runs of three,
  five and six lunches of noodles. Each dish can come to be the only one within reach, though none
  before June, and the Motes never mend without soup from before the earache.
- The year that grants all six petitions, and all the scenes, speeches and parts of the letter, by
  reading. I found no food shamed, and no speech at odds with a ranking.
- Odd lines: a bare `try` or `plan`, `why toast`, two families at once, dishes off the menu,
  `barley, soup`, a no-break space, a byte-order mark, and a line of 100 MB (1.5 s).
- A terminal, with Ctrl-D in the middle of a line; a pipe that sends half a line; and the program
  piped into itself. A folder as input and a full disk as output each stop it with an error, as
  README.md says.

**For the owner to decide**
- Nothing is saved, and leaving isn't confirmed, so one stray key can lose a year. Enter, `n l p`
  and then `q` ends the game at once. `q` and `exit` both mean `quit`, though neither `help`,
  README.md nor NOTES.md says so. It looks deliberate, and the same orders replay the same year.

**What's called proved**
- No claim says that `plan`, `table` or `count` is answered. In a scratch copy, I had `plan` and
  `count` refused between sittings, and `table` leave out the coming season. Every claim of
  `Game.answer` and `Game.study` was still proved. The program does these things correctly, and its
  tests cover them, but README.md called two of them proved.
