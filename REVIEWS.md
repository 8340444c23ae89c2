# Reviews

## 2027-01-09, after the shorter nights
One bug found.

### Bug: on a 16-color terminal, prints that point to the den can't be seen
- **Input.** Run `TERM=xterm tmp/main --seed 1` at 80 by 24, with COLORTERM, TMUX and NO_COLOR unset.
  `TERM=screen` and `TERM=linux` do the same. Press Enter, and type `wwawawawawasdsdsdsdsds`.
- **Right answer.** The den's gauge reads `0→4`, so the two `→E` prints that add the 4 can be read in the
  valley, at (13, 10), just south of the camp, and at (14, 11). NOTES.md's rule 8 says "At night I can see
  every clue that the gauges add for the coming morning". They can be read with `TERM=xterm-256color`.
- **What it did.** It drew both in bright red on bright red (`ESC[0;1;91;101m→E`), so each is a blank
  square in the color of the round. They're blank in the morning's valley too. The prints that point to
  decoys can be read, so the player loses just those that give her away. In the ticket's winter, every
  night from 5 to 12 ends with such prints, both `↓E` and `↓e`.

### For the owner to decide
- **A night can be longer than the ticket's table says.** This is the open question in NOTES.md. After
  `luring_nights` in src/screens.tests, night 11 of valley 27 has 46 paces and not 45, and no lantern at
  an alarm of 2. The raid takes all 46, so she can't sweep at all. With the table's 45 she couldn't raid.

### Tried, and found right
- In the built program, on a pseudo-terminal: the ticket's winter, and the paces, refusals, warnings and
  endings of its six cases. Undo past dusk, `r`, and `n` after valley 4294967295.
- Both kinds of arrow key, function keys, Alt, a paste, non-ASCII keys, and 72,000 random keys over 40
  valleys. There was no crash.
- Resizing between 0 by 0 and 400 by 120, also with the question about quitting open. That question
  during a morning's replay. Bad values of `--seed`, and no terminal.
- The light shows with 256 colors, with 16, with NO_COLOR and with `TERM=dumb`.
- README.md says that not every valley is known to be winnable. A wider search with the planning robot's
  moves won each of valleys 1 to 600.
