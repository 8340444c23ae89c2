# Reviews
Every bug below has been fixed, and the owner has decided each point that was left to them.

## 2027-01-09, after the shorter nights
One bug found.

### Bug: on a 16-color terminal, prints that point to the den can't be seen
- **Input.** Run `TERM=xterm tmp/main --seed 1` at 80 by 24, with COLORTERM, TMUX and NO_COLOR unset.
  `TERM=screen` and `TERM=linux` do the same. Press Enter, and type `wwawawawawasdsdsdsdsds`.
- **Right answer.** The den's gauge reads `0→4`, so the two `→E` prints that add the 4 can be read in the
  valley, at (13, 10), just south of the camp, and at (14, 11). NOTES.md's rule 8 says "At night I can see
  every clue that the gauges add for the coming morning". They can be read with `TERM=xterm-256color`.
- **What it did.** It drew both in bright red on bright red (`ESC[0;1;91;101m→E`), so each is a blank
  square in the color of the round. They're blank in the morning's valley too. The prints that point to
  decoys can be read, so the player loses just those that give her away. In the ticket's winter, every
  night from 5 to 12 ends with such prints, both `↓E` and `↓e`.

### For the owner to decide
- **A night can be longer than the ticket's table says.** This is the open question in NOTES.md. After
  `luring_nights` in src/screens.tests, night 11 of valley 27 has 46 paces and not 45, and no lantern at
  an alarm of 2. The raid takes all 46, so she can't sweep at all. With the table's 45 she couldn't raid.

### Tried, and found right
- In the built program, on a pseudo-terminal: the ticket's winter, and the paces, refusals, warnings and
  endings of its six cases. Undo past dusk, `r`, and `n` after valley 4294967295.
- Both kinds of arrow key, function keys, Alt, a paste, non-ASCII keys, and 72,000 random keys over 40
  valleys. There was no crash.
- Resizing between 0 by 0 and 400 by 120, also with the question about quitting open. That question
  during a morning's replay. Bad values of `--seed`, and no terminal.
- The light shows with 256 colors, with 16, with NO_COLOR and with `TERM=dumb`.
- README.md says that not every valley is known to be winnable. A wider search with the planning robot's
  moves won each of valleys 1 to 600.

## 2027-01-09, a second look
Two small bugs found, and none in the game's rules. The program hasn't changed since the review above.
Everything here was seen in the built program, at 80 by 24. In the keys, `_` stands for Space.

### Bug: on a 16-color terminal, a searched cave looks just like rock
- **Input.** Run `TERM=xterm tmp/main --seed 1154`, with COLORTERM, TMUX and NO_COLOR unset. `TERM=screen`
  and `TERM=linux` do the same. Press Enter, and play these three nights, going on past each morning:
  `ssssssssssssd_wwwwwww_a_wwwww`, `sssdssssssssa_wwwwwwwwwww` and `ssssdssssda_wwww_a_wwww`.
- **Right answer.** They've searched cave F, so on night 4 it's crossed off, as `×F` at (11, 15), in the
  valley and on their map. It's so with `TERM=xterm-256color`. Its place still matters to the player,
  since a cave's mouth is never lit, and rock can be.
- **What it did.** It drew the cave in dark gray on dark gray (`ESC[0;90;100m×F`). Rock's `::` has the same
  colors, so the two are the same blank square. Ice's `==` is lost too, in bright cyan on bright cyan.
  This is akin to the bug above, but these are other tiles, and rock and ice are blank from night 1.

### Bug: Backspace doesn't undo on a terminal that sends it as Ctrl-H
- **Input.** Run `TERM=vt100 tmp/main --seed 1`. Press Enter and `w`, and send byte 8, which is that
  terminal's Backspace (`kbs=^H` in terminfo).
- **Right answer.** She's back in her den with a dark of 60. README.md says that Backspace takes back a step.
- **What it did.** Nothing. She stayed at (18, 14) with a dark of 59. Byte 127, which most terminals send,
  does undo, and so does `u`.

### For the owner to decide
- **An arrow key that arrives in two pieces can step the wrong way,** as it might over a poor link. On
  night 1 of valley 1, send `ESC [`, wait 80 ms, and send the last byte. Left (`D`) steps east, Up (`A`)
  steps west, and the other two do nothing. With a gap of 40 ms, Left steps west. A wrong step can be undone.
- **The scientists' map can have no camp on it.** On night 4 of the winter above, press `m`. The camp has
  moved onto an old photo's spot, (13, 6), and the map shows `⇓E` there, while the line below it still
  says to look for `/\`. src/screens.tests expects this, but NOTES.md says only that the camp hides a mark.
  It happened on 45 of the 2,032 maps that I opened. The night's valley still shows the camp.

### Tried, and found right
- A separate model of the rules played valleys 1000 to 1199 through the keys, with detours, sweeps and
  waits. That made 2,232 nights, with 394 bolts, 214 sightings and 627 caves crossed off. At the end of
  each night, the screen agreed on the marks, photos, cameras, light, number of lanterns, "Under" line,
  dark, alarm, interest, suspicion and warnings of a loss. So it covers much that's only tested, such as
  the camp's moves, following a trail, a bolt's way and keeping lanterns in bed. Where NOTES.md leaves a
  choice, as in a tie between routes, the model follows the code. None of these winters was abandoned.
- In those winters, the morning's valley and the map showed the latest clue in each spot, other than one
  under the camp or the search party.
- Ctrl-Z and `fg` keep the winter. Ctrl-C, SIGINT, SIGTERM, SIGHUP and SIGQUIT put the terminal back, and
  closing the terminal ends the program.
- Mouse and focus reports, a terminal's reply about its colors, and the Linux console's F1 and F4 take
  no step. Ctrl-S doesn't freeze the game.
