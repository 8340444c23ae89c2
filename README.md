# Just Enough Yeti

This is a puzzle game for the terminal. You're a yeti who lives off the pantry of the scientists who are
hunting you. Each night you walk the valley, steal dinner, sweep some tracks and leave others. Each morning
they examine what they can reach, update their map of likely dens, and move their camp and cameras. You win
if you last 12 nights. You lose if you run out of food, if too little fresh evidence sends them home, or if
too much of it points to your den.

## How to play
Build the game, and run it in a terminal of at least 80 by 24, with 256 colors, 16 or none.

    stet build
    tmp/main            # a random valley
    tmp/main --seed 1   # the same valley, weather and menu each time

It opens with two pages of rules. Space turns the page, and Enter starts the night.

| Key | What it does |
|-|-|
| Arrows, WASD or HJKL | Take a step. Step into the camp, `/\`, to steal from it. |
| . | Wait where you stand. |
| Space | Take out the broom, or put it away. |
| Enter | Sleep in your den, `⌂`, or move the morning along. |
| u or Backspace | Take back one of tonight's steps or waits. |
| m | Look at the scientists' map. |
| ? | Read the rules. |
| q | Quit. A winter isn't saved. |

Each new print shows the cave that it points to, and the gauges show what the morning will bring. The other
caves are your decoys, but once one has been searched, prints point past it. Sweeping is slow and leaves a
faint mark, so watch the forecast for snow. Frequent raids bring out a watch of lanterns, `☼`, and if their
light catches you, you have to bolt for home. The later nights are shorter, so fill your larder in time.
NOTES.md has the exact rules.

### A first night
Run `tmp/main --seed 1`, and press Enter. Type `wwawawawawa` to walk to the camp and steal a birthday cake,
and then `sdsdsdsdsds` to walk home. Press Enter to sleep. Once the scientists have walked their round, the
morning says:

    They find 5 fresh prints.
    Professor Holt draws a ring around cave E. That's your cave.

You've eaten well, but two of those prints point home. Next time, sweep them.

### Capitals and slow links
A capital does just what its small letter does, unless it ends an arrow key. Esc, then `[` or `O`, then A, B,
C or D, with no other key between, is Up, Down, Right or Left, however long the gaps. That has two limits:

- Esc by itself acts after 50 ms. An arrow's Esc that arrives further ahead than that may close the rules or a
  question before the arrow acts.
- An arrow that's held with Shift, Ctrl or Alt, and split by a slow link, may be read as a capital.

## What's proved
These hold for every step and morning that finishes. They stop short of the keys and the terminal.

- The scientists and their watch never act on which cave is yours.
- Their map gains just the new evidence in the spots that they reach, and each clue has the right cave and
  weight. They search a cave just when it's due.
- Only new prints, new photos and sightings earn interest.
- A step leaves just the right mark and photos, a wait leaves none, and snow hides each mark on time.
- You're seen just when a step or a wait ends in the light. A bolt gets you home, and prints the snow on its way.
- The nights shorten on time, and the alarm follows your raids.
- Food comes only from the pantry, once a night, and the winter ends just when it should.
- Whenever you can sleep, the preview behind the gauges has the morning's finds, search, interest and ending.
- Each symbol in the valley, other than the cliffs' shading, is given a color that differs from its background's.
- On their map, the camp's spot is given the camp's symbol, and no other spot is.

## What's checked as the game runs
- Each new valley has a walk to everywhere that's open, and the camp stays within a 30-step walk of every cave.
- Before a lantern comes out, the game looks for an unseen raid from every unsearched cave.

## What's only tested
- What the screens show, in what colors, and what each key does are tested, partly through whole winters.
- Tests check where the camp, the cameras and the round go, and how far the scientists follow a trail.
- They check how many lanterns come out, where they walk, what they light, and that you can play the raid
  which the game found.
- They check how a walk's steps are counted, and a bolt's way, its photos, and that its prints are new and
  point the right way.
- They check each winter's snow, dishes and daily loss of interest, and that the game doesn't crash.
- Robots test the balance, and those that plan usually win. Not every valley is known to be winnable.

To run the proofs and the tests, use `stet prove` and `stet test --scripts`.
