# Just Enough Yeti

A game for the terminal. You're a yeti who lives off the pantry of the scientists who are hunting
you. Each night you walk the valley, steal dinner, sweep some tracks and leave others. Each morning
they examine what they can reach, update their map of likely dens, and move their camp and cameras.
Too little fresh evidence sends them home, and too much pointing one way brings them to your door.
Survive 12 nights.

    stet build
    tmp/main            # a random valley
    tmp/main --seed 1   # the same valley, weather and menu each time

It needs a terminal of at least 80 by 24, and opens with a page that explains the rules.

| Key | What it does |
|-|-|
| Arrows, WASD or HJKL | Take a step. Step into the camp to steal from it |
| Space | Take out the broom, or put it away |
| Enter | Sleep in your den, or move the morning along |
| u or Backspace | Take back a step of this night |
| m | Look at the scientists' map |
| ? | Read the rules |
| q | Quit. A winter isn't saved |

Each print shows the cave that it points to, and the gauges show what the morning will bring. Sweeping
leaves a faint mark until 3 cm of new snow has fallen, so watch the forecast. A decoy that draws too
much suspicion is searched and crossed off, and then prints point past it, perhaps at you.

## What's proved
- A morning adds to the scientists' notebook only evidence that lies in a spot they reached, and they
  overlook no mark in such a spot. They learn nothing while you're out. Which spots they reach, and
  which cave a clue points to, are only tested.
- No piece of evidence is in the notebook twice, and only that morning's new entries earn interest.
  Snow doesn't turn an old print into a new one.
- A sweeping step on snow leaves a brush mark in place of any print. Snowfall hides a brush mark once
  3 cm lie on it, and a print at 6 cm, and no sooner. That each night's forecast snow falls is only
  tested.
- You lose only if you're short of a night's meals, their interest is 0, or the suspicion on your den
  has reached 50.
- The larder gains only the night's dish, once, and only if you stepped into the camp and slept in
  your den.

## What's only tested
- That the camp and every cave can be walked to. Each valley is also checked for that as it's made.
- That the gauges' preview is just what the morning brings.
- Where the camp and cameras move, the photos, the screens and the keys.
- The balance: robots that never sweep are found, those that always sweep are usually abandoned, and
  those that plan usually see the spring. Not every valley is known to be winnable.

Random winters are checked against a plain diary of every mark, and test/run.py plays a whole winter
in the built program.
