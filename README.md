# Just Enough Yeti

A game for the terminal. You're a yeti who lives off the pantry of the scientists who are hunting
you. Each night you walk the valley, steal dinner, sweep some tracks and leave others. Each morning
they examine what they can reach, update their map of likely dens, and move their camp and cameras.
Too little fresh evidence sends them home, and too much pointing one way brings them to your door.
Survive 12 nights.

    stet build
    tmp/main            # a random valley
    tmp/main --seed 1   # the same valley, weather and menu each time

It needs a terminal of at least 80 by 24, with 256 colors, 16 or none. It opens with the rules, and Space
turns to their second page.

| Key | What it does |
|-|-|
| Arrows, WASD or HJKL | Take a step. Step into the camp to steal from it |
| . | Wait for a pace where you stand |
| Space | Take out the broom, or put it away |
| Enter | Sleep in your den, or move the morning along. If you've taken no step, it asks first |
| u or Backspace | Take back a step or a wait of this night |
| m | Look at the scientists' map |
| ? | Read the rules |
| q | Quit. A winter isn't saved |

Capitals work too.

Plain arrows work over a slow link. Esc, then `[` or `O`, then a capital A, B, C or D, with no other key between,
is Up, Down, Right or Left, however long the gaps. But Esc by itself acts after 50 ms. So if an arrow's Esc
arrives further ahead of the rest than that, it may close the rules or a question before the arrow acts.
An arrow that's held with Shift, Ctrl or Alt, and split by a slow link, may be read as a capital.

Each new print shows the cave that it points to, and the gauges show what the morning will bring. A mark
under the camp or a camera is listed below the gauges. Sweeping leaves a faint mark until 3 cm of new
snow has fallen, so watch the forecast. A decoy that draws too much suspicion is searched and crossed
off, and then prints point past it, perhaps at you.

Raids raise the scientists' alarm, and quiet nights lower it. From an alarm of 2 they post a watch, of up
to three lanterns, ☼, that walk from the camp to the cameras and back, one step for each of your paces.
If a step or a wait leaves you in their light, you're seen. That earns 20 interest, but you have to bolt
for home, unswept and empty-handed, and they may pick up your trail. So time your raid, or live off your
larder until they calm down.

Spring shortens the nights. The first six have 60 paces, and the rest have 57, 54, 51, 48, 45 and 42, so
fill your larder in time. If the camp is too far for a short night, dawn waits just long enough for you to
walk there and back.

## What's proved
The first list holds for every step and every morning that finishes. It's about the game's rules, and stops
short of the screen and the keys. That the game never crashes is only tested.

- **They never peek.** Where the scientists begin follows from the land. All that they do after that
  follows from the land, the traces, any sighting, and what they already knew, and never from which cave
  is yours. Their map doesn't change while you're out. The watch is posted from the land, the alarm, the
  date and what they know, and the lanterns' routes stay the same all night.
- **Their map holds what they reached.** A morning adds to their map only evidence that lies in a
  spot they reached, and they overlook no mark or photo in such a spot. They walk their whole round, and
  visit the spot where you were seen, if you were. Beyond that they go only within 2 steps of a new print
  that they've reached. Where the round goes, and how far they follow a trail, are only tested.
- **Each clue is read rightly.** It has the cave and the weight that NOTES.md gives it, and a cave's
  suspicion is the sum of its clues. Each morning they search the likeliest unsearched cave if it has
  50 suspicion, and otherwise none. Only a search crosses a cave off.
- **A print earns interest once.** No piece of evidence is counted twice. A morning earns interest only
  for its new finds, at 2 for a print and 12 for a photo, and for a sighting, at 20. Snow doesn't turn
  an old print into a new one, and the mark that a step leaves is never taken for an old one.
- **The nights shorten on time.** Nights 1 to 6 begin with 60 paces. Each later one begins with the paces
  above, or with twice the steps from your den to the camp if that's more. Nothing is carried over, and
  you never have more paces than the night began with. That those steps are counted rightly is only tested.
- **A step leaves just what it should.** On snow that's a print with its heading, or if you sweep, a
  brush mark in place of any print. No other mark changes. A camera photographs your first step onto or
  beside it, with that step's heading. A step is refused only if it's blocked, there's no time for it, or
  the winter is over. A wait takes one pace, leaves no mark or photo, and is refused only at dawn, once
  you're seen, or if the winter is over.
- **The alarm follows your raids.** It starts at 0. Each morning it rises by 1 if you stepped into the
  camp, and otherwise falls by 1, as far as 0. How many lanterns it brings out is only tested.
- **You're seen just when you're lit.** The lanterns move on by the paces of each step or wait, and you're
  seen just if your spot is then lit. Your night ends there, outside your den. A cave's mouth is never
  lit, and nobody sees a bolt. Where the lanterns walk, and which other spots they light, are only tested.
- **Snow hides marks on time.** Each night's forecast snow falls, and hides a brush mark once 3 cm lie on
  it, and a print at 6 cm, and no sooner.
- **A bolt gets you home.** It leaves a print on all the snow along its way, and changes no other mark.
  The rest is only tested: that it takes a shortest way, that its prints are new and point the right way,
  and which photos it sets off.
- **The winter ends when it should.** You starve if you're short of a night's meals. Otherwise you're
  discovered if they search your den, which takes 50 suspicion, or else abandoned if their interest is
  0. If none of those happens, spring comes after the 12th night, and no sooner.
- **Food comes from the pantry.** The larder gains only the night's dish, once, and only if you stepped
  into the camp and slept in your den.
- **The preview is exact.** The gauges and warnings come from a preview of the morning. Whenever you can
  sleep, it has the same finds, searched cave, interest and ending as the real morning. It also has the
  marks and photos as you'll leave them, after any bolt, and every find is one of those.

These are proved about what's drawn:

- **No symbol in the valley is lost in its background.** Each symbol in the valley, on their map and in the
  rules' legends is given a color that differs from its background's, lit or not, with 256 colors and with
  16. With 16, it isn't a brighter or dimmer form of it either. The cliffs' shading is the one exception.
  That the terminal is sent those colors, and the colors of the gauges and the text, are only tested.
- **Their map shows the camp.** Its spot is given `/\`, whatever clue lies there, and no other spot is.
  Putting that on the screen is only tested.

## What's checked as the game runs
- Each valley is checked, as it's made, for a walk to everywhere that's open.
- Each place for the camp is checked for a walk of at most 30 steps to every cave, so that a raid with no
  lanterns fits in 60 paces. That the steps are counted rightly is only tested.
- The watch leaves you a way. Before any lantern comes out, the game searches for a raid from your den and
  from every other unsearched cave, and keeps lanterns in bed until each cave has one. Any raid that the
  search finds is proved to reach the camp and get back in the paces allowed, with no pace ending in the
  light. That the search is given the right paces, and the same light that you meet, is only tested.

## What's only tested
- Where the camp, the cameras and the round move to.
- Each winter's snowfalls, dishes and daily loss of interest.
- The screens and the keys, including undo. The scientists' map, your own tracks, the gauges and the
  warnings are read back off the screen through whole winters, and compared with the game.
- The colors, as a terminal with 16 or 256 shows them through whole winters: that every symbol can be
  read, and that the light, the round, a camera's view and marks that point home stand out.
- That an arrow whose bytes arrive apart does what a whole one does, and that other capitals are letters.
- That the panel's dark is just the paces that you have left, and that undo stops at dusk.
- That the valley shows each lantern and all of its light, with or without color, and that you're seen
  just when it shows you lit.
- That every clue which the gauges count is in view, in the valley or the panel. Each kind and heading
  of evidence is proved to have its own symbol, but drawing it is only tested.
- That Enter alone never sleeps through a night without a step, and that a key which loses the winter
  is warned of. Random keys are tried on every screen.
- The balance: robots that never sweep are found, those that always sweep are usually abandoned, and
  those that plan usually see the spring. All of them keep out of the light. Not every valley is known to
  be winnable.

Random winters are checked against a plain diary of every mark, and the watch against plain models of
its light and its fairness. test/run.py plays a whole winter in the built program.
