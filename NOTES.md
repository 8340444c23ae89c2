# Notes

## Rules that must always hold
1. The scientists' map holds only evidence that they reached and examined. They never peek at where
   I live.
2. A print earns their interest once, however often they walk past it.
3. Sweeping removes my print and leaves a faint mark, which stays until the stated amount of new
   snow has fallen, and no longer.
4. I only lose for a reason that I could see: their interest ran out, enough evidence pointed at my
   den, or my larder was bare. Whenever a key would end the night and lose the winter, the screen
   warns of that loss.
5. Food only comes from their pantry, once a night.
6. Every night there's a way from my den to the pantry and home again, unseen, by dawn. That promises
   time for the walk and its waits, and none for sweeping.
7. Enter alone never sleeps through a night in which I've taken no step. A wait isn't a step.
8. At night I can see every clue that the gauges add for the coming morning, in the valley or in the
   panel, unless I'm standing on it or the map is up. The rules page and the question about giving up
   may cover the night, and no key can end it until they're closed.
9. I'm seen just when a step or a wait ends in light that the valley shows.
10. Where the lanterns go never depends on which cave is mine.
11. The dark that the panel shows is just the paces that I have left.
12. I can read every symbol that the game draws, with 256 colors, with 16 or with none. No symbol has its
    background's color, or with 16, a brighter or dimmer form of it. The cliffs' shading is the one exception.
13. The scientists' map always shows the camp, over any clue in its spot.
14. A plain arrow key, pressed without Shift, Ctrl or Alt, never steps any way but its own.

## Other rules

### The night
- Nights 1 to 6 have 60 paces, and nights 7 to 12 have 57, 54, 51, 48, 45 and 42. None are carried over. If
  the shortest walk from her den to the camp and back is longer, that night alone has just the walk's paces.
  The camp isn't held nearer to make a raid fit.
- A step takes 1 pace, or 2 if it sweeps snow. A wait takes 1, even with the broom out, and leaves no mark
  and sets off no camera. Each night begins with the broom put away.
- A mark goes on the spot that she leaves, and replaces any mark there. Ice, rock and cave mouths take none.
  A new print on an old one is new evidence.
- Snow hides a brush mark at 3 cm and a print at 6 cm, counted from when it was last made. It falls after her
  walk and before the search.
- A camera photographs her first step onto or beside it each night, with that step's heading, and the photo
  lies at the camera.
- If dawn catches her outside, she bolts home by a shortest way, leaving prints and dropping her loot.
- She starts with 3 meals and eats 2 a night, and starves if she's short of that. A dish is 2 to 4.
- Every winter has the same snowfalls and dishes, in a shuffled order, and the first night is clear.

### The morning
- Only prints, brush marks and photos are evidence. A raid isn't.
- Interest starts at 50 and stops at 100. The first morning costs 20, and each later one costs 1 more.
  A print earns 2, a photo 12, a sighting 20, and a brush mark nothing.
- A print casts 2 suspicion and a photo 8, on the nearest unsearched cave within 45 degrees of its
  heading. If there's none, it earns interest and casts nothing. A brush mark casts 1 on the nearest
  unsearched cave. All are doubled within 4 steps of the cave, ignoring what's in the way. Suspicion never
  fades, even if the evidence is later swept, buried or hidden by the camp.
- The scientists' round covers 3 steps from the camp, and 1 from the path to each camera. They look 2
  steps around each fresh print on it, and around 10 more beyond it. They don't follow brush marks.
- They search one cave a morning at most: the likeliest, if it has 50 suspicion. Any tie between caves
  goes to the earlier letter.
- The camp moves up to 3 steps a day toward the likeliest cave, and keeps 5 from every cave.
- The three cameras go near the two likeliest caves and the end of the morning's trail. One that has no such
  lead stays where it is, unless it's crowded out. A camera keeps 3 steps from the caves, the camp and the
  other cameras. Of the spots that are equally near its lead, it takes one that's nearest the camp.
- The scientists leave at an interest of 0. That's always a loss, even on the last morning, or if the larder
  could last until spring. If several endings fall on one morning, starving comes first, then discovery,
  then abandonment.

### The watch
- The alarm starts at 0. Each morning it rises by 1 if she stepped into the camp that night, even if she
  dropped the dish, and otherwise falls by 1, but not below 0. Bolting through the camp doesn't count. It
  adds no interest or suspicion, but brings out one lantern at 2 or 3, two at 4 or 5, and three at 6 or more.
- Each lantern belongs to a camera, taken from left to right, the upper one first on a tie. It's in the camp
  at dusk, and moves one step for each pace that she spends: out along the round's path to its camera, back
  the same way, and out again, without pausing. It blocks nothing and touches no marks.
- A lantern lights every spot within a 2-step walk, so pines give shade. Cave mouths are never lit,
  though a lantern or its light may pass over one.
- If some unsearched cave would have no raid like rule 6's, the last lantern stays in bed, and so on until
  each has one. That goes by the night's usual paces, so a night that's lengthened has no lanterns.
- The watch looks once the lanterns have moved, so in a 2-pace sweep only the end counts. If she's seen, the
  dark goes to 0 and the lanterns stop, and she can undo, or bolt as if dawn had caught her there. Nobody
  sees her during a bolt.
- A sighting casts no suspicion, and isn't drawn on their map. Her spot joins the end of that morning's
  round, if it isn't in it, and the morning's report tells of it.

### The screen
- Once dawn catches her or she's seen, the gauges, warnings, marks and photos allow for her bolt and any
  sighting. She's still drawn where she stands. If she was seen, the panel shows the print under her, as in
  `Seen on  →E`.
- A photo is drawn with a double arrow, ⇑ ⇒ ⇓ ⇐, on every screen, with or without color.
- The night's valley draws a lantern as ☼ and the way that it will step next, or would have if the night
  had gone on. She, a mark, a photo, a landmark or an earlier lantern in the same spot is drawn instead.
- The scientists' map and the morning's valley show the latest clue in each spot, and no lanterns or light.
  A clue under the camp shows once the camp has moved on.
- The panel's bar for the dark is full at 60 on every night. The panel shows the alarm and what the morning
  will make it, and at night how many lanterns are out.
- At night the panel's last line lists each mark under the camp or a camera, after that landmark's
  symbol, written and colored as on open snow. The camp is first, and then the cameras in the lanterns'
  order. Examined marks and a bolt's are listed, even if a photo or the yeti is drawn over the landmark.
  With no such mark, the line is empty. The list stays while the scientists' map is up.
- A mark is red just if it shows her den's letter. A lit spot is yellow, or in reverse video without color,
  whatever lies on it. With 16 colors, nothing else in the valley is yellow, snow is white by night and by
  day, the round is cyan, and a camera's view is green.

### The keys
- If she has taken no step tonight, or has taken them all back, Enter asks "Sleep through the night?"
  under the valley. `y` sleeps, and `n` or Esc returns to the night unchanged. `?` and `q` still work,
  and no other key does anything.
- All of the night's keys work while the map is up, and a step or a wait puts it down.
- Ctrl-H, which is byte 8, does just what Backspace does as byte 127, on every screen and every terminal.
- The rules always open at their first page, which lists the paces of the short nights. ← and → turn the
  page too, and Enter plays from either.
