# Notes

## Rules that must always hold
1. The scientists' map holds only evidence that they reached and examined. They never peek at where
   I live.
2. A print earns their interest once, however often they walk past it.
3. Sweeping removes my print and leaves a faint mark, which stays until the stated amount of new
   snow has fallen, and no longer.
4. I only lose for a reason that I could see: their interest ran out, enough evidence pointed at my
   den, or my larder was bare. Whenever a key would end the night and lose the winter, the screen
   warns of that loss.
5. Food only comes from their pantry, once a night.
6. Every night there's a way from my den to the pantry and home again, unseen, by dawn. That promises
   time for the walk and its waits, and none for sweeping.
7. Enter alone never sleeps through a night in which I've taken no step. A wait isn't a step.
8. At night I can see every clue that the gauges add for the coming morning, in the valley or in the
   panel, unless I'm standing on it or the map is up. The rules page and the question about giving up
   may cover the night, and no key can end it until they're closed.
9. I'm seen just when a step or a wait ends in light that the valley shows.
10. Where the lanterns go never depends on which cave is mine.
11. The dark that the panel shows is just the paces that I have left.
12. The shortening of the nights changes nothing in nights 1 to 6.
13. I can read every symbol that the game draws, with 256 colors, with 16 or with none.
14. The scientists' map always shows the camp.
15. A plain arrow key, pressed without Shift, Ctrl or Alt, never steps any way but its own.

## Other rules
SPEC.md is a brief, so the length of the winter and every other number are our choices.
- Nights 1 to 6 have 60 paces, and nights 7 to 12 have 57, 54, 51, 48, 45 and 42. Paces that she doesn't
  use aren't carried over, and undo goes back as far as dusk.
- If the shortest walk from her den to the camp and back is longer than that, the night has just that
  walk's paces instead. The camp isn't held nearer to make a raid fit. Later nights keep their own paces.
- The panel's "Dark" line starts at the night's paces, and its bar is full at 60 on every night.
- A step takes 1 pace, or 2 if it sweeps snow. Ice, rock and cave mouths take no marks.
- On any night, a wait spends 1 pace where she stands, even with the broom out. It leaves no mark and
  sets off no camera. Like a step, it can be taken back, and it puts the map down.
- A mark goes on the spot that she leaves, and replaces any mark there. A new print on an old one is
  new evidence, and sweeping again starts the 3 cm over.
- Each night begins with the broom put away.
- If she has taken no step tonight, or has taken them all back, Enter asks "Sleep through the night?"
  under the valley. `y` sleeps, and `n` or Esc returns to the night unchanged. `?` and `q` still work,
  and no other key does anything.
- A capital does just what its small letter does, on every screen and in every question, unless it
  ends an arrow key.
- Ctrl-H, which is byte 8, does just what Backspace does as byte 127, on every screen and every terminal.
- All of the night's keys work while the map is up.
- If dawn catches her outside, she bolts home by a shortest way, leaving prints and dropping her loot.
  From the moment of dawn, the gauges and warnings allow for that, and the valley shows the marks and
  photos as the bolt will leave them. She's still drawn where she stands.
- Snow falls after her walk and before the search. Every winter has the same snowfalls and dishes, in
  a shuffled order, and the first night is clear.
- She starts with 3 meals and eats 2 a night. A dish is 2 to 4.
- A raid isn't in itself evidence. Only prints, brush marks and photos are.
- The morning is previewed exactly, so a night is a puzzle about time and direction, and not a gamble.
- Interest starts at 50 and stops at 100. The first morning costs 20, and each later one costs 1 more.
  A print earns 2, a photo 12, a sighting 20, and a brush mark nothing.
- A print casts 2 suspicion and a photo 8, on the nearest unsearched cave within 45 degrees of its
  heading. If there's none, it earns interest and casts nothing. A brush mark casts 1 on the nearest
  unsearched cave. All are doubled within 4 steps of the cave, ignoring what's in the way.
- Suspicion never fades, even if the evidence is later swept or buried.
- The scientists' round covers 3 steps from the camp, and 1 from the path to each camera. They look 2
  steps around each fresh print on it, and around 10 more beyond it. They don't follow brush marks.
- They search one cave a morning at most: the likeliest, if it has 50 suspicion. Any tie between caves
  goes to the earlier letter.
- The camp moves up to 3 steps a day toward the likeliest cave, and keeps 5 from every cave. It never
  goes more than a 30-step walk from any cave. The three cameras go near the two likeliest caves and
  the end of the morning's trail. One that has no such lead stays where it is, unless it's crowded out.
- A camera keeps 3 steps from the caves, the camp and the other cameras. Of the spots that are equally
  near its lead, it takes one that's nearest the camp.
- A camera photographs her first step onto or beside it each night, and the photo lies at the camera.
  It's drawn with a double arrow, ⇑ ⇒ ⇓ ⇐, on every screen, with or without color.
- The scientists leaving is always a loss, even on the last morning, or if the larder could last until
  spring.
- If several endings fall on one morning, starving comes first, then discovery, then abandonment.
- The scientists' map and the morning's valley show the latest clue in each spot, and the camp hides a
  mark or a photo beneath it. That clue still counts, and is on their map once the camp has moved on.
- At night the panel's last line lists each mark under the camp or a camera, after that landmark's
  symbol, written and colored as on open snow. The camp is first, and then the cameras from left to
  right, the upper one first on a tie. Examined marks and a bolt's are listed, even if a photo or the
  yeti is drawn over the landmark. With no such mark, the line is empty. The list stays while the
  scientists' map is up.
- The alarm starts at 0. Each morning it rises by 1 if she stepped into the camp that night, even if she
  dropped the dish, and otherwise falls by 1, but not below 0. Bolting through the camp doesn't count.
  It adds no interest or suspicion.
- A night has one lantern at an alarm of 2 or 3, two at 4 or 5, and three at 6 or more. Each belongs to
  a camera, taken from left to right, the upper one first on a tie.
- A lantern is in the camp at dusk, and moves one step for each pace that she spends: out along the
  round's path to its camera, back the same way, and out again, without pausing. It blocks nothing and
  touches no marks.
- A lantern lights every spot within a 2-step walk, so pines give shade. Cave mouths are never lit,
  though a lantern or its light may pass over one.
- If some unsearched cave would have no way to step into the camp and get back unseen by dawn, with waits
  and no sweeping, the last lantern stays in bed, and so on until each has a way. That goes by the night's
  usual paces, whichever cave is hers, so a night that's lengthened for a raid has no lanterns.
- She's seen if her spot is lit after a step or a wait, once the lanterns have moved. In a 2-pace sweep
  only the end counts. The dark then goes to 0 and the lanterns stop, and she can undo, or bolt as if dawn
  had caught her there. Nobody sees her during a bolt.
- When she's seen, she's drawn where she stands, and the print under her is shown in the panel, as in
  `Seen on  →E`.
- A sighting casts no suspicion, and isn't drawn on their map. Her spot joins the end of that morning's
  round, if it isn't in it. The gauges, marks and warnings allow for that from the moment that she's
  seen, and the morning's report tells of it.
- The panel shows the alarm and what the morning will make it, and at night how many lanterns are out.
- The night's valley draws a lantern as ☼ and the way that it will step next, or would have if the night
  had gone on. She, a mark, a photo, a landmark or an earlier lantern in the same spot is drawn instead.
  Lit spots are yellow, or in reverse video without color, whatever lies on them. The scientists' map and
  the morning's valley show no lanterns or light.
- No symbol on any screen has its background's color, or with 16 colors, a brighter or dimmer form of it.
  The cliffs' shading is the one exception.
- A mark that shows her den's letter is red, and no other mark is.
- With 16 colors, snow is white by night and by day, the round is cyan, a camera's view is green, and
  nothing in the valley is yellow but the light.
- The rules have two pages, and open at the first. Space, ← or → turns the page, and Enter plays from
  either. The first page lists the paces of the short nights.
