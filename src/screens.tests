// Plays whole winters, reads the map and the gauges back off the screen, and checks them against
// the scientists' notebook.
import random
import extra/term_ui as ui
import ./geometry { Heading, Spot }
import ./helpers/games { paces_by_night, valley_1_raid, valley_1_way_out, winning_nights }
import ./helpers/playing { Player, in_valley, sleep_question, to_next_night }
import ./helpers/reading { Look, Screen }
import ./helpers/steps { key_for, keys_to, moves_in, random_night }
import ./notebook { Clue }
import ./site { can_see }
import ./traces { Evidence, Sign, Traces }
import ./valley { Cave }
import ./watch { Lantern, Watch }
import ./winter { Ending, Winter }

table symbol(sign: Sign) -> Str {
  :print(:north) => "↑"
  :print(:east)  => "→"
  :print(:south) => "↓"
  :print(:west)  => "←"
  :photo(:north) => "⇑"
  :photo(:east)  => "⇒"
  :photo(:south) => "⇓"
  :photo(:west)  => "⇐"
  :brush_mark    => "~"
}

// A map has the latest clue in each spot. The camp and the search party hide what's beneath them.
fn expect_map(screen: Screen, clues: [Clue], camp: Spot) {
  var expected = Map<Spot, Text>()
  for clue in clues {
    (spot, sign) = (clue.evidence.spot, clue.evidence.sign)
    expected[spot] = "{symbol(sign)}{clue.cave?.letter else " "}"
  }

  party = screen.glyphs("@")
  expected.retain((spot, _) => spot != camp and not party.has(spot))
  expect party.size <= 1 and screen.evidence() == expected
}

// What she will have left by the morning, before any snow falls. Once dawn has come, that
// includes a bolt for home.
fn left_by_morning(dusk: Winter) -> Traces {
  var left = dusk.traces, spot = dusk.yeti
  if dusk.time_left > 0 { return left }
  for heading in dusk.way_home() {
    if dusk.valley.ground_at(spot) is :snow { left.tread(spot, heading) }
    spot = spot.step(heading)
    for camera in dusk.team.site.cameras {
      if can_see(camera, spot) { left.photograph(camera, heading) }
    }
  }

  left
}

// Evidence has a capital if they find it at dawn, and no letter if they already have.
fn written(evidence: Evidence, dusk: Winter, found: [Clue]) -> Text {
  notes = dusk.team.notebook
  letter = notes.interpret(evidence, dusk.valley).cave?.letter else " "
  if notes.clues.any(clue => clue.evidence == evidence) {
    "{symbol(evidence.sign)} "
  } else if found.any(clue => clue.evidence == evidence) {
    "{symbol(evidence.sign)}{letter}"
  } else {
    "{symbol(evidence.sign)}{letter.lower_ascii()}"
  }
}

// The marks under the camp and the cameras, each with its landmark, in the panel's order.
fn under_landmarks(dusk: Winter) -> List<(Text, Evidence)> {
  (site, marks) = (dusk.team.site, left_by_morning(dusk).marks)
  var covered = List<(Text, Evidence)>()
  if marks.get(site.camp) is some(mark) { covered.push(("/\\", mark.evidence)) }
  for x in 0..valley.width {
    for y in 0..valley.height {
      if site.cameras.has(Spot { x, y }) and marks.get(Spot { x, y }) is some(mark) {
        covered.push(("[o", mark.evidence))
      }
    }
  }

  covered
}

// Her own view has every mark that isn't under something, and the panel has those under a landmark.
fn expect_traces(screen: Screen, dusk: Winter, found: [Clue]) {
  (site, left) = (dusk.team.site, left_by_morning(dusk))
  marks = left.marks.values().map(mark => mark.evidence)
  uncovered = marks.filter(mark => mark.spot != site.camp and not site.cameras.has(mark.spot))
  var expected = Map<Spot, Text>()
  for evidence in uncovered + left.photos.values() {
    expected[evidence.spot] = written(evidence, dusk, found)
  }

  _ = expected.swap_remove(dusk.yeti)
  expect screen.evidence() == expected

  // Once she's seen, the panel also has the mark that she's drawn over.
  expect screen.panel_line(5)
    == if dusk.sighting is not none and left.marks.get(dusk.yeti) is some(mark) {
      "Seen on  {written(mark.evidence, dusk, found)}".trim()
    } else {
      ""
    }

  entries = under_landmarks(dusk).map(((landmark, mark)) => landmark + written(mark, dusk, found))
  expect screen.covered_marks()
    == if entries.is_empty() { "" } else { "Under {entries.join(" ")}".trim() }
}

// Whatever is drawn over what, she can see each clue that the morning brings, unless she's on it.
fn expect_clues_in_view(screen: Screen, yeti: Spot, found: [Clue]) {
  for clue in found {
    (spot, glyph) = (clue.evidence.spot, "{symbol(clue.evidence.sign)}{clue.cave?.letter else " "}")
    expect spot == yeti or screen.at(spot) == glyph or "{screen.covered_marks()} ".contains(glyph)
  }
}

// Nothing is drawn in the color of its background. A mark is red only if it's new and points to the
// den, and bold only if they find it at dawn, which is all that shows that for one with no cave.
// In the panel it's on the color of open snow.
fn expect_colors(screen: Screen, dusk: Winter, found: [Clue]) {
  (squares, notes, left) = (screen.squares(), dusk.team.notebook, left_by_morning(dusk))
  for _, square in squares { expect square.look.ink != square.look.paper }

  var drawn = List<(Evidence, Look)>()
  for spot, _ in screen.evidence() {
    if not left.photos.has(spot) { drawn.push((left.marks[spot].evidence, squares[spot].look)) }
  }

  for index, (_, mark) in under_landmarks(dusk) {
    look = screen.panel_cells(valley.height - 1)["Under [o".size + 5 * index].look
    expect look.paper == 189 and look.ink != look.paper and not look.is_reversed
    drawn.push((mark, look))
  }

  for (mark, look) in drawn {
    points_home = not notes.has(mark) and notes.interpret(mark, dusk.valley).cave == dusk.den
    expect (look.ink is 160 | 168) == points_home
    expect look.is_bold == found.any(clue => clue.evidence == mark)
  }
}

fn change(now: Int, next: Int) -> Text {
  if now == next { "{now}" } else { "{now}→{next}" }
}

fn expect_gauges(screen: Screen, dusk: Winter, dawn: Winter) {
  expect screen.gauge("Interest")[1] == change(dusk.team.interest, dawn.team.interest)
  expect screen.gauge("Alarm")[1] == change(dusk.alarm, dawn.alarm)
  (before, after) = (dusk.team.notebook, dawn.team.notebook)
  for cave in Cave.all {
    words = screen.gauge("{if cave == dusk.den { "⌂" } else { "∩" }}{cave.letter}")
    expect words[words.size - 1]
      == if before.ruled_out.has(cave) {
        "searched"
      } else {
        change(before.suspicion(cave), after.suspicion(cave))
      }
  }
}

// Each lantern is drawn unless something else is in its spot, and all of its light is drawn.
fn expect_watch(screen: Screen, game: Winter) {
  (site, left, lanterns) = (game.team.site, left_by_morning(game), game.lanterns())
  var expected = Map<Spot, Text>(), light = Set<Spot>()
  for lantern in lanterns {
    spot = lantern.spot
    is_landmark =
      spot == site.camp or site.cameras.has(spot) or game.valley.cave_at(spot) is not none
    if not (is_landmark or spot == game.yeti or left.marks.has(spot) or expected.has(spot)) {
      expected[spot] = "☼{symbol(:print(lantern.heading))}"
    }

    light.extend(game.valley.steps_from(spot, 2).keys())
  }

  for cave in Cave.all { _ = light.swap_remove(game.valley.mouth(cave)) }
  expect screen.lanterns() == expected and screen.lit_spots() == light
  expect screen.gauge("Alarm")[2] == "{lanterns.size}"
}

// Their round is dotted wherever it's bare snow that no camera watches, and no lantern is on.
fn expect_round(screen: Screen, dusk: Winter) {
  (site, left) = (dusk.team.site, left_by_morning(dusk))
  bare = site.round.filter(
    spot => dusk.valley.ground_at(spot) is :snow
      and not left.marks.has(spot)
      and spot != site.camp
      and spot != dusk.yeti
      and dusk.lanterns().all(lantern => lantern.spot != spot)
      and site.cameras.all(camera => max((camera.x - spot.x).abs(), (camera.y - spot.y).abs()) > 1)
  )
  dotted = screen.glyphs("·")
  expect Set.of(dotted.keys()) == Set.of(bare) and dotted.all((_, glyph) => glyph == "· ")
}

// The words under the valley count the finds, and name a decoy that's searched.
fn expect_news(night: Screen, morning: Screen, dusk: Winter, dawn: Winter, found: [Clue]) {
  for (noun, count) in [
    ("fresh print", found.count(clue => clue.evidence.sign is :print(_))),
    ("brush mark", found.count(clue => clue.evidence.sign is :brush_mark)),
    ("photo", found.count(clue => clue.evidence.sign is :photo(_))),
  ] {
    expect if count > 0 { morning.contains(" {count} {noun}") } else { not morning.contains(noun) }
  }

  is_seen = dusk.sighting is not none
  expect night.contains("You've been seen!") == is_seen
    and morning.contains("You were seen") == is_seen
  expect not (is_seen and morning.contains("nobody mentions yetis"))
  if dawn.ending is not none { return }
  for cave in Cave.all {
    is_searched =
      dawn.team.notebook.ruled_out.has(cave) and not dusk.team.notebook.ruled_out.has(cave)
    expect morning.contains("They creep into cave {cave.letter}") == is_searched
    if dusk.is_home() {
      expect night.contains("they'll search cave {cave.letter}") == is_searched
    }
  }
}

table Loss   | ending: Ending | warning: Str                 | headline: Str {
  discovered | :discovered    | "they'll walk into your den" | "DISCOVERED"
  abandoned  | :abandoned     | "they'll give up"            | "ABANDONED"
  starved    | :starved       | "You'll starve"              | "STARVED OUT"
}

// A screen on which Enter ends the night warns of the loss that follows, and of no other. Its
// larder has just the meals that she'll have to eat from.
fn expect_fair_warning(screen: Screen, dawn: Winter) {
  for loss in Loss.all {
    expect screen.contains(loss.warning) == (dawn.ending == loss.ending)
  }

  amounts = screen.gauge("Larder").filter_map(word => word.trim_suffix(",").to_int())
  left_over = amounts[..amounts.size - 1].sum() - amounts[amounts.size - 1]
  expect (left_over < 0) == (dawn.ending == :starved) and max(left_over, 0) == dawn.larder
}

fn expect_verdict(morning: Screen, ending: Ending?) {
  for loss in Loss.all {
    expect morning.contains(loss.headline) == (ending == loss.ending)
  }

  expect morning.contains("SPRING!") == (ending == :spring)
}

// Sleeps, and checks each screen from the end of this night to the start of the next.
fn sleep_and_look(edit player: Player) {
  dusk = player.app.winter
  player.app.is_reading_map = false
  night = player.look()
  behind_map = player.press("m")
  morning = player.press(if dusk.time_left == dusk.night_length { "\ry\r" } else { "\r\r" })
  dawn = player.app.winter
  clues = dawn.team.notebook.clues
  found = clues[dusk.team.notebook.clues.size..]

  expect_gauges(night, dusk, dawn)
  expect_gauges(morning, dusk, dawn)
  expect_map(morning, found, dusk.team.site.camp)
  expect_clues_in_view(night, dusk.yeti, found)
  expect_traces(night, dusk, found)
  expect behind_map.covered_marks() == night.covered_marks() and morning.covered_marks() == ""
  expect_colors(night, dusk, found)
  expect_round(night, dusk)
  expect_watch(night, dusk)
  expect behind_map.lanterns().is_empty() and morning.lanterns().is_empty()
  expect_news(night, morning, dusk, dawn, found)
  expect night.gauge("Snow")[1] == "{dusk.outlooks[dusk.night].snowfall}"
  expect night.dark() == dusk.time_left
  expect morning.gauge("Larder")[1] == "{dawn.larder}"
  expect_fair_warning(night, dawn)
  expect_fair_warning(behind_map, dawn)
  expect_verdict(morning, dawn.ending)
  if dawn.ending is not none { return }

  map = player.press("\rm")
  expect_map(map, clues, dawn.team.site.camp)
  expect map.at(dawn.team.site.camp) == "/\\"
  expect map.contains("with {clues.size} clue")
  expect map.glyphs("×").size == dawn.team.notebook.ruled_out.size
}

test "the screens tell the truth all through a random winter" (seed: u32) {
  set_time_limit(120s)
  var player = in_valley(seed), rng = random.new(seed)
  while player.app.winter.ending is none {
    player.hurry(random_night(player.app.winter, edit rng).join(""))
    sleep_and_look(edit player)
  }
}

// These nights bring each kind of loss, and often two at once.
test "the screens tell the truth when she skips raids, or stays out until dawn" (seed: u32) {
  set_time_limit(120s)
  var player = in_valley(seed), rng = random.new(seed)
  while player.app.winter.ending is none {
    (camp, den) = (player.app.winter.team.site.camp, player.app.winter.yeti)
    if rng.chance(0.7) { player.hurry(keys_to(player.app.winter, [camp])) }
    if rng.chance(0.6) { player.hurry(keys_to(player.app.winter, [den])) }
    while not player.app.winter.is_home() and player.app.winter.time_left > 0 {
      player.app.step(Heading.all[rng.below(Heading.all.size)])
    }

    sleep_and_look(edit player)
  }
}

test "the screens tell the truth all through a long winter, with a full notebook" {
  set_time_limit(120s)
  var player = in_valley(1)
  for keys in winning_nights.lines() {
    for move in moves_in(keys) {
      player.take_turn(move)
      expect not player.app.winter.is_lit(player.app.winter.yeti)
    }

    sleep_and_look(edit player)
  }

  notes = player.app.winter.team.notebook
  expect notes.clues.size > 100 and not notes.ruled_out.is_empty() and player.app.winter.alarm == 12
  expect player.look().contains("SPRING!")
}

// Enter comes up most, and a step is often taken back or retraced.
const stray_keys = "\r\r\r\r\r\ryyyn\x1bwsuu. m?q"

// Each key is judged by the screen that it's pressed on, which is sometimes too small for the game.
test "a night ends only by a key that means it, on a screen that warns of any loss" (seed: u32) {
  set_time_limit(120s)
  var player = in_valley(seed), rng = random.new(seed), are_steps = List<Bool>()
  for _ in 0..60 {
    if player.app.winter.ending is not none { return }
    (key, columns) =
      (stray_keys.chars.list()[rng.below(stray_keys.size)], if rng.chance(0.1) { 79 } else { 80 })
    dusk = player.app.winter

    // A session that has quit reads no more keys, so each key gets a new one.
    player.session = ui.Session.new((columns, 24))
    before = player.look()
    after = player.press("{key}")

    is_night = before.contains("Night {dusk.night + 1} of") and not before.contains("Give up")
    is_asked = is_night and before.contains(sleep_question)
    has_stepped = are_steps.has(true)
    has_slept = player.app.winter.night != dusk.night or player.app.winter.ending is not none
    expect has_slept == match key {
      '\r' => is_night and has_stepped and dusk.can_end_night()
      'y' => is_asked
      else => false
    }

    if has_slept { expect_fair_warning(before, player.app.winter) }
    if is_night and key != '?' {
      expect after.contains(sleep_question)
        == if is_asked { key is not 'y' | 'n' | '\x1b' } else { key == '\r' and not has_stepped }
    }

    // There's an entry for each of tonight's steps and waits that she hasn't taken back.
    if has_slept {
      are_steps.clear()
    } else if player.app.winter.time_left < dusk.time_left {
      are_steps.push(key != '.')
    } else if player.app.winter.time_left > dusk.time_left {
      _ = are_steps.pop()
    }

    // The night waits for her answer.
    if is_asked and key is not 'y' | 'n' | '\x1b' | '?' | 'q' { expect after == before }
  }
}

test "at dawn the valley shows the prints that her bolt will leave, until she takes a step back" {
  var player = in_valley(1)
  screen = player.press(valley_1_way_out + "sw".repeat(24) + "s")
  (yeti, den) = (player.app.winter.yeti, player.app.winter.valley.mouth(:e))
  (east, south_east) = (yeti.step(:east), yeti.step(:east).step(:south))
  expect (screen.at(yeti), screen.at(east), screen.at(south_east)) == ("ÖÖ", "↓F", "→E")
  expect screen.at(den.step(:north)) == "↓e"
  screen.expect_readings([("Interest", "50→40"), ("⌂E", "0→4"), ("∩F", "0→4"), ("∩G", "0→2")])

  before_dawn = player.press("u").evidence()
  expect before_dawn[east] == "↑B" and not before_dawn.has(south_east)
}

test "the panel lists the mark under the camp, whether it's a print or a brush mark" {
  var player = in_valley(1)
  expect player.look().covered_marks() == ""
  expect player.press(valley_1_way_out + "sd").covered_marks() == "Under /\\↓F"
  expect player.press("uu s d").covered_marks() == "Under /\\~F"
}

test "the panel lists a mark that has a photo or the yeti drawn over it" {
  var player = in_valley(1)
  expect player.press(valley_1_way_out + "aawawawaw").covered_marks() == "Under /\\←G [o↑B"
  expect player.press("s").covered_marks() == "Under /\\←G [o↑B"
  expect player.app.winter.team.site.cameras.has(player.app.winter.yeti)
}

test "the panel has room for the marks under the camp and all three cameras" {
  var player = in_valley(4)
  site = player.app.winter.team.site
  player.hurry(keys_to(player.app.winter, site.cameras + [site.camp]))
  screen = player.press("a")
  expect_traces(screen, player.app.winter, player.app.winter.preview().report.clues)
  expect screen.covered_marks() == "Under /\\←G [o→C [o↑B [o↓E"
}

test "a photo has a double arrow, at night, in the morning, on their map and on the rules page" {
  var player = in_valley(1)
  night = player.press(valley_1_way_out + "aawawawaw")
  camera = player.app.winter.yeti.step(:south)
  expect (night.at(camera), night.at(camera.step(:east))) == ("⇐A", "←A")

  player.hurry(keys_to(player.app.winter, [player.app.winter.valley.mouth(:e)]))
  expect player.press("\r\r").at(camera) == "⇐A"
  expect player.press("\rm").at(camera) == "⇐A"
  expect player.press("?").contains("⇑ ⇒ ⇓ ⇐")
}

// Two raids in valley 1 bring out its first lantern.
fn night_3() -> Player {
  var player = in_valley(1)
  night_2 = player.press(valley_1_raid + to_next_night)
  expect night_2.gauge("Alarm") == ["Alarm", "1→0", "0", "lanterns"]
  _ = player.press("wawawawadsdsdsds" + to_next_night)
  player
}

test "two raids bring out a lantern, which is in the camp at dusk" {
  var player = night_3()
  screen = player.look()
  expect screen.gauge("Alarm") == ["Alarm", "2→1", "1", "lantern"]
  screen.expect_readings([("Interest", "47→25"), ("Larder", "6,")])
  camp = player.app.winter.team.site.camp
  expect player.app.winter.lanterns().map(lantern => lantern.spot) == [camp]
  expect screen.at(camp) == "/\\" and screen.lit_spots().has(camp)
}

test "the lantern walks to its camera and back while she waits, and a quiet night sends it to bed" {
  var player = night_3()
  (camp, traces) = (player.app.winter.team.site.camp, player.app.winter.traces)
  var spot = camp
  for heading in [Heading.east, :north, :east] {
    expect player.app.winter.lanterns()[0].heading == heading
    spot = spot.step(heading)
    expect_watch(player.press("."), player.app.winter)
    expect player.app.winter.lanterns()[0].spot == spot
  }

  screen = player.look()
  expect player.app.winter.team.site.cameras.has(spot) and player.app.winter.traces == traces
  expect screen.dark() == 57
  expect not screen.lit_spots().has(camp) and screen.lit_spots().has(camp.step(:east))

  _ = player.press("...")
  expect player.app.winter.lanterns()[0].spot == camp
  expect player.press("u").dark() == 55
  expect player.app.winter.lanterns()[0].spot == camp.step(:east)
  expect player.press("\r").contains(sleep_question)
  expect player.press("y\r\r").gauge("Alarm") == ["Alarm", "1→0", "0", "lanterns"]
}

// An unseen raid on night 3 keeps the alarm up.
fn night_4() -> Player {
  var player = night_3()
  home = player.press("..aaawwwdasssddd")
  expect player.app.winter.is_home() and home.contains("You've stolen instant noodles!")
  home.expect_readings([("Dark", "44"), ("Interest", "47→27")])
  _ = player.press(to_next_night)
  player
}

test "raids that are timed to miss the light bring out a second lantern" {
  var player = night_4()
  expect player.look().gauge("Alarm") == ["Alarm", "3→2", "1", "lantern"]
  expect player.app.winter.lanterns().map(lantern => lantern.heading) == [:west]
  expect player.press("wwwaasdssd").contains("Press Enter to sleep")
  expect player.press(to_next_night).gauge("Alarm") == ["Alarm", "4→3", "2", "lanterns"]
  expect_watch(player.press("."), player.app.winter)
  camp = player.app.winter.team.site.camp
  expect player.app.winter.lanterns().map(lantern => lantern.spot)
    == [camp.step(:west), camp.step(:south)]
}

test "a lantern stays in bed for the sake of a cave that isn't hers" {
  var player = in_valley(226)
  nights = "wwawawwaawasdddsssdsds" + to_next_night + "wwwawawadsssdsds" + to_next_night
  expect player.press(nights).gauge("Alarm") == ["Alarm", "2→1", "0", "lanterns"]
  (land, site) = (player.app.winter.valley, player.app.winter.team.site)
  unfair = Cave.all.filter(cave => Watch.post(land, site, [cave], 2, 60).size() == 0)
  expect player.app.winter.den == :e and unfair.has(:a) and not unfair.has(:e)
}

test "she's seen when she steps into the light, and can take it back or bolt" {
  var player = night_3()
  expect player.press("wwa").dark() == 57 and player.app.winter.sighting is none

  seen = player.press("w")
  expect seen.contains("You've been seen!") and seen.dark() == 0
  expect player.app.winter.lanterns()[0].spot == player.app.winter.yeti.step(:north)
  seen.expect_readings([("Interest", "47→79"), ("Alarm", "2→1")])
  seen.expect_readings([("∩C", "8→16"), ("∩D", "0→8"), ("⌂E", "24→40"), ("∩F", "8→10")])
  for key in ["s", "."] {
    refused = player.press(key)
    expect refused.contains("isn't enough night left")
      and refused.text.lines()[..20] == seen.text.lines()[..20]
  }

  unseen = player.press("u")
  expect not unseen.contains("seen")
  unseen.expect_readings([("Dark", "57"), ("Interest", "47→41")])

  expect player.press("w\r\r").contains("You were seen by the watch. You bolted home.")
  night = player.press("\r")
  expect player.app.winter.team.interest == 79 and player.app.winter.larder == 4
  expect night.gauge("Alarm") == ["Alarm", "1→0", "0", "lanterns"]
}

test "a wait or a sweep can get her seen too" {
  var player = night_3()
  (keys, interest) = each(("wwa.", "47→65"), ("ww a", "47→63"))
  screen = player.press(keys)
  expect screen.contains("You've been seen!") and screen.gauge("Interest")[1] == interest
  sleep_and_look(edit player)
}

test "if she's seen as she steps into the camp, she drops the dish and raises the alarm" {
  var player = night_3()
  screen = player.press("wwaaw")
  expect screen.contains("You've been seen!")
    and player.app.winter.yeti == player.app.winter.team.site.camp
  screen.expect_readings([("Interest", "47→69"), ("⌂E", "24→42"), ("Alarm", "2→3")])
  sleep_and_look(edit player)
  expect player.app.winter.larder == 4
}

test "if she's seen outside their round, they pick up her trail there" {
  var player = night_4()
  screen = player.press(".aaawaa")
  yeti = player.app.winter.yeti
  expect screen.contains("You've been seen!") and not player.app.winter.team.site.round.has(yeti)
  screen.expect_readings([("Interest", "27→28"), ("⌂E", "24→28")])
  expect (screen.at(yeti), screen.at(yeti.step(:east))) == ("ÖÖ", "→E")
  expect screen.gauge("Seen") == ["Seen", "on", "→E"]
  morning = player.press("\r\r")
  expect (morning.at(yeti), morning.at(yeti.step(:east))) == ("→E", "→E")
}

// She heads for the camp with random steps, sweeps and waits, and takes back whatever gets her
// seen.
test "she's seen just when a step or a wait ends in light that the valley shows" (seed: u32) {
  set_time_limit(120s)
  var player = in_valley(1), rng = random.new(seed)
  night = 2 + rng.below(10)
  for keys in winning_nights.lines()[..night] {
    player.hurry(keys)
    player.app.sleep()
    player.app.morning = none
  }

  for _ in 0..40 {
    before = player.app.winter
    player.app.gait = if rng.chance(0.3) { :sweeping } else { :walking }
    way = before.valley.route(before.yeti, before.team.site.camp).first() else :north
    key = if rng.chance(0.5) { "{key_for(way)}" } else { ["w", "d", "s", "a", "."][rng.below(5)] }

    screen = player.press(key)
    is_seen = screen.contains("You've been seen!")
    expect is_seen == screen.lit_spots().has(player.app.winter.yeti)
    expect_watch(screen, player.app.winter)
    if player.app.refusal is not none { continue }

    is_sweep =
      key != "." and player.app.gait is :sweeping and before.valley.ground_at(before.yeti) is :snow
    paces = paces_by_night[night] - before.time_left + if is_sweep { 2 } else { 1 }
    expect player.app.winter.lanterns() == before.watch.lanterns_after(paces)
    expect screen.dark() == if is_seen { 0 } else { paces_by_night[night] - paces }
    if is_seen {
      if rng.chance(0.2) { return sleep_and_look(edit player) }
      player.app.undo()
    }
  }
}

// Another way through valley 1, with no sweeping. Each line is one night's keys.
const racing_nights: List<Text> = [
  "aaawawawwwwdddsdssssds",
  "aaawwawasdsdsddd",
  "aasawwsddd",
  "",
  "aasawwwawassddsddd",
  "aaawwawaaasasaddddddsddd",
  "..",
  "awwaawawwwwaawsssssssdsddddd",
  "wwwwawawawaaawwsssdsdsdsdsdsds",
  "aaasawdwwddsds",
  "..awwaaddsds",
  "wwawawawwwaaawwssdsdsdsdsdsdss",
]

// `night` counts from 1.
fn racing_dusk(night: Int) -> Player {
  var player = in_valley(1)
  for keys in racing_nights[..night - 1] { _ = player.finish_night(keys) }
  player
}

test "the dark begins at each night's paces, and at 60 again in the next winter" {
  var player = in_valley(1), screen = player.look()
  for night, keys in racing_nights {
    expect screen.dark() == paces_by_night[night]
    expect player.press(keys).dark() == paces_by_night[night] - keys.size
    expect player.app.winter.sighting is none
    screen = player.finish_night("")
  }

  expect screen.contains("SPRING!") and player.app.winter.team.interest == 4
  expect screen.gauge("Larder") == ["Larder", "0"]
  expect player.press("r").dark() == 60
}

test "a short night begins with its lantern in the camp, and undo goes no further back" {
  var player = racing_dusk(7)
  (dusk, camp) = (player.look(), player.app.winter.team.site.camp)
  expect dusk.gauge("Dark") == ["Dark", "███████████·", "57"]
  expect player.app.winter.lanterns().map(lantern => lantern.spot) == [camp]

  screen = player.press(".")
  expect screen.dark() == 56
  expect player.app.winter.lanterns() == [Lantern { spot: camp.step(:west), heading: :south }]
  expect_watch(screen, player.app.winter)

  expect player.press("uu") == dusk
  expect player.app.winter.lanterns().map(lantern => lantern.spot) == [camp]
}

test "she can wait out a short night, and no longer" {
  var player = racing_dusk(7)
  dawn = player.press(".".repeat(57))
  expect dawn.dark() == 0 and not dawn.contains("isn't enough night left")
  expect player.press(".").contains("isn't enough night left")
  expect player.press("\r").contains(sleep_question)
  night_8 = player.press("y\r\r")
  expect night_8.contains("Night 8 of 12") and night_8.dark() == 54
  expect player.app.winter.team.interest == 13 and player.app.winter.larder == 1
}

test "the last pace of a short night is enough to walk home, but not to sweep" {
  var player = racing_dusk(7)
  expect player.press("w" + ".".repeat(55)).dark() == 1
  refused = player.press(" s")
  expect refused.contains("isn't enough night left") and refused.dark() == 1
  expect player.press(" s").dark() == 0 and player.app.winter.is_home()
}

test "she can get home on the last pace of the winter" {
  var player = racing_dusk(12)
  expect player.look().gauge("Dark") == ["Dark", "████████····", "42"]
  home = player.press(".".repeat(12) + racing_nights[11])
  expect home.dark() == 0 and home.contains("You've stolen a tin of cocoa! Press Enter to sleep.")
  expect player.finish_night("").contains("SPRING!")
}

test "one wait too many on the last night starves her, and she's warned" {
  var player = racing_dusk(12)
  in_camp = player.press(".".repeat(13) + "wwawawawwwaaaww")
  expect player.app.winter.yeti == player.app.winter.team.site.camp and in_camp.dark() == 14
  expect in_camp.contains("You can't get home before dawn.")

  caught = player.press("ssdsdsdsdsdsds")
  expect caught.contains("Dawn!") and caught.contains("1 step away")
  expect caught.contains("You'll starve")
  morning = player.finish_night("")
  expect morning.contains("You bolted home, and dropped a tin of cocoa.")
  expect morning.contains("STARVED OUT")
}

// In valley 27, these ten nights lure the camp 23 steps from the den.
const luring_nights = [
  "d sdsdsds dwddddsdssssaawawwww aaaawawawa",
  "dddsdsdsddssdsdsdswwwwwda aaaaaaawawawa",
  "",
  "dsdsdsdssssdsddddsdawawawwww aaaawawawa",
  "dsdsdsddddssssdd.ddssaa wawawwwwaaaawawawa",
  "dddddddsdsdsdsdsdsddssdsaaaaaawa w a w www aaaawawawa",
  "",
  "",
  "",
  "ddddddsdsdsdsdsdsdsdsdsaaaaawa w a w wwwaaaawawawa",
]

test "if the camp is too far for a short night, the dark has just the paces for a raid" {
  var player = in_valley(27)
  for keys in luring_nights {
    player.hurry(keys)
    _ = player.finish_night("")
  }

  dusk = player.press("u")
  expect dusk.contains("Night 11 of 12") and dusk.dark() == 46
  expect dusk.gauge("Alarm") == ["Alarm", "2→1", "0", "lanterns"]
  expect player.press("ddddddsdsdsdsdsdsdsdsds").contains("23 steps away")
  home = player.press("aaaaawawawwwwaaaawawawa")
  expect home.dark() == 0 and home.contains("You've stolen") and player.app.winter.is_home()
  sleep_and_look(edit player)
}
