// Plays whole winters, reads the map and the gauges back off the screen, and checks them against
// the scientists' notebook.
import random
import extra/term_ui as ui
import ./app { App }
import ./geometry { Heading, Spot }
import ./helpers/games { paces_by_night, valley_1_raid, valley_1_way_out, winning_nights }
import ./helpers/reading { Look, Screen }
import ./helpers/steps { Move, key_for, keys_to, moves_in, random_night }
import ./notebook { Clue }
import ./site { can_see }
import ./traces { Evidence, Sign, Traces }
import ./valley { Cave }
import ./view
import ./watch { Lantern, Watch }
import ./winter { Ending, Winter }

fn screen_after(edit app: App, keys: Str, columns: Int = 80) -> Screen {
  var session = ui.Session.new((columns, 24))
  session.send_keys(keys)
  Screen(session.render((edit provider) => with ui.View = edit provider {
    view.show(edit app, :ansi256)
  }))
}

// Takes these steps and waits without drawing a screen for each, which is much quicker.
fn hurry(edit app: App, keys: Str) {
  for move in moves_in(keys) { take_turn(edit app, move) }
}

fn take_turn(edit app: App, move: Move) {
  app.gait = move.gait
  if move.heading is some(heading) { app.step(heading) } else { app.wait() }
}

table symbol(sign: Sign) -> Str {
  :print(:north) => "↑"
  :print(:east)  => "→"
  :print(:south) => "↓"
  :print(:west)  => "←"
  :photo(:north) => "⇑"
  :photo(:east)  => "⇒"
  :photo(:south) => "⇓"
  :photo(:west)  => "⇐"
  :brush_mark    => "~"
}

// A map has the latest clue in each spot. The camp and the search party hide what's beneath them.
fn expect_map(screen: Screen, clues: [Clue], camp: Spot) {
  var expected = Map<Spot, Text>()
  for clue in clues {
    (spot, sign) = (clue.evidence.spot, clue.evidence.sign)
    expected[spot] = "{symbol(sign)}{clue.cave?.letter else " "}"
  }

  party = screen.glyphs("@")
  expected.retain((spot, _) => spot != camp and not party.has(spot))
  expect party.size <= 1 and screen.evidence() == expected
}

// What she will have left by the morning, before any snow falls. Once dawn has come, that
// includes a bolt for home.
fn left_by_morning(dusk: Winter) -> Traces {
  var left = dusk.traces, spot = dusk.yeti
  if dusk.time_left > 0 { return left }
  for heading in dusk.way_home() {
    if dusk.valley.ground_at(spot) is :snow { left.tread(spot, heading) }
    spot = spot.step(heading)
    for camera in dusk.team.site.cameras {
      if can_see(camera, spot) { left.photograph(camera, heading) }
    }
  }

  left
}

// Evidence has a capital if they find it at dawn, and no letter if they already have.
fn written(evidence: Evidence, dusk: Winter, found: [Clue]) -> Text {
  notes = dusk.team.notebook
  letter = notes.interpret(evidence, dusk.valley).cave?.letter else " "
  if notes.clues.any(clue => clue.evidence == evidence) {
    "{symbol(evidence.sign)} "
  } else if found.any(clue => clue.evidence == evidence) {
    "{symbol(evidence.sign)}{letter}"
  } else {
    "{symbol(evidence.sign)}{letter.lower_ascii()}"
  }
}

// The marks under the camp and the cameras, each with its landmark, in the panel's order.
fn under_landmarks(dusk: Winter) -> List<(Text, Evidence)> {
  (site, marks) = (dusk.team.site, left_by_morning(dusk).marks)
  var covered = List<(Text, Evidence)>()
  if marks.get(site.camp) is some(mark) { covered.push(("/\\", mark.evidence)) }
  for x in 0..valley.width {
    for y in 0..valley.height {
      if site.cameras.has(Spot { x, y }) and marks.get(Spot { x, y }) is some(mark) {
        covered.push(("[o", mark.evidence))
      }
    }
  }

  covered
}

// Her own view has every mark that isn't under something, and the panel has those under a landmark.
fn expect_traces(screen: Screen, dusk: Winter, found: [Clue]) {
  (site, left) = (dusk.team.site, left_by_morning(dusk))
  marks = left.marks.values().map(mark => mark.evidence)
  uncovered = marks.filter(mark => mark.spot != site.camp and not site.cameras.has(mark.spot))
  var expected = Map<Spot, Text>()
  for evidence in uncovered + left.photos.values() {
    expected[evidence.spot] = written(evidence, dusk, found)
  }

  _ = expected.swap_remove(dusk.yeti)
  expect screen.evidence() == expected

  // Once she's seen, the panel also has the mark that she's drawn over.
  expect screen.panel_line(5)
    == if dusk.sighting is not none and left.marks.get(dusk.yeti) is some(mark) {
      "Seen on  {written(mark.evidence, dusk, found)}".trim()
    } else {
      ""
    }

  entries = under_landmarks(dusk).map(((landmark, mark)) => landmark + written(mark, dusk, found))
  expect screen.covered_marks()
    == if entries.is_empty() { "" } else { "Under {entries.join(" ")}".trim() }
}

// Whatever is drawn over what, she can see each clue that the morning brings, unless she's on it.
fn expect_clues_in_view(screen: Screen, yeti: Spot, found: [Clue]) {
  for clue in found {
    (spot, glyph) = (clue.evidence.spot, "{symbol(clue.evidence.sign)}{clue.cave?.letter else " "}")
    expect spot == yeti or screen.at(spot) == glyph or "{screen.covered_marks()} ".contains(glyph)
  }
}

// Nothing is drawn in the color of its background. A mark is red only if it's new and points to the
// den, and bold only if they find it at dawn, which is all that shows that for one with no cave.
// In the panel it's on the color of open snow.
fn expect_colors(screen: Screen, dusk: Winter, found: [Clue]) {
  (squares, notes, left) = (screen.squares(), dusk.team.notebook, left_by_morning(dusk))
  for _, square in squares { expect square.look.ink != square.look.paper }

  var drawn = List<(Evidence, Look)>()
  for spot, _ in screen.evidence() {
    if not left.photos.has(spot) { drawn.push((left.marks[spot].evidence, squares[spot].look)) }
  }

  for index, (_, mark) in under_landmarks(dusk) {
    look = screen.panel_cells(valley.height - 1)["Under [o".size + 5 * index].look
    expect look.paper == 189 and look.ink != look.paper and not look.is_reversed
    drawn.push((mark, look))
  }

  for (mark, look) in drawn {
    points_home = not notes.has(mark) and notes.interpret(mark, dusk.valley).cave == dusk.den
    expect (look.ink is 160 | 168) == points_home
    expect look.is_bold == found.any(clue => clue.evidence == mark)
  }
}

fn change(now: Int, next: Int) -> Text {
  if now == next { "{now}" } else { "{now}→{next}" }
}

fn expect_gauges(screen: Screen, dusk: Winter, dawn: Winter) {
  expect screen.gauge("Interest")[1] == change(dusk.team.interest, dawn.team.interest)
  expect screen.gauge("Alarm")[1] == change(dusk.alarm, dawn.alarm)
  (before, after) = (dusk.team.notebook, dawn.team.notebook)
  for cave in Cave.all {
    words = screen.gauge("{if cave == dusk.den { "⌂" } else { "∩" }}{cave.letter}")
    expect words[words.size - 1]
      == if before.ruled_out.has(cave) {
        "searched"
      } else {
        change(before.suspicion(cave), after.suspicion(cave))
      }
  }
}

// Each lantern is drawn unless something else is in its spot, and all of its light is drawn.
fn expect_watch(screen: Screen, game: Winter) {
  (site, left, lanterns) = (game.team.site, left_by_morning(game), game.lanterns())
  var expected = Map<Spot, Text>(), light = Set<Spot>()
  for lantern in lanterns {
    spot = lantern.spot
    is_landmark =
      spot == site.camp or site.cameras.has(spot) or game.valley.cave_at(spot) is not none
    if not (is_landmark or spot == game.yeti or left.marks.has(spot) or expected.has(spot)) {
      expected[spot] = "☼{symbol(:print(lantern.heading))}"
    }

    light.extend(game.valley.steps_from(spot, 2).keys())
  }

  for cave in Cave.all { _ = light.swap_remove(game.valley.mouth(cave)) }
  expect screen.lanterns() == expected and screen.lit_spots() == light
  expect screen.gauge("Alarm")[2] == "{lanterns.size}"
}

// Their round is dotted wherever it's bare snow that no camera watches, and no lantern is on.
fn expect_round(screen: Screen, dusk: Winter) {
  (site, left) = (dusk.team.site, left_by_morning(dusk))
  bare = site.round.filter(
    spot => dusk.valley.ground_at(spot) is :snow
      and not left.marks.has(spot)
      and spot != site.camp
      and spot != dusk.yeti
      and dusk.lanterns().all(lantern => lantern.spot != spot)
      and site.cameras.all(camera => max((camera.x - spot.x).abs(), (camera.y - spot.y).abs()) > 1)
  )
  dotted = screen.glyphs("·")
  expect Set.of(dotted.keys()) == Set.of(bare) and dotted.all((_, glyph) => glyph == "· ")
}

// The words under the valley count the finds, and name a decoy that's searched.
fn expect_news(night: Screen, morning: Screen, dusk: Winter, dawn: Winter, found: [Clue]) {
  for (noun, count) in [
    ("fresh print", found.count(clue => clue.evidence.sign is :print(_))),
    ("brush mark", found.count(clue => clue.evidence.sign is :brush_mark)),
    ("photo", found.count(clue => clue.evidence.sign is :photo(_))),
  ] {
    expect if count > 0 { morning.contains(" {count} {noun}") } else { not morning.contains(noun) }
  }

  is_seen = dusk.sighting is not none
  expect night.contains("You've been seen!") == is_seen
    and morning.contains("You were seen") == is_seen
  expect not (is_seen and morning.contains("nobody mentions yetis"))
  if dawn.ending is not none { return }
  for cave in Cave.all {
    is_searched =
      dawn.team.notebook.ruled_out.has(cave) and not dusk.team.notebook.ruled_out.has(cave)
    expect morning.contains("They creep into cave {cave.letter}") == is_searched
    if dusk.is_home() {
      expect night.contains("they'll search cave {cave.letter}") == is_searched
    }
  }
}

table Loss   | ending: Ending | warning: Str                 | headline: Str {
  discovered | :discovered    | "they'll walk into your den" | "DISCOVERED"
  abandoned  | :abandoned     | "they'll give up"            | "ABANDONED"
  starved    | :starved       | "You'll starve"              | "STARVED OUT"
}

// A screen on which Enter ends the night warns of the loss that follows, and of no other. Its
// larder has just the meals that she'll have to eat from.
fn expect_fair_warning(screen: Screen, dawn: Winter) {
  for loss in Loss.all {
    expect screen.contains(loss.warning) == (dawn.ending == loss.ending)
  }

  amounts = screen.gauge("Larder").filter_map(word => word.trim_suffix(",").to_int())
  left_over = amounts[..amounts.size - 1].sum() - amounts[amounts.size - 1]
  expect (left_over < 0) == (dawn.ending == :starved) and max(left_over, 0) == dawn.larder
}

fn expect_verdict(morning: Screen, ending: Ending?) {
  for loss in Loss.all {
    expect morning.contains(loss.headline) == (ending == loss.ending)
  }

  expect morning.contains("SPRING!") == (ending == :spring)
}

// Sleeps, and checks each screen from the end of this night to the start of the next.
fn sleep_and_look(edit app: App) {
  dusk = app.winter
  app.is_reading_map = false
  night = screen_after(edit app, "")
  behind_map = screen_after(edit app, "m")
  morning =
    screen_after(edit app, if dusk.time_left == dusk.night_length { "\ry\r" } else { "\r\r" })
  dawn = app.winter
  clues = dawn.team.notebook.clues
  found = clues[dusk.team.notebook.clues.size..]

  expect_gauges(night, dusk, dawn)
  expect_gauges(morning, dusk, dawn)
  expect_map(morning, found, dusk.team.site.camp)
  expect_clues_in_view(night, dusk.yeti, found)
  expect_traces(night, dusk, found)
  expect behind_map.covered_marks() == night.covered_marks() and morning.covered_marks() == ""
  expect_colors(night, dusk, found)
  expect_round(night, dusk)
  expect_watch(night, dusk)
  expect behind_map.lanterns().is_empty() and morning.lanterns().is_empty()
  expect_news(night, morning, dusk, dawn, found)
  expect night.gauge("Snow")[1] == "{dusk.outlooks[dusk.night].snowfall}"
  expect night.dark() == dusk.time_left
  expect morning.gauge("Larder")[1] == "{dawn.larder}"
  expect_fair_warning(night, dawn)
  expect_fair_warning(behind_map, dawn)
  expect_verdict(morning, dawn.ending)
  if dawn.ending is not none { return }

  map = screen_after(edit app, "\rm")
  expect_map(map, clues, dawn.team.site.camp)
  expect map.at(dawn.team.site.camp) == "/\\"
  expect map.contains("with {clues.size} clue")
  expect map.glyphs("×").size == dawn.team.notebook.ruled_out.size
}

test "the screens tell the truth all through a random winter" (seed: u32) {
  set_time_limit(120s)
  var app = App.new(seed), rng = random.new(seed)
  while app.winter.ending is none {
    hurry(edit app, random_night(app.winter, edit rng).join(""))
    sleep_and_look(edit app)
  }
}

// These nights bring each kind of loss, and often two at once.
test "the screens tell the truth when she skips raids, or stays out until dawn" (seed: u32) {
  set_time_limit(120s)
  var app = App.new(seed), rng = random.new(seed)
  while app.winter.ending is none {
    (camp, den) = (app.winter.team.site.camp, app.winter.yeti)
    if rng.chance(0.7) { hurry(edit app, keys_to(app.winter, [camp])) }
    if rng.chance(0.6) { hurry(edit app, keys_to(app.winter, [den])) }
    while not app.winter.is_home() and app.winter.time_left > 0 {
      app.step(Heading.all[rng.below(Heading.all.size)])
    }

    sleep_and_look(edit app)
  }
}

test "the screens tell the truth all through a long winter, with a full notebook" {
  set_time_limit(120s)
  var app = App.new(1)
  for keys in winning_nights.lines() {
    for move in moves_in(keys) {
      take_turn(edit app, move)
      expect not app.winter.is_lit(app.winter.yeti)
    }

    sleep_and_look(edit app)
  }

  notes = app.winter.team.notebook
  expect notes.clues.size > 100 and not notes.ruled_out.is_empty() and app.winter.alarm == 12
  expect screen_after(edit app, "").contains("SPRING!")
}

// Enter comes up most, and a step is often taken back or retraced.
const stray_keys = "\r\r\r\r\r\ryyyn\x1bwsuu. m?q"

// Each key is judged by the screen that it's pressed on, which is sometimes too small for the game.
test "a night ends only by a key that means it, on a screen that warns of any loss" (seed: u32) {
  set_time_limit(120s)
  var app = App.new(seed), rng = random.new(seed), are_steps = List<Bool>()
  for _ in 0..60 {
    if app.winter.ending is not none { return }
    (key, columns) =
      (stray_keys.chars.list()[rng.below(stray_keys.size)], if rng.chance(0.1) { 79 } else { 80 })
    dusk = app.winter
    before = screen_after(edit app, "", columns)
    after = screen_after(edit app, "{key}", columns)

    is_night = before.contains("Night {dusk.night + 1} of") and not before.contains("Give up")
    is_asked = is_night and before.contains("Sleep through the night?")
    has_stepped = are_steps.has(true)
    has_slept = app.winter.night != dusk.night or app.winter.ending is not none
    expect has_slept == match key {
      '\r' => is_night and has_stepped and dusk.can_end_night()
      'y' => is_asked
      else => false
    }

    if has_slept { expect_fair_warning(before, app.winter) }
    if is_night and key != '?' {
      expect after.contains("Sleep through the night?")
        == if is_asked { key is not 'y' | 'n' | '\x1b' } else { key == '\r' and not has_stepped }
    }

    // There's an entry for each of tonight's steps and waits that she hasn't taken back.
    if has_slept {
      are_steps.clear()
    } else if app.winter.time_left < dusk.time_left {
      are_steps.push(key != '.')
    } else if app.winter.time_left > dusk.time_left {
      _ = are_steps.pop()
    }

    // The night waits for her answer.
    if is_asked and key is not 'y' | 'n' | '\x1b' | '?' | 'q' { expect after == before }
  }
}

test "at dawn the valley shows the prints that her bolt will leave, until she takes a step back" {
  var app = App.new(1)
  screen = screen_after(edit app, valley_1_way_out + "sw".repeat(24) + "s")
  (yeti, den) = (app.winter.yeti, app.winter.valley.mouth(:e))
  (east, south_east) = (yeti.step(:east), yeti.step(:east).step(:south))
  expect (screen.at(yeti), screen.at(east), screen.at(south_east)) == ("ÖÖ", "↓F", "→E")
  expect screen.at(den.step(:north)) == "↓e"
  screen.expect_readings([("Interest", "50→40"), ("⌂E", "0→4"), ("∩F", "0→4"), ("∩G", "0→2")])

  before_dawn = screen_after(edit app, "u").evidence()
  expect before_dawn[east] == "↑B" and not before_dawn.has(south_east)
}

test "the panel lists the mark under the camp, whether it's a print or a brush mark" {
  var app = App.new(1)
  expect screen_after(edit app, "").covered_marks() == ""
  expect screen_after(edit app, valley_1_way_out + "sd").covered_marks() == "Under /\\↓F"
  expect screen_after(edit app, "uu s d").covered_marks() == "Under /\\~F"
}

test "the panel lists a mark that has a photo or the yeti drawn over it" {
  var app = App.new(1)
  expect screen_after(edit app, valley_1_way_out + "aawawawaw").covered_marks()
    == "Under /\\←G [o↑B"
  expect screen_after(edit app, "s").covered_marks() == "Under /\\←G [o↑B"
  expect app.winter.team.site.cameras.has(app.winter.yeti)
}

test "the panel has room for the marks under the camp and all three cameras" {
  var app = App.new(4)
  site = app.winter.team.site
  hurry(edit app, keys_to(app.winter, site.cameras + [site.camp]))
  screen = screen_after(edit app, "a")
  expect_traces(screen, app.winter, app.winter.preview().report.clues)
  expect screen.covered_marks() == "Under /\\←G [o→C [o↑B [o↓E"
}

test "a photo has a double arrow, at night, in the morning, on their map and on the rules page" {
  var app = App.new(1)
  night = screen_after(edit app, valley_1_way_out + "aawawawaw")
  camera = app.winter.yeti.step(:south)
  expect (night.at(camera), night.at(camera.step(:east))) == ("⇐A", "←A")

  hurry(edit app, keys_to(app.winter, [app.winter.valley.mouth(:e)]))
  expect screen_after(edit app, "\r\r").at(camera) == "⇐A"
  expect screen_after(edit app, "\rm").at(camera) == "⇐A"
  expect screen_after(edit app, "?").contains("⇑ ⇒ ⇓ ⇐")
}

// Enter sleeps, skips the morning's replay, and goes on.
const to_next_night = "\r\r\r"

// Two raids in valley 1 bring out its first lantern.
fn night_3() -> App {
  var app = App.new(1)
  night_2 = screen_after(edit app, valley_1_raid + to_next_night)
  expect night_2.gauge("Alarm") == ["Alarm", "1→0", "0", "lanterns"]
  _ = screen_after(edit app, "wawawawadsdsdsds" + to_next_night)
  app
}

test "two raids bring out a lantern, which is in the camp at dusk" {
  var app = night_3()
  screen = screen_after(edit app, "")
  expect screen.gauge("Alarm") == ["Alarm", "2→1", "1", "lantern"]
  screen.expect_readings([("Interest", "47→25"), ("Larder", "6,")])
  camp = app.winter.team.site.camp
  expect app.winter.lanterns().map(lantern => lantern.spot) == [camp]
  expect screen.at(camp) == "/\\" and screen.lit_spots().has(camp)
}

test "the lantern walks to its camera and back while she waits, and a quiet night sends it to bed" {
  var app = night_3()
  (camp, traces) = (app.winter.team.site.camp, app.winter.traces)
  var spot = camp
  for heading in [Heading.east, :north, :east] {
    expect app.winter.lanterns()[0].heading == heading
    spot = spot.step(heading)
    expect_watch(screen_after(edit app, "."), app.winter)
    expect app.winter.lanterns()[0].spot == spot
  }

  screen = screen_after(edit app, "")
  expect app.winter.team.site.cameras.has(spot) and app.winter.traces == traces
  expect screen.dark() == 57
  expect not screen.lit_spots().has(camp) and screen.lit_spots().has(camp.step(:east))

  _ = screen_after(edit app, "...")
  expect app.winter.lanterns()[0].spot == camp
  expect screen_after(edit app, "u").dark() == 55
  expect app.winter.lanterns()[0].spot == camp.step(:east)
  expect screen_after(edit app, "\r").contains("Sleep through the night?")
  expect screen_after(edit app, "y\r\r").gauge("Alarm") == ["Alarm", "1→0", "0", "lanterns"]
}

// An unseen raid on night 3 keeps the alarm up.
fn night_4() -> App {
  var app = night_3()
  home = screen_after(edit app, "..aaawwwdasssddd")
  expect app.winter.is_home() and home.contains("You've stolen instant noodles!")
  home.expect_readings([("Dark", "44"), ("Interest", "47→27")])
  _ = screen_after(edit app, to_next_night)
  app
}

test "raids that are timed to miss the light bring out a second lantern" {
  var app = night_4()
  expect screen_after(edit app, "").gauge("Alarm") == ["Alarm", "3→2", "1", "lantern"]
  expect app.winter.lanterns().map(lantern => lantern.heading) == [:west]
  expect screen_after(edit app, "wwwaasdssd").contains("Press Enter to sleep")
  expect screen_after(edit app, to_next_night).gauge("Alarm") == ["Alarm", "4→3", "2", "lanterns"]
  expect_watch(screen_after(edit app, "."), app.winter)
  camp = app.winter.team.site.camp
  expect app.winter.lanterns().map(lantern => lantern.spot) == [camp.step(:west), camp.step(:south)]
}

test "a lantern stays in bed for the sake of a cave that isn't hers" {
  var app = App.new(226)
  nights = "wwawawwaawasdddsssdsds" + to_next_night + "wwwawawadsssdsds" + to_next_night
  expect screen_after(edit app, nights).gauge("Alarm") == ["Alarm", "2→1", "0", "lanterns"]
  (land, site) = (app.winter.valley, app.winter.team.site)
  unfair = Cave.all.filter(cave => Watch.post(land, site, [cave], 2, 60).size() == 0)
  expect app.winter.den == :e and unfair.has(:a) and not unfair.has(:e)
}

test "she's seen when she steps into the light, and can take it back or bolt" {
  var app = night_3()
  expect screen_after(edit app, "wwa").dark() == 57 and app.winter.sighting is none

  seen = screen_after(edit app, "w")
  expect seen.contains("You've been seen!") and seen.dark() == 0
  expect app.winter.lanterns()[0].spot == app.winter.yeti.step(:north)
  seen.expect_readings([("Interest", "47→79"), ("Alarm", "2→1")])
  seen.expect_readings([("∩C", "8→16"), ("∩D", "0→8"), ("⌂E", "24→40"), ("∩F", "8→10")])
  for key in ["s", "."] {
    refused = screen_after(edit app, key)
    expect refused.contains("isn't enough night left")
      and refused.text.lines()[..20] == seen.text.lines()[..20]
  }

  unseen = screen_after(edit app, "u")
  expect not unseen.contains("seen")
  unseen.expect_readings([("Dark", "57"), ("Interest", "47→41")])

  expect screen_after(edit app, "w\r\r").contains("You were seen by the watch. You bolted home.")
  night = screen_after(edit app, "\r")
  expect app.winter.team.interest == 79 and app.winter.larder == 4
  expect night.gauge("Alarm") == ["Alarm", "1→0", "0", "lanterns"]
}

test "a wait or a sweep can get her seen too" {
  var app = night_3()
  (keys, interest) = each(("wwa.", "47→65"), ("ww a", "47→63"))
  screen = screen_after(edit app, keys)
  expect screen.contains("You've been seen!") and screen.gauge("Interest")[1] == interest
  sleep_and_look(edit app)
}

test "if she's seen as she steps into the camp, she drops the dish and raises the alarm" {
  var app = night_3()
  screen = screen_after(edit app, "wwaaw")
  expect screen.contains("You've been seen!") and app.winter.yeti == app.winter.team.site.camp
  screen.expect_readings([("Interest", "47→69"), ("⌂E", "24→42"), ("Alarm", "2→3")])
  sleep_and_look(edit app)
  expect app.winter.larder == 4
}

test "if she's seen outside their round, they pick up her trail there" {
  var app = night_4()
  screen = screen_after(edit app, ".aaawaa")
  yeti = app.winter.yeti
  expect screen.contains("You've been seen!") and not app.winter.team.site.round.has(yeti)
  screen.expect_readings([("Interest", "27→28"), ("⌂E", "24→28")])
  expect (screen.at(yeti), screen.at(yeti.step(:east))) == ("ÖÖ", "→E")
  expect screen.gauge("Seen") == ["Seen", "on", "→E"]
  morning = screen_after(edit app, "\r\r")
  expect (morning.at(yeti), morning.at(yeti.step(:east))) == ("→E", "→E")
}

// She heads for the camp with random steps, sweeps and waits, and takes back whatever gets her
// seen.
test "she's seen just when a step or a wait ends in light that the valley shows" (seed: u32) {
  set_time_limit(120s)
  var app = App.new(1), rng = random.new(seed)
  night = 2 + rng.below(10)
  for keys in winning_nights.lines()[..night] {
    hurry(edit app, keys)
    app.sleep()
    app.morning = none
  }

  for _ in 0..40 {
    before = app.winter
    app.gait = if rng.chance(0.3) { :sweeping } else { :walking }
    way = before.valley.route(before.yeti, before.team.site.camp).first() else :north
    key = if rng.chance(0.5) { "{key_for(way)}" } else { ["w", "d", "s", "a", "."][rng.below(5)] }

    screen = screen_after(edit app, key)
    is_seen = screen.contains("You've been seen!")
    expect is_seen == screen.lit_spots().has(app.winter.yeti)
    expect_watch(screen, app.winter)
    if app.refusal is not none { continue }

    is_sweep =
      key != "." and app.gait is :sweeping and before.valley.ground_at(before.yeti) is :snow
    paces = paces_by_night[night] - before.time_left + if is_sweep { 2 } else { 1 }
    expect app.winter.lanterns() == before.watch.lanterns_after(paces)
    expect screen.dark() == if is_seen { 0 } else { paces_by_night[night] - paces }
    if is_seen {
      if rng.chance(0.2) { return sleep_and_look(edit app) }
      app.undo()
    }
  }
}

// Another way through valley 1, with no sweeping. Each line is one night's keys.
const racing_nights: List<Text> = [
  "aaawawawwwwdddsdssssds",
  "aaawwawasdsdsddd",
  "aasawwsddd",
  "",
  "aasawwwawassddsddd",
  "aaawwawaaasasaddddddsddd",
  "..",
  "awwaawawwwwaawsssssssdsddddd",
  "wwwwawawawaaawwsssdsdsdsdsdsds",
  "aaasawdwwddsds",
  "..awwaaddsds",
  "wwawawawwwaaawwssdsdsdsdsdsdss",
]

// Types the keys, sleeps, and returns the screen after the morning.
fn finish_night(edit app: App, keys: Str) -> Screen {
  is_asked = screen_after(edit app, keys + "\r").contains("Sleep through the night?")
  screen_after(edit app, if is_asked { "y\r\r" } else { "\r\r" })
}

// `night` counts from 1.
fn racing_dusk(night: Int) -> App {
  var app = App.new(1)
  for keys in racing_nights[..night - 1] { _ = finish_night(edit app, keys) }
  app
}

test "the dark begins at each night's paces, and at 60 again in the next winter" {
  var app = App.new(1), screen = screen_after(edit app, "")
  for night, keys in racing_nights {
    expect screen.dark() == paces_by_night[night]
    expect screen_after(edit app, keys).dark() == paces_by_night[night] - keys.size
    expect app.winter.sighting is none
    screen = finish_night(edit app, "")
  }

  expect screen.contains("SPRING!") and app.winter.team.interest == 4
  expect screen.gauge("Larder") == ["Larder", "0"]
  expect screen_after(edit app, "r").dark() == 60
}

test "a short night begins with its lantern in the camp, and undo goes no further back" {
  var app = racing_dusk(7)
  (dusk, camp) = (screen_after(edit app, ""), app.winter.team.site.camp)
  expect dusk.gauge("Dark") == ["Dark", "███████████·", "57"]
  expect app.winter.lanterns().map(lantern => lantern.spot) == [camp]

  screen = screen_after(edit app, ".")
  expect screen.dark() == 56
  expect app.winter.lanterns() == [Lantern { spot: camp.step(:west), heading: :south }]
  expect_watch(screen, app.winter)

  expect screen_after(edit app, "uu") == dusk
  expect app.winter.lanterns().map(lantern => lantern.spot) == [camp]
}

test "she can wait out a short night, and no longer" {
  var app = racing_dusk(7)
  dawn = screen_after(edit app, ".".repeat(57))
  expect dawn.dark() == 0 and not dawn.contains("isn't enough night left")
  expect screen_after(edit app, ".").contains("isn't enough night left")
  expect screen_after(edit app, "\r").contains("Sleep through the night?")
  night_8 = screen_after(edit app, "y\r\r")
  expect night_8.contains("Night 8 of 12") and night_8.dark() == 54
  expect app.winter.team.interest == 13 and app.winter.larder == 1
}

test "the last pace of a short night is enough to walk home, but not to sweep" {
  var app = racing_dusk(7)
  expect screen_after(edit app, "w" + ".".repeat(55)).dark() == 1
  refused = screen_after(edit app, " s")
  expect refused.contains("isn't enough night left") and refused.dark() == 1
  expect screen_after(edit app, " s").dark() == 0 and app.winter.is_home()
}

test "she can get home on the last pace of the winter" {
  var app = racing_dusk(12)
  expect screen_after(edit app, "").gauge("Dark") == ["Dark", "████████····", "42"]
  home = screen_after(edit app, ".".repeat(12) + racing_nights[11])
  expect home.dark() == 0 and home.contains("You've stolen a tin of cocoa! Press Enter to sleep.")
  expect finish_night(edit app, "").contains("SPRING!")
}

test "one wait too many on the last night starves her, and she's warned" {
  var app = racing_dusk(12)
  in_camp = screen_after(edit app, ".".repeat(13) + "wwawawawwwaaaww")
  expect app.winter.yeti == app.winter.team.site.camp and in_camp.dark() == 14
  expect in_camp.contains("You can't get home before dawn.")

  caught = screen_after(edit app, "ssdsdsdsdsdsds")
  expect caught.contains("Dawn!") and caught.contains("1 step away")
  expect caught.contains("You'll starve")
  morning = finish_night(edit app, "")
  expect morning.contains("You bolted home, and dropped a tin of cocoa.")
  expect morning.contains("STARVED OUT")
}

// In valley 27, these ten nights lure the camp 23 steps from the den.
const luring_nights = [
  "d sdsdsds dwddddsdssssaawawwww aaaawawawa",
  "dddsdsdsddssdsdsdswwwwwda aaaaaaawawawa",
  "",
  "dsdsdsdssssdsddddsdawawawwww aaaawawawa",
  "dsdsdsddddssssdd.ddssaa wawawwwwaaaawawawa",
  "dddddddsdsdsdsdsdsddssdsaaaaaawa w a w www aaaawawawa",
  "",
  "",
  "",
  "ddddddsdsdsdsdsdsdsdsdsaaaaawa w a w wwwaaaawawawa",
]

test "if the camp is too far for a short night, the dark has just the paces for a raid" {
  var app = App.new(27)
  for keys in luring_nights {
    hurry(edit app, keys)
    _ = finish_night(edit app, "")
  }

  dusk = screen_after(edit app, "u")
  expect dusk.contains("Night 11 of 12") and dusk.dark() == 46
  expect dusk.gauge("Alarm") == ["Alarm", "2→1", "0", "lanterns"]
  expect screen_after(edit app, "ddddddsdsdsdsdsdsdsdsds").contains("23 steps away")
  home = screen_after(edit app, "aaaaawawawwwwaaaawawawa")
  expect home.dark() == 0 and home.contains("You've stolen") and app.winter.is_home()
  sleep_and_look(edit app)
}
