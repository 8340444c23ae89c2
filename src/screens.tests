// Plays whole winters, reads the map and the gauges back off the screen, and checks them against
// the scientists' notebook.
import random
import extra/term_ui as ui
import extra/tui { Frame, Style }
import ./app { App }
import ./geometry { Heading, Spot }
import ./helpers/games { paces_by_night, valley_1_raid, valley_1_way_out, winning_nights }
import ./helpers/steps { Move, key_for, keys_to, moves_in, random_night }
import ./notebook { Clue }
import ./site { can_see }
import ./traces { Evidence, Sign, Traces }
import ./valley { Cave }
import ./view
import ./watch { Lantern, Watch }
import ./winter { Ending, Winter }

fn frame_after(edit app: App, keys: Str, columns: Int = 80) -> Frame {
  var session = ui.Session.new((columns, 24))
  session.send_keys(keys)
  session.render((edit provider) => with ui.View = edit provider { view.show(edit app, :ansi256) })
}

fn screen_after(edit app: App, keys: Str) -> Text { frame_after(edit app, keys).text() }

// Takes these steps and waits without drawing a screen for each, which is much quicker.
fn hurry(edit app: App, keys: Str) {
  for move in moves_in(keys) { take_turn(edit app, move) }
}

fn take_turn(edit app: App, move: Move) {
  app.gait = move.gait
  if move.heading is some(heading) { app.step(heading) } else { app.wait() }
}

// The valley begins on the second line, with two columns for each spot.
fn tiles(screen: Str) -> Map<Spot, Text> {
  var tiles = Map<Spot, Text>()
  for y, line in screen.lines()[1..=valley.height] {
    cells = line.char_list()
    for x in 0..valley.width { tiles[Spot { x, y }] = "{cells[2 * x]}{cells[2 * x + 1]}" }
  }

  tiles
}

fn evidence_shown(screen: Str) -> Map<Spot, Text> {
  var shown = tiles(screen)
  shown.retain((_, tile) => "↑→↓←⇑⇒⇓⇐~".contains("{tile.char_list()[0]}"))
  shown
}

table symbol(sign: Sign) -> Str {
  :print(:north) => "↑"
  :print(:east)  => "→"
  :print(:south) => "↓"
  :print(:west)  => "←"
  :photo(:north) => "⇑"
  :photo(:east)  => "⇒"
  :photo(:south) => "⇓"
  :photo(:west)  => "⇐"
  :brush_mark    => "~"
}

// A map has the latest clue in each spot. The camp and the search party hide what's beneath them.
fn expect_map(screen: Str, clues: [Clue], camp: Spot) {
  var expected = Map<Spot, Text>()
  for clue in clues {
    (spot, sign) = (clue.evidence.spot, clue.evidence.sign)
    expected[spot] = "{symbol(sign)}{clue.cave?.letter else " "}"
  }

  party = tiles(screen).filter_map((spot, tile) => if tile == "@@" { spot } else { none })
  expected.retain((spot, _) => spot != camp and not party.has(spot))
  expect party.size <= 1 and evidence_shown(screen) == expected
}

// What she will have left by the morning, before any snow falls. Once dawn has come, that
// includes a bolt for home.
fn left_by_morning(dusk: Winter) -> Traces {
  var left = dusk.traces, spot = dusk.yeti
  if dusk.time_left > 0 { return left }
  for heading in dusk.way_home() {
    if dusk.valley.ground_at(spot) is :snow { left.tread(spot, heading) }
    spot = spot.step(heading)
    for camera in dusk.team.site.cameras {
      if can_see(camera, spot) { left.photograph(camera, heading) }
    }
  }

  left
}

fn panel_lines(screen: Str) -> List<Text> {
  screen.lines()[1..=valley.height]
    .map(line => line.char_list()[2 * valley.width..].map(cell => "{cell}").join(""))
}

// The panel's last line lists the marks under the camp and the cameras.
fn covered_marks(screen: Str) -> Text { panel_lines(screen)[valley.height - 1].trim() }

// Evidence has a capital if they find it at dawn, and no letter if they already have.
fn written(evidence: Evidence, dusk: Winter, found: [Clue]) -> Text {
  notes = dusk.team.notebook
  letter = notes.interpret(evidence, dusk.valley).cave?.letter else " "
  if notes.clues.any(clue => clue.evidence == evidence) {
    "{symbol(evidence.sign)} "
  } else if found.any(clue => clue.evidence == evidence) {
    "{symbol(evidence.sign)}{letter}"
  } else {
    "{symbol(evidence.sign)}{letter.lower_ascii()}"
  }
}

// The marks under the camp and the cameras, each with its landmark, in the panel's order.
fn under_landmarks(dusk: Winter) -> List<(Text, Evidence)> {
  (site, marks) = (dusk.team.site, left_by_morning(dusk).marks)
  var covered = List<(Text, Evidence)>()
  if marks.get(site.camp) is some(mark) { covered.push(("/\\", mark.evidence)) }
  for x in 0..valley.width {
    for y in 0..valley.height {
      if site.cameras.has(Spot { x, y }) and marks.get(Spot { x, y }) is some(mark) {
        covered.push(("[o", mark.evidence))
      }
    }
  }

  covered
}

// Her own view has every mark that isn't under something, and the panel has those under a landmark.
fn expect_traces(screen: Str, dusk: Winter, found: [Clue]) {
  (site, left) = (dusk.team.site, left_by_morning(dusk))
  marks = left.marks.values().map(mark => mark.evidence)
  uncovered = marks.filter(mark => mark.spot != site.camp and not site.cameras.has(mark.spot))
  var expected = Map<Spot, Text>()
  for evidence in uncovered + left.photos.values() {
    expected[evidence.spot] = written(evidence, dusk, found)
  }

  _ = expected.swap_remove(dusk.yeti)
  expect evidence_shown(screen) == expected

  // Once she's seen, the panel also has the mark that she's drawn over.
  expect panel_lines(screen)[5].trim()
    == if dusk.sighting is not none and left.marks.get(dusk.yeti) is some(mark) {
      "Seen on  {written(mark.evidence, dusk, found)}".trim()
    } else {
      ""
    }

  entries = under_landmarks(dusk).map(((landmark, mark)) => landmark + written(mark, dusk, found))
  expect covered_marks(screen)
    == if entries.is_empty() { "" } else { "Under {entries.join(" ")}".trim() }
}

// Whatever is drawn over what, she can see each clue that the morning brings, unless she's on it.
fn expect_clues_in_view(screen: Str, yeti: Spot, found: [Clue]) {
  shown = tiles(screen)
  for clue in found {
    (spot, glyph) = (clue.evidence.spot, "{symbol(clue.evidence.sign)}{clue.cave?.letter else " "}")
    expect spot == yeti or shown[spot] == glyph or "{covered_marks(screen)} ".contains(glyph)
  }
}

// The style of each cell in the valley and the panel, by row and then column.
fn cell_styles(frame: Frame) -> List<List<Style>> {
  frame.runs()[1..=valley.height]
    .map(runs => runs.flat_map(run => List.filled(run.text.char_count(), run.style)))
}

// Nothing is drawn in the color of its background. A mark is red only if it's new and points to the
// den, and bold only if they find it at dawn, which is all that shows that for one with no cave.
// In the panel it's on the color of open snow.
fn expect_colors(frame: Frame, dusk: Winter, found: [Clue]) {
  (styles, notes, left) = (cell_styles(frame), dusk.team.notebook, left_by_morning(dusk))
  for row in styles {
    for x in 0..valley.width { expect row[2 * x].color != row[2 * x].background }
  }

  var drawn = List<(Evidence, Style)>()
  for spot, _ in evidence_shown(frame.text()) {
    if not left.photos.has(spot) {
      drawn.push((left.marks[spot].evidence, styles[spot.y][2 * spot.x]))
    }
  }

  for index, (_, mark) in under_landmarks(dusk) {
    style = styles[valley.height - 1][2 * valley.width + " Under [o".size + 5 * index]
    expect style.background == :numbered(189) and style.color != style.background
    drawn.push((mark, style))
  }

  for (mark, style) in drawn {
    points_home = not notes.has(mark) and notes.interpret(mark, dusk.valley).cave == dusk.den
    ink = if style.reverse { style.background } else { style.color }
    expect (ink is :numbered(160) | :numbered(168)) == points_home
    expect style.bold == found.any(clue => clue.evidence == mark)
  }
}

// The words of the panel's line that begins with `name`.
fn gauge(screen: Str, name: Str) -> List<Text> {
  for line in panel_lines(screen) {
    words = line.words().map(word => "{word}")
    if words.first() is some(first) and first == name { return words }
  }

  panic("the panel has no line for {name}")
}

fn change(now: Int, next: Int) -> Text {
  if now == next { "{now}" } else { "{now}→{next}" }
}

fn expect_gauges(screen: Str, dusk: Winter, dawn: Winter) {
  expect gauge(screen, "Interest")[1] == change(dusk.team.interest, dawn.team.interest)
  expect gauge(screen, "Alarm")[1] == change(dusk.alarm, dawn.alarm)
  (before, after) = (dusk.team.notebook, dawn.team.notebook)
  for cave in Cave.all {
    words = gauge(screen, "{if cave == dusk.den { "⌂" } else { "∩" }}{cave.letter}")
    expect words[words.size - 1]
      == if before.ruled_out.has(cave) {
        "searched"
      } else {
        change(before.suspicion(cave), after.suspicion(cave))
      }
  }
}

// The spots in reverse video, which is how light shows with or without color.
fn lit_spots(frame: Frame) -> Set<Spot> {
  var lit = Set<Spot>()
  for y, row in cell_styles(frame) {
    for x in 0..valley.width {
      expect row[2 * x].reverse == row[2 * x + 1].reverse
      if row[2 * x].reverse { lit.add(Spot { x, y }) }
    }
  }

  lit
}

fn lanterns_shown(screen: Str) -> Map<Spot, Text> {
  var shown = tiles(screen)
  shown.retain((_, tile) => tile.starts_with("☼"))
  shown
}

// Each lantern is drawn unless something else is in its spot, and all of its light is drawn.
fn expect_watch(frame: Frame, game: Winter) {
  (site, left, lanterns) = (game.team.site, left_by_morning(game), game.lanterns())
  var expected = Map<Spot, Text>(), light = Set<Spot>()
  for lantern in lanterns {
    spot = lantern.spot
    is_landmark =
      spot == site.camp or site.cameras.has(spot) or game.valley.cave_at(spot) is not none
    if not (is_landmark or spot == game.yeti or left.marks.has(spot) or expected.has(spot)) {
      expected[spot] = "☼{symbol(:print(lantern.heading))}"
    }

    light.extend(game.valley.steps_from(spot, 2).keys())
  }

  for cave in Cave.all { _ = light.swap_remove(game.valley.mouth(cave)) }
  expect lanterns_shown(frame.text()) == expected and lit_spots(frame) == light
  expect gauge(frame.text(), "Alarm")[2] == "{lanterns.size}"
}

// Their round is dotted wherever it's bare snow that no camera watches, and no lantern is on.
fn expect_round(screen: Str, dusk: Winter) {
  (site, left) = (dusk.team.site, left_by_morning(dusk))
  bare = site.round.filter(
    spot => dusk.valley.ground_at(spot) is :snow
      and not left.marks.has(spot)
      and spot != site.camp
      and spot != dusk.yeti
      and dusk.lanterns().all(lantern => lantern.spot != spot)
      and site.cameras.all(camera => max((camera.x - spot.x).abs(), (camera.y - spot.y).abs()) > 1)
  )
  dotted = tiles(screen).filter_map((spot, tile) => if tile == "· " { spot } else { none })
  expect Set.of(dotted) == Set.of(bare)
}

// The words under the valley count the finds, and name a decoy that's searched.
fn expect_news(night: Str, morning: Str, dusk: Winter, dawn: Winter, found: [Clue]) {
  for (noun, count) in [
    ("fresh print", found.count(clue => clue.evidence.sign is :print(_))),
    ("brush mark", found.count(clue => clue.evidence.sign is :brush_mark)),
    ("photo", found.count(clue => clue.evidence.sign is :photo(_))),
  ] {
    expect if count > 0 { morning.contains(" {count} {noun}") } else { not morning.contains(noun) }
  }

  is_seen = dusk.sighting is not none
  expect night.contains("You've been seen!") == is_seen
    and morning.contains("You were seen") == is_seen
  expect not (is_seen and morning.contains("nobody mentions yetis"))
  if dawn.ending is not none { return }
  for cave in Cave.all {
    is_searched =
      dawn.team.notebook.ruled_out.has(cave) and not dusk.team.notebook.ruled_out.has(cave)
    expect morning.contains("They creep into cave {cave.letter}") == is_searched
    if dusk.is_home() {
      expect night.contains("they'll search cave {cave.letter}") == is_searched
    }
  }
}

table Loss   | ending: Ending | warning: Str                 | headline: Str {
  discovered | :discovered    | "they'll walk into your den" | "DISCOVERED"
  abandoned  | :abandoned     | "they'll give up"            | "ABANDONED"
  starved    | :starved       | "You'll starve"              | "STARVED OUT"
}

// A screen on which Enter ends the night warns of the loss that follows, and of no other. Its
// larder has just the meals that she'll have to eat from.
fn expect_fair_warning(screen: Str, dawn: Winter) {
  for loss in Loss.all {
    expect screen.contains(loss.warning) == (dawn.ending == loss.ending)
  }

  amounts = gauge(screen, "Larder").filter_map(word => word.trim_suffix(",").to_int())
  left_over = amounts[..amounts.size - 1].sum() - amounts[amounts.size - 1]
  expect (left_over < 0) == (dawn.ending == :starved) and max(left_over, 0) == dawn.larder
}

fn expect_verdict(morning: Str, ending: Ending?) {
  for loss in Loss.all {
    expect morning.contains(loss.headline) == (ending == loss.ending)
  }

  expect morning.contains("SPRING!") == (ending == :spring)
}

// Sleeps, and checks each screen from the end of this night to the start of the next.
fn sleep_and_look(edit app: App) {
  dusk = app.winter
  app.is_reading_map = false
  frame = frame_after(edit app, "")
  night = frame.text()
  behind_map = screen_after(edit app, "m")
  morning =
    screen_after(edit app, if dusk.time_left == dusk.night_length { "\ry\r" } else { "\r\r" })
  dawn = app.winter
  clues = dawn.team.notebook.clues
  found = clues[dusk.team.notebook.clues.size..]

  expect_gauges(night, dusk, dawn)
  expect_gauges(morning, dusk, dawn)
  expect_map(morning, found, dusk.team.site.camp)
  expect_clues_in_view(night, dusk.yeti, found)
  expect_traces(night, dusk, found)
  expect covered_marks(behind_map) == covered_marks(night) and covered_marks(morning) == ""
  expect_colors(frame, dusk, found)
  expect_round(night, dusk)
  expect_watch(frame, dusk)
  expect lanterns_shown(behind_map).is_empty() and lanterns_shown(morning).is_empty()
  expect_news(night, morning, dusk, dawn, found)
  expect gauge(night, "Snow")[1] == "{dusk.outlooks[dusk.night].snowfall}"
  expect gauge(night, "Dark").last() == "{dusk.time_left}"
  expect gauge(morning, "Larder")[1] == "{dawn.larder}"
  expect_fair_warning(night, dawn)
  expect_fair_warning(behind_map, dawn)
  expect_verdict(morning, dawn.ending)
  if dawn.ending is not none { return }

  map = screen_after(edit app, "\rm")
  expect_map(map, clues, dawn.team.site.camp)
  expect tiles(map)[dawn.team.site.camp] == "/\\"
  expect map.contains("with {clues.size} clue")
  expect tiles(map).count((_, tile) => tile.starts_with("×")) == dawn.team.notebook.ruled_out.size
}

test "the screens tell the truth all through a random winter" (seed: u32) {
  set_time_limit(120s)
  var app = App.new(seed), rng = random.new(seed)
  while app.winter.ending is none {
    hurry(edit app, random_night(app.winter, edit rng).join(""))
    sleep_and_look(edit app)
  }
}

// These nights bring each kind of loss, and often two at once.
test "the screens tell the truth when she skips raids, or stays out until dawn" (seed: u32) {
  set_time_limit(120s)
  var app = App.new(seed), rng = random.new(seed)
  while app.winter.ending is none {
    (camp, den) = (app.winter.team.site.camp, app.winter.yeti)
    if rng.chance(0.7) { hurry(edit app, keys_to(app.winter, [camp])) }
    if rng.chance(0.6) { hurry(edit app, keys_to(app.winter, [den])) }
    while not app.winter.is_home() and app.winter.time_left > 0 {
      app.step(Heading.all[rng.below(Heading.all.size)])
    }

    sleep_and_look(edit app)
  }
}

test "the screens tell the truth all through a long winter, with a full notebook" {
  set_time_limit(120s)
  var app = App.new(1)
  for keys in winning_nights.lines() {
    for move in moves_in(keys) {
      take_turn(edit app, move)
      expect not app.winter.is_lit(app.winter.yeti)
    }

    sleep_and_look(edit app)
  }

  notes = app.winter.team.notebook
  expect notes.clues.size > 100 and not notes.ruled_out.is_empty() and app.winter.alarm == 12
  expect screen_after(edit app, "").contains("SPRING!")
}

// Enter comes up most, and a step is often taken back or retraced.
const stray_keys = "\r\r\r\r\r\ryyyn\x1bwsuu. m?q"

// Each key is judged by the screen that it's pressed on, which is sometimes too small for the game.
test "a night ends only by a key that means it, on a screen that warns of any loss" (seed: u32) {
  set_time_limit(120s)
  var app = App.new(seed), rng = random.new(seed), are_steps = List<Bool>()
  for _ in 0..60 {
    if app.winter.ending is not none { return }
    (key, columns) =
      (stray_keys.chars.list()[rng.below(stray_keys.size)], if rng.chance(0.1) { 79 } else { 80 })
    dusk = app.winter
    before = frame_after(edit app, "", columns).text()
    after = frame_after(edit app, "{key}", columns).text()

    is_night = before.contains("Night {dusk.night + 1} of") and not before.contains("Give up")
    is_asked = is_night and before.contains("Sleep through the night?")
    has_stepped = are_steps.has(true)
    has_slept = app.winter.night != dusk.night or app.winter.ending is not none
    expect has_slept == match key {
      '\r' => is_night and has_stepped and dusk.can_end_night()
      'y' => is_asked
      else => false
    }

    if has_slept { expect_fair_warning(before, app.winter) }
    if is_night and key != '?' {
      expect after.contains("Sleep through the night?")
        == if is_asked { key is not 'y' | 'n' | '\x1b' } else { key == '\r' and not has_stepped }
    }

    // There's an entry for each of tonight's steps and waits that she hasn't taken back.
    if has_slept {
      are_steps.clear()
    } else if app.winter.time_left < dusk.time_left {
      are_steps.push(key != '.')
    } else if app.winter.time_left > dusk.time_left {
      _ = are_steps.pop()
    }

    // The night waits for her answer.
    if is_asked and key is not 'y' | 'n' | '\x1b' | '?' | 'q' { expect after == before }
  }
}

test "at dawn the valley shows the prints that her bolt will leave, until she takes a step back" {
  var app = App.new(1)
  screen = screen_after(edit app, valley_1_way_out + "sw".repeat(24) + "s")
  (yeti, den) = (app.winter.yeti, app.winter.valley.mouth(:e))
  (east, south_east) = (yeti.step(:east), yeti.step(:east).step(:south))
  shown = tiles(screen)
  expect (shown[yeti], shown[east], shown[south_east]) == ("ÖÖ", "↓F", "→E")
  expect shown[den.step(:north)] == "↓e"
  for (name, reading) in [("Interest", "50→40"), ("⌂E", "0→4"), ("∩F", "0→4"), ("∩G", "0→2")] {
    expect gauge(screen, name).has(reading)
  }

  before_dawn = evidence_shown(screen_after(edit app, "u"))
  expect before_dawn[east] == "↑B" and not before_dawn.has(south_east)
}

test "the panel lists the mark under the camp, whether it's a print or a brush mark" {
  var app = App.new(1)
  expect covered_marks(screen_after(edit app, "")) == ""
  expect covered_marks(screen_after(edit app, valley_1_way_out + "sd")) == "Under /\\↓F"
  expect covered_marks(screen_after(edit app, "uu s d")) == "Under /\\~F"
}

test "the panel lists a mark that has a photo or the yeti drawn over it" {
  var app = App.new(1)
  expect covered_marks(screen_after(edit app, valley_1_way_out + "aawawawaw")) == "Under /\\←G [o↑B"
  expect covered_marks(screen_after(edit app, "s")) == "Under /\\←G [o↑B"
  expect app.winter.team.site.cameras.has(app.winter.yeti)
}

test "the panel has room for the marks under the camp and all three cameras" {
  var app = App.new(4)
  site = app.winter.team.site
  hurry(edit app, keys_to(app.winter, site.cameras + [site.camp]))
  screen = screen_after(edit app, "a")
  expect_traces(screen, app.winter, app.winter.preview().report.clues)
  expect covered_marks(screen) == "Under /\\←G [o→C [o↑B [o↓E"
}

test "a photo has a double arrow, at night, in the morning, on their map and on the rules page" {
  var app = App.new(1)
  night = tiles(screen_after(edit app, valley_1_way_out + "aawawawaw"))
  camera = app.winter.yeti.step(:south)
  expect (night[camera], night[camera.step(:east)]) == ("⇐A", "←A")

  hurry(edit app, keys_to(app.winter, [app.winter.valley.mouth(:e)]))
  expect tiles(screen_after(edit app, "\r\r"))[camera] == "⇐A"
  expect tiles(screen_after(edit app, "\rm"))[camera] == "⇐A"
  expect screen_after(edit app, "?").contains("⇑ ⇒ ⇓ ⇐")
}

// Enter sleeps, skips the morning's replay, and goes on.
const to_next_night = "\r\r\r"

// Two raids in valley 1 bring out its first lantern.
fn night_3() -> App {
  var app = App.new(1)
  night_2 = screen_after(edit app, valley_1_raid + to_next_night)
  expect gauge(night_2, "Alarm") == ["Alarm", "1→0", "0", "lanterns"]
  _ = screen_after(edit app, "wawawawadsdsdsds" + to_next_night)
  app
}

fn expect_readings(screen: Str, readings: [(Str, Str)]) {
  for (name, reading) in readings { expect gauge(screen, name).has(reading) }
}

test "two raids bring out a lantern, which is in the camp at dusk" {
  var app = night_3()
  frame = frame_after(edit app, "")
  expect gauge(frame.text(), "Alarm") == ["Alarm", "2→1", "1", "lantern"]
  expect_readings(frame.text(), [("Interest", "47→25"), ("Larder", "6,")])
  camp = app.winter.team.site.camp
  expect app.winter.lanterns().map(lantern => lantern.spot) == [camp]
  expect tiles(frame.text())[camp] == "/\\" and lit_spots(frame).has(camp)
}

test "the lantern walks to its camera and back while she waits, and a quiet night sends it to bed" {
  var app = night_3()
  (camp, traces) = (app.winter.team.site.camp, app.winter.traces)
  var spot = camp
  for heading in [Heading.east, :north, :east] {
    expect app.winter.lanterns()[0].heading == heading
    spot = spot.step(heading)
    expect_watch(frame_after(edit app, "."), app.winter)
    expect app.winter.lanterns()[0].spot == spot
  }

  frame = frame_after(edit app, "")
  expect app.winter.team.site.cameras.has(spot) and app.winter.traces == traces
  expect gauge(frame.text(), "Dark").last() == "57"
  expect not lit_spots(frame).has(camp) and lit_spots(frame).has(camp.step(:east))

  _ = screen_after(edit app, "...")
  expect app.winter.lanterns()[0].spot == camp
  expect gauge(screen_after(edit app, "u"), "Dark").last() == "55"
  expect app.winter.lanterns()[0].spot == camp.step(:east)
  expect screen_after(edit app, "\r").contains("Sleep through the night?")
  expect gauge(screen_after(edit app, "y\r\r"), "Alarm") == ["Alarm", "1→0", "0", "lanterns"]
}

// An unseen raid on night 3 keeps the alarm up.
fn night_4() -> App {
  var app = night_3()
  home = screen_after(edit app, "..aaawwwdasssddd")
  expect app.winter.is_home() and home.contains("You've stolen instant noodles!")
  expect_readings(home, [("Dark", "44"), ("Interest", "47→27")])
  _ = screen_after(edit app, to_next_night)
  app
}

test "raids that are timed to miss the light bring out a second lantern" {
  var app = night_4()
  expect gauge(screen_after(edit app, ""), "Alarm") == ["Alarm", "3→2", "1", "lantern"]
  expect app.winter.lanterns().map(lantern => lantern.heading) == [:west]
  expect screen_after(edit app, "wwwaasdssd").contains("Press Enter to sleep")
  expect gauge(screen_after(edit app, to_next_night), "Alarm") == ["Alarm", "4→3", "2", "lanterns"]
  expect_watch(frame_after(edit app, "."), app.winter)
  camp = app.winter.team.site.camp
  expect app.winter.lanterns().map(lantern => lantern.spot) == [camp.step(:west), camp.step(:south)]
}

test "a lantern stays in bed for the sake of a cave that isn't hers" {
  var app = App.new(226)
  nights = "wwawawwaawasdddsssdsds" + to_next_night + "wwwawawadsssdsds" + to_next_night
  expect gauge(screen_after(edit app, nights), "Alarm") == ["Alarm", "2→1", "0", "lanterns"]
  (land, site) = (app.winter.valley, app.winter.team.site)
  unfair = Cave.all.filter(cave => Watch.post(land, site, [cave], 2, 60).size() == 0)
  expect app.winter.den == :e and unfair.has(:a) and not unfair.has(:e)
}

test "she's seen when she steps into the light, and can take it back or bolt" {
  var app = night_3()
  expect gauge(screen_after(edit app, "wwa"), "Dark").last() == "57" and app.winter.sighting is none

  seen = screen_after(edit app, "w")
  expect seen.contains("You've been seen!") and gauge(seen, "Dark").last() == "0"
  expect app.winter.lanterns()[0].spot == app.winter.yeti.step(:north)
  expect_readings(seen, [("Interest", "47→79"), ("Alarm", "2→1")])
  expect_readings(seen, [("∩C", "8→16"), ("∩D", "0→8"), ("⌂E", "24→40"), ("∩F", "8→10")])
  for key in ["s", "."] {
    refused = screen_after(edit app, key)
    expect refused.contains("isn't enough night left")
      and refused.lines()[..20] == seen.lines()[..20]
  }

  unseen = screen_after(edit app, "u")
  expect not unseen.contains("seen")
  expect_readings(unseen, [("Dark", "57"), ("Interest", "47→41")])

  expect screen_after(edit app, "w\r\r").contains("You were seen by the watch. You bolted home.")
  night = screen_after(edit app, "\r")
  expect app.winter.team.interest == 79 and app.winter.larder == 4
  expect gauge(night, "Alarm") == ["Alarm", "1→0", "0", "lanterns"]
}

test "a wait or a sweep can get her seen too" {
  var app = night_3()
  (keys, interest) = each(("wwa.", "47→65"), ("ww a", "47→63"))
  screen = screen_after(edit app, keys)
  expect screen.contains("You've been seen!") and gauge(screen, "Interest")[1] == interest
  sleep_and_look(edit app)
}

test "if she's seen as she steps into the camp, she drops the dish and raises the alarm" {
  var app = night_3()
  screen = screen_after(edit app, "wwaaw")
  expect screen.contains("You've been seen!") and app.winter.yeti == app.winter.team.site.camp
  expect_readings(screen, [("Interest", "47→69"), ("⌂E", "24→42"), ("Alarm", "2→3")])
  sleep_and_look(edit app)
  expect app.winter.larder == 4
}

test "if she's seen outside their round, they pick up her trail there" {
  var app = night_4()
  screen = screen_after(edit app, ".aaawaa")
  yeti = app.winter.yeti
  expect screen.contains("You've been seen!") and not app.winter.team.site.round.has(yeti)
  expect_readings(screen, [("Interest", "27→28"), ("⌂E", "24→28")])
  expect (tiles(screen)[yeti], tiles(screen)[yeti.step(:east)]) == ("ÖÖ", "→E")
  expect gauge(screen, "Seen") == ["Seen", "on", "→E"]
  morning = tiles(screen_after(edit app, "\r\r"))
  expect (morning[yeti], morning[yeti.step(:east)]) == ("→E", "→E")
}

// She heads for the camp with random steps, sweeps and waits, and takes back whatever gets her
// seen.
test "she's seen just when a step or a wait ends in light that the valley shows" (seed: u32) {
  set_time_limit(120s)
  var app = App.new(1), rng = random.new(seed)
  night = 2 + rng.below(10)
  for keys in winning_nights.lines()[..night] {
    hurry(edit app, keys)
    app.sleep()
    app.morning = none
  }

  for _ in 0..40 {
    before = app.winter
    app.gait = if rng.chance(0.3) { :sweeping } else { :walking }
    way = before.valley.route(before.yeti, before.team.site.camp).first() else :north
    key = if rng.chance(0.5) { "{key_for(way)}" } else { ["w", "d", "s", "a", "."][rng.below(5)] }

    frame = frame_after(edit app, key)
    is_seen = frame.text().contains("You've been seen!")
    expect is_seen == lit_spots(frame).has(app.winter.yeti)
    expect_watch(frame, app.winter)
    if app.refusal is not none { continue }

    is_sweep =
      key != "." and app.gait is :sweeping and before.valley.ground_at(before.yeti) is :snow
    paces = paces_by_night[night] - before.time_left + if is_sweep { 2 } else { 1 }
    expect app.winter.lanterns() == before.watch.lanterns_after(paces)
    expect gauge(frame.text(), "Dark").last()
      == "{if is_seen { 0 } else { paces_by_night[night] - paces }}"
    if is_seen {
      if rng.chance(0.2) { return sleep_and_look(edit app) }
      app.undo()
    }
  }
}

// Another way through valley 1, with no sweeping. Each line is one night's keys.
const racing_nights: List<Text> = [
  "aaawawawwwwdddsdssssds",
  "aaawwawasdsdsddd",
  "aasawwsddd",
  "",
  "aasawwwawassddsddd",
  "aaawwawaaasasaddddddsddd",
  "..",
  "awwaawawwwwaawsssssssdsddddd",
  "wwwwawawawaaawwsssdsdsdsdsdsds",
  "aaasawdwwddsds",
  "..awwaaddsds",
  "wwawawawwwaaawwssdsdsdsdsdsdss",
]

// Types the keys, sleeps, and returns the screen after the morning.
fn finish_night(edit app: App, keys: Str) -> Text {
  is_asked = screen_after(edit app, keys + "\r").contains("Sleep through the night?")
  screen_after(edit app, if is_asked { "y\r\r" } else { "\r\r" })
}

// `night` counts from 1.
fn racing_dusk(night: Int) -> App {
  var app = App.new(1)
  for keys in racing_nights[..night - 1] { _ = finish_night(edit app, keys) }
  app
}

fn dark(screen: Str) -> Text { gauge(screen, "Dark")[2] }

test "the dark begins at each night's paces, and at 60 again in the next winter" {
  var app = App.new(1), screen = screen_after(edit app, "")
  for night, keys in racing_nights {
    expect dark(screen) == "{paces_by_night[night]}"
    expect dark(screen_after(edit app, keys)) == "{paces_by_night[night] - keys.size}"
    expect app.winter.sighting is none
    screen = finish_night(edit app, "")
  }

  expect screen.contains("SPRING!") and app.winter.team.interest == 4
  expect gauge(screen, "Larder") == ["Larder", "0"]
  expect dark(screen_after(edit app, "r")) == "60"
}

test "a short night begins with its lantern in the camp, and undo goes no further back" {
  var app = racing_dusk(7)
  (dusk, camp) = (screen_after(edit app, ""), app.winter.team.site.camp)
  expect gauge(dusk, "Dark") == ["Dark", "███████████·", "57"]
  expect app.winter.lanterns().map(lantern => lantern.spot) == [camp]

  frame = frame_after(edit app, ".")
  expect dark(frame.text()) == "56"
  expect app.winter.lanterns() == [Lantern { spot: camp.step(:west), heading: :south }]
  expect_watch(frame, app.winter)

  expect screen_after(edit app, "uu") == dusk
  expect app.winter.lanterns().map(lantern => lantern.spot) == [camp]
}

test "she can wait out a short night, and no longer" {
  var app = racing_dusk(7)
  dawn = screen_after(edit app, ".".repeat(57))
  expect dark(dawn) == "0" and not dawn.contains("isn't enough night left")
  expect screen_after(edit app, ".").contains("isn't enough night left")
  expect screen_after(edit app, "\r").contains("Sleep through the night?")
  night_8 = screen_after(edit app, "y\r\r")
  expect night_8.contains("Night 8 of 12") and dark(night_8) == "54"
  expect app.winter.team.interest == 13 and app.winter.larder == 1
}

test "the last pace of a short night is enough to walk home, but not to sweep" {
  var app = racing_dusk(7)
  expect dark(screen_after(edit app, "w" + ".".repeat(55))) == "1"
  refused = screen_after(edit app, " s")
  expect refused.contains("isn't enough night left") and dark(refused) == "1"
  expect dark(screen_after(edit app, " s")) == "0" and app.winter.is_home()
}

test "she can get home on the last pace of the winter" {
  var app = racing_dusk(12)
  expect gauge(screen_after(edit app, ""), "Dark") == ["Dark", "████████····", "42"]
  home = screen_after(edit app, ".".repeat(12) + racing_nights[11])
  expect dark(home) == "0" and home.contains("You've stolen a tin of cocoa! Press Enter to sleep.")
  expect finish_night(edit app, "").contains("SPRING!")
}

test "one wait too many on the last night starves her, and she's warned" {
  var app = racing_dusk(12)
  in_camp = screen_after(edit app, ".".repeat(13) + "wwawawawwwaaaww")
  expect app.winter.yeti == app.winter.team.site.camp and dark(in_camp) == "14"
  expect in_camp.contains("You can't get home before dawn.")

  caught = screen_after(edit app, "ssdsdsdsdsdsds")
  expect caught.contains("Dawn!") and caught.contains("1 step away")
  expect caught.contains("You'll starve")
  morning = finish_night(edit app, "")
  expect morning.contains("You bolted home, and dropped a tin of cocoa.")
  expect morning.contains("STARVED OUT")
}

// In valley 27, these ten nights lure the camp 23 steps from the den.
const luring_nights = [
  "d sdsdsds dwddddsdssssaawawwww aaaawawawa",
  "dddsdsdsddssdsdsdswwwwwda aaaaaaawawawa",
  "",
  "dsdsdsdssssdsddddsdawawawwww aaaawawawa",
  "dsdsdsddddssssdd.ddssaa wawawwwwaaaawawawa",
  "dddddddsdsdsdsdsdsddssdsaaaaaawa w a w www aaaawawawa",
  "",
  "",
  "",
  "ddddddsdsdsdsdsdsdsdsdsaaaaawa w a w wwwaaaawawawa",
]

test "if the camp is too far for a short night, the dark has just the paces for a raid" {
  var app = App.new(27)
  for keys in luring_nights {
    hurry(edit app, keys)
    _ = finish_night(edit app, "")
  }

  dusk = screen_after(edit app, "u")
  expect dusk.contains("Night 11 of 12") and dark(dusk) == "46"
  expect gauge(dusk, "Alarm") == ["Alarm", "2→1", "0", "lanterns"]
  expect screen_after(edit app, "ddddddsdsdsdsdsdsdsdsds").contains("23 steps away")
  home = screen_after(edit app, "aaaaawawawwwwaaaawawawa")
  expect dark(home) == "0" and home.contains("You've stolen") and app.winter.is_home()
  sleep_and_look(edit app)
}
