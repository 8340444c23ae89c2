// Checks what a screen shows against the game. `symbol`, `left_by_morning` and `written` are plain
// models, so don't have them call the code that draws.
import ../geometry { Spot }
import ../notebook { Clue }
import ../site { can_see }
import ../traces { Evidence, Sign, Traces }
import ../valley { Cave }
import ../winter { Ending, Winter }
import ./playing { Player }
import ./reading { Look, Screen }

table symbol(sign: Sign) -> Str {
  :print(:north) => "↑"
  :print(:east)  => "→"
  :print(:south) => "↓"
  :print(:west)  => "←"
  :photo(:north) => "⇑"
  :photo(:east)  => "⇒"
  :photo(:south) => "⇓"
  :photo(:west)  => "⇐"
  :brush_mark    => "~"
}

// A map has the latest clue in each spot. The camp and the search party hide what's beneath them.
fn expect_map(screen: Screen, clues: [Clue], camp: Spot) {
  var expected = Map<Spot, Text>()
  for clue in clues {
    (spot, sign) = (clue.evidence.spot, clue.evidence.sign)
    expected[spot] = "{symbol(sign)}{clue.cave?.letter else " "}"
  }

  party = screen.glyphs("@")
  expected.retain((spot, _) => spot != camp and not party.has(spot))
  expect party.size <= 1 and screen.evidence() == expected
}

// What she will have left by the morning, before any snow falls. Once dawn has come, that
// includes a bolt for home.
fn left_by_morning(dusk: Winter) -> Traces {
  var left = dusk.traces, spot = dusk.yeti
  if dusk.time_left > 0 { return left }
  for heading in dusk.way_home() {
    if dusk.valley.ground_at(spot) is :snow { left.tread(spot, heading) }
    spot = spot.step(heading)
    for camera in dusk.team.site.cameras {
      if can_see(camera, spot) { left.photograph(camera, heading) }
    }
  }

  left
}

// Evidence has a capital if they find it at dawn, and no letter if they already have.
fn written(evidence: Evidence, dusk: Winter, found: [Clue]) -> Text {
  notes = dusk.team.notebook
  letter = notes.interpret(evidence, dusk.valley).cave?.letter else " "
  if notes.clues.any(clue => clue.evidence == evidence) {
    "{symbol(evidence.sign)} "
  } else if found.any(clue => clue.evidence == evidence) {
    "{symbol(evidence.sign)}{letter}"
  } else {
    "{symbol(evidence.sign)}{letter.lower_ascii()}"
  }
}

// The marks under the camp and the cameras, each with its landmark, in the panel's order.
fn under_landmarks(dusk: Winter) -> List<(Text, Evidence)> {
  (site, marks) = (dusk.team.site, left_by_morning(dusk).marks)
  var covered = List<(Text, Evidence)>()
  if marks.get(site.camp) is some(mark) { covered.push(("/\\", mark.evidence)) }
  for x in 0..valley.width {
    for y in 0..valley.height {
      if site.cameras.has(Spot { x, y }) and marks.get(Spot { x, y }) is some(mark) {
        covered.push(("[o", mark.evidence))
      }
    }
  }

  covered
}

// Her own view has every mark that isn't under something, and the panel has those under a landmark.
pub fn expect_traces(screen: Screen, dusk: Winter, found: [Clue]) {
  (site, left) = (dusk.team.site, left_by_morning(dusk))
  marks = left.marks.values().map(mark => mark.evidence)
  uncovered = marks.filter(mark => mark.spot != site.camp and not site.cameras.has(mark.spot))
  var expected = Map<Spot, Text>()
  for evidence in uncovered + left.photos.values() {
    expected[evidence.spot] = written(evidence, dusk, found)
  }

  _ = expected.swap_remove(dusk.yeti)
  expect screen.evidence() == expected

  // Once she's seen, the panel also has the mark that she's drawn over.
  expect screen.panel_line(5)
    == if dusk.sighting is not none and left.marks.get(dusk.yeti) is some(mark) {
      "Seen on  {written(mark.evidence, dusk, found)}".trim()
    } else {
      ""
    }

  entries = under_landmarks(dusk).map(((landmark, mark)) => landmark + written(mark, dusk, found))
  expect screen.covered_marks()
    == if entries.is_empty() { "" } else { "Under {entries.join(" ")}".trim() }
}

// Whatever is drawn over what, she can see each clue that the morning brings, unless she's on it.
fn expect_clues_in_view(screen: Screen, yeti: Spot, found: [Clue]) {
  for clue in found {
    (spot, glyph) = (clue.evidence.spot, "{symbol(clue.evidence.sign)}{clue.cave?.letter else " "}")
    expect spot == yeti or screen.at(spot) == glyph or "{screen.covered_marks()} ".contains(glyph)
  }
}

// Nothing is drawn in the color of its background. A mark is red only if it's new and points to the
// den, and bold only if they find it at dawn, which is all that shows that for one with no cave.
// In the panel it's on the color of open snow.
fn expect_colors(screen: Screen, dusk: Winter, found: [Clue]) {
  (squares, notes, left) = (screen.squares(), dusk.team.notebook, left_by_morning(dusk))
  for _, square in squares { expect square.look.ink != square.look.paper }

  var drawn = List<(Evidence, Look)>()
  for spot, _ in screen.evidence() {
    if not left.photos.has(spot) { drawn.push((left.marks[spot].evidence, squares[spot].look)) }
  }

  for index, (_, mark) in under_landmarks(dusk) {
    look = screen.panel_cells(valley.height - 1)["Under [o".size + 5 * index].look
    expect look.paper == 189 and look.ink != look.paper and not look.is_reversed
    drawn.push((mark, look))
  }

  for (mark, look) in drawn {
    points_home = not notes.has(mark) and notes.interpret(mark, dusk.valley).cave == dusk.den
    expect (look.ink is 160 | 168) == points_home
    expect look.is_bold == found.any(clue => clue.evidence == mark)
  }
}

fn change(now: Int, next: Int) -> Text {
  if now == next { "{now}" } else { "{now}→{next}" }
}

fn expect_gauges(screen: Screen, dusk: Winter, dawn: Winter) {
  expect screen.gauge("Interest")[1] == change(dusk.team.interest, dawn.team.interest)
  expect screen.gauge("Alarm")[1] == change(dusk.alarm, dawn.alarm)
  (before, after) = (dusk.team.notebook, dawn.team.notebook)
  for cave in Cave.all {
    words = screen.gauge("{if cave == dusk.den { "⌂" } else { "∩" }}{cave.letter}")
    expect words[words.size - 1]
      == if before.ruled_out.has(cave) {
        "searched"
      } else {
        change(before.suspicion(cave), after.suspicion(cave))
      }
  }
}

// Each lantern is drawn unless something else is in its spot, and all of its light is drawn.
pub fn expect_watch(screen: Screen, game: Winter) {
  (site, left, lanterns) = (game.team.site, left_by_morning(game), game.lanterns())
  var expected = Map<Spot, Text>(), light = Set<Spot>()
  for lantern in lanterns {
    spot = lantern.spot
    is_landmark =
      spot == site.camp or site.cameras.has(spot) or game.valley.cave_at(spot) is not none
    if not (is_landmark or spot == game.yeti or left.marks.has(spot) or expected.has(spot)) {
      expected[spot] = "☼{symbol(:print(lantern.heading))}"
    }

    light.extend(game.valley.steps_from(spot, 2).keys())
  }

  for cave in Cave.all { _ = light.swap_remove(game.valley.mouth(cave)) }
  expect screen.lanterns() == expected and screen.lit_spots() == light
  expect screen.gauge("Alarm")[2] == "{lanterns.size}"
}

// Their round is dotted wherever it's bare snow that no camera watches, and no lantern is on.
fn expect_round(screen: Screen, dusk: Winter) {
  (site, left) = (dusk.team.site, left_by_morning(dusk))
  bare = site.round.filter(
    spot => dusk.valley.ground_at(spot) is :snow
      and not left.marks.has(spot)
      and spot != site.camp
      and spot != dusk.yeti
      and dusk.lanterns().all(lantern => lantern.spot != spot)
      and site.cameras.all(camera => max((camera.x - spot.x).abs(), (camera.y - spot.y).abs()) > 1)
  )
  dotted = screen.glyphs("·")
  expect Set.of(dotted.keys()) == Set.of(bare) and dotted.all((_, glyph) => glyph == "· ")
}

// The words under the valley count the finds, and name a decoy that's searched.
fn expect_news(night: Screen, morning: Screen, dusk: Winter, dawn: Winter, found: [Clue]) {
  for (noun, count) in [
    ("fresh print", found.count(clue => clue.evidence.sign is :print(_))),
    ("brush mark", found.count(clue => clue.evidence.sign is :brush_mark)),
    ("photo", found.count(clue => clue.evidence.sign is :photo(_))),
  ] {
    expect if count > 0 { morning.contains(" {count} {noun}") } else { not morning.contains(noun) }
  }

  is_seen = dusk.sighting is not none
  expect night.contains("You've been seen!") == is_seen
    and morning.contains("You were seen") == is_seen
  expect not (is_seen and morning.contains("nobody mentions yetis"))
  if dawn.ending is not none { return }
  for cave in Cave.all {
    is_searched =
      dawn.team.notebook.ruled_out.has(cave) and not dusk.team.notebook.ruled_out.has(cave)
    expect morning.contains("They creep into cave {cave.letter}") == is_searched
    if dusk.is_home() {
      expect night.contains("they'll search cave {cave.letter}") == is_searched
    }
  }
}

table Loss   | ending: Ending | warning: Str                 | headline: Str {
  discovered | :discovered    | "they'll walk into your den" | "DISCOVERED"
  abandoned  | :abandoned     | "they'll give up"            | "ABANDONED"
  starved    | :starved       | "You'll starve"              | "STARVED OUT"
}

// A screen on which Enter ends the night warns of the loss that follows, and of no other. Its
// larder has just the meals that she'll have to eat from.
pub fn expect_fair_warning(screen: Screen, dawn: Winter) {
  for loss in Loss.all {
    expect screen.contains(loss.warning) == (dawn.ending == loss.ending)
  }

  amounts = screen.gauge("Larder").filter_map(word => word.trim_suffix(",").to_int())
  left_over = amounts[..amounts.size - 1].sum() - amounts[amounts.size - 1]
  expect (left_over < 0) == (dawn.ending == :starved) and max(left_over, 0) == dawn.larder
}

fn expect_verdict(morning: Screen, ending: Ending?) {
  for loss in Loss.all {
    expect morning.contains(loss.headline) == (ending == loss.ending)
  }

  expect morning.contains("SPRING!") == (ending == :spring)
}

// Sleeps, and checks each screen from the end of this night to the start of the next.
pub fn sleep_and_look(edit player: Player) {
  dusk = player.app.winter
  player.app.is_reading_map = false
  night = player.look()
  behind_map = player.press("m")
  morning = player.press(if dusk.time_left == dusk.night_length { "\ry\r" } else { "\r\r" })
  dawn = player.app.winter
  clues = dawn.team.notebook.clues
  found = clues[dusk.team.notebook.clues.size..]

  expect_gauges(night, dusk, dawn)
  expect_gauges(morning, dusk, dawn)
  expect_map(morning, found, dusk.team.site.camp)
  expect_clues_in_view(night, dusk.yeti, found)
  expect_traces(night, dusk, found)
  expect behind_map.covered_marks() == night.covered_marks() and morning.covered_marks() == ""
  expect_colors(night, dusk, found)
  expect_round(night, dusk)
  expect_watch(night, dusk)
  expect behind_map.lanterns().is_empty() and morning.lanterns().is_empty()
  expect_news(night, morning, dusk, dawn, found)
  expect night.gauge("Snow")[1] == "{dusk.outlooks[dusk.night].snowfall}"
  expect night.dark() == dusk.time_left
  expect morning.gauge("Larder")[1] == "{dawn.larder}"
  expect_fair_warning(night, dawn)
  expect_fair_warning(behind_map, dawn)
  expect_verdict(morning, dawn.ending)
  if dawn.ending is not none { return }

  map = player.press("\rm")
  expect_map(map, clues, dawn.team.site.camp)
  expect map.at(dawn.team.site.camp) == "/\\"
  expect map.contains("with {clues.size} clue")
  expect map.glyphs("×").size == dawn.team.notebook.ruled_out.size
}
