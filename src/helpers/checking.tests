// Checks what a screen shows against the game. `symbol`, `left_by_morning` and `written` are plain
// models, so don't have them call the code that draws.
import ../geometry { Spot }
import ../notebook { Clue }
import ../site { has_in_view }
import ../traces { Evidence, Sign, Traces }
import ../valley { Cave }
import ../winter { Ending, Winter }
import ./playing { Player }
import ./reading { Look, Screen }

table symbol(sign: Sign) -> Str {
  :print(:north) => "↑"
  :print(:east)  => "→"
  :print(:south) => "↓"
  :print(:west)  => "←"
  :photo(:north) => "⇑"
  :photo(:east)  => "⇒"
  :photo(:south) => "⇓"
  :photo(:west)  => "⇐"
  :brush_mark    => "~"
}

// A map has the latest clue in each spot. The camp and the search party hide what's beneath them.
fn expect_map(screen: Screen, clues: [Clue], camp: Spot) {
  var expected = Map<Spot, Text>()
  for clue in clues {
    (spot, sign) = (clue.evidence.spot, clue.evidence.sign)
    expected[spot] = "{symbol(sign)}{clue.cave?.letter else " "}"
  }

  party = screen.glyphs("@")
  expected.retain((spot, _) => spot != camp and not party.has(spot))
  expect party.size <= 1 and screen.evidence() == expected
}

// What she will have left by the morning, before any snow falls. Once the dark is gone, that
// includes a bolt for home.
fn left_by_morning(bedtime: Winter) -> Traces {
  var left = bedtime.traces, spot = bedtime.yeti
  if bedtime.time_left > 0 { return left }
  for heading in bedtime.way_home() {
    if bedtime.valley.ground_at(spot) is :snow { left.tread(spot, heading) }
    spot = spot.step(heading)
    for camera in bedtime.team.site.cameras {
      if has_in_view(camera, spot) { left.photograph(camera, heading) }
    }
  }

  left
}

// Evidence has a capital if they find it in the morning, and no letter if they already have.
fn written(evidence: Evidence, bedtime: Winter, found: [Clue]) -> Text {
  notes = bedtime.team.notebook
  letter = notes.interpret(evidence, bedtime.valley).cave?.letter else " "
  if notes.clues.any(clue => clue.evidence == evidence) {
    "{symbol(evidence.sign)} "
  } else if found.any(clue => clue.evidence == evidence) {
    "{symbol(evidence.sign)}{letter}"
  } else {
    "{symbol(evidence.sign)}{letter.lower_ascii()}"
  }
}

// The marks under the camp and the cameras, each with its landmark, in the panel's order.
fn under_landmarks(bedtime: Winter) -> List<(Text, Evidence)> {
  (site, marks) = (bedtime.team.site, left_by_morning(bedtime).marks)
  var covered = List<(Text, Evidence)>()
  if marks.get(site.camp) is some(mark) { covered.push(("/\\", mark.evidence)) }
  for x in 0..valley.width {
    for y in 0..valley.height {
      if site.cameras.has(Spot { x, y }) and marks.get(Spot { x, y }) is some(mark) {
        covered.push(("[o", mark.evidence))
      }
    }
  }

  covered
}

// Her own view has every mark that isn't under something, and the panel has those under a landmark.
pub fn expect_traces(screen: Screen, bedtime: Winter, found: [Clue]) {
  (site, left) = (bedtime.team.site, left_by_morning(bedtime))
  marks = left.marks.values().map(mark => mark.evidence)
  uncovered = marks.filter(mark => mark.spot != site.camp and not site.cameras.has(mark.spot))
  var expected = Map<Spot, Text>()
  for evidence in uncovered + left.photos.values() {
    expected[evidence.spot] = written(evidence, bedtime, found)
  }

  _ = expected.swap_remove(bedtime.yeti)
  expect screen.evidence() == expected

  // Once she's seen, the panel also has the mark that she's drawn over.
  expect screen.panel_line(5)
    == if bedtime.sighting is not none and left.marks.get(bedtime.yeti) is some(mark) {
      "Seen on  {written(mark.evidence, bedtime, found)}".trim()
    } else {
      ""
    }

  entries =
    under_landmarks(bedtime).map(((landmark, mark)) => landmark + written(mark, bedtime, found))
  expect screen.covered_marks()
    == if entries.is_empty() { "" } else { "Under {entries.join(" ")}".trim() }
}

// Whatever is drawn over what, she can see each clue that the morning brings, unless she's on it.
fn expect_clues_in_view(screen: Screen, yeti: Spot, found: [Clue]) {
  for clue in found {
    (spot, glyph) = (clue.evidence.spot, "{symbol(clue.evidence.sign)}{clue.cave?.letter else " "}")
    expect spot == yeti or screen.at(spot) == glyph or "{screen.covered_marks()} ".contains(glyph)
  }
}

// Nothing is drawn in the color of its background. A mark is red only if it's new and points to the
// den, and bold only if they find it in the morning, which is all that shows that for one with no
// cave. In the panel it's on the color of open snow.
fn expect_colors(screen: Screen, bedtime: Winter, found: [Clue]) {
  (squares, notes, left) = (screen.squares(), bedtime.team.notebook, left_by_morning(bedtime))
  for _, square in squares { expect square.look.ink != square.look.paper }

  var drawn = List<(Evidence, Look)>()
  for spot, _ in screen.evidence() {
    if not left.photos.has(spot) { drawn.push((left.marks[spot].evidence, squares[spot].look)) }
  }

  for index, (_, mark) in under_landmarks(bedtime) {
    look = screen.panel_cells(valley.height - 1)["Under [o".size + 5 * index].look
    expect look.paper == 189 and look.ink != look.paper and not look.is_reversed
    drawn.push((mark, look))
  }

  for (mark, look) in drawn {
    points_home = not notes.has(mark) and notes.interpret(mark, bedtime.valley).cave == bedtime.den
    expect (look.ink is 160 | 168) == points_home
    expect look.is_bold == found.any(clue => clue.evidence == mark)
  }
}

fn change(now: Int, next: Int) -> Text {
  if now == next { "{now}" } else { "{now}→{next}" }
}

fn expect_gauges(screen: Screen, bedtime: Winter, after: Winter) {
  expect screen.gauge("Interest")[1] == change(bedtime.team.interest, after.team.interest)
  expect screen.gauge("Alarm")[1] == change(bedtime.alarm, after.alarm)
  (notes, later_notes) = (bedtime.team.notebook, after.team.notebook)
  for cave in Cave.all {
    words = screen.gauge("{if cave == bedtime.den { "⌂" } else { "∩" }}{cave.letter}")
    expect words[words.size - 1]
      == if notes.ruled_out.has(cave) {
        "searched"
      } else {
        change(notes.suspicion(cave), later_notes.suspicion(cave))
      }
  }
}

// Each lantern is drawn unless something else is in its spot, and all of its light is drawn.
pub fn expect_watch(screen: Screen, game: Winter) {
  (site, left, lanterns) = (game.team.site, left_by_morning(game), game.lanterns())
  var expected = Map<Spot, Text>(), light = Set<Spot>()
  for lantern in lanterns {
    spot = lantern.spot
    is_landmark =
      spot == site.camp or site.cameras.has(spot) or game.valley.cave_at(spot) is not none
    if not (is_landmark or spot == game.yeti or left.marks.has(spot) or expected.has(spot)) {
      expected[spot] = "☼{symbol(:print(lantern.heading))}"
    }

    light.extend(game.valley.steps_from(spot, 2).keys())
  }

  for cave in Cave.all { _ = light.swap_remove(game.valley.mouth(cave)) }
  expect screen.lanterns() == expected and screen.lit_spots() == light
  expect screen.gauge("Alarm")[2] == "{lanterns.size}"
}

// Their round is dotted wherever it's bare snow that's in no camera's view, and has no lantern.
fn expect_round(screen: Screen, bedtime: Winter) {
  (site, left) = (bedtime.team.site, left_by_morning(bedtime))
  bare = site.round.filter(
    spot => bedtime.valley.ground_at(spot) is :snow
      and not left.marks.has(spot)
      and spot != site.camp
      and spot != bedtime.yeti
      and bedtime.lanterns().all(lantern => lantern.spot != spot)
      and site.cameras.all(camera => max((camera.x - spot.x).abs(), (camera.y - spot.y).abs()) > 1)
  )
  dotted = screen.glyphs("·")
  expect Set.of(dotted.keys()) == Set.of(bare) and dotted.all((_, glyph) => glyph == "· ")
}

// The words under the valley count the finds, and name a decoy that's searched.
fn expect_news(night: Screen, morning: Screen, bedtime: Winter, after: Winter, found: [Clue]) {
  for (noun, count) in [
    ("fresh print", found.count(clue => clue.evidence.sign is :print(_))),
    ("brush mark", found.count(clue => clue.evidence.sign is :brush_mark)),
    ("photo", found.count(clue => clue.evidence.sign is :photo(_))),
  ] {
    expect if count > 0 { morning.contains(" {count} {noun}") } else { not morning.contains(noun) }
  }

  is_seen = bedtime.sighting is not none
  expect night.contains("You've been seen!") == is_seen
    and morning.contains("You were seen") == is_seen
  expect not (is_seen and morning.contains("nobody mentions yetis"))
  if after.ending is not none { return }
  for cave in Cave.all {
    is_searched =
      after.team.notebook.ruled_out.has(cave) and not bedtime.team.notebook.ruled_out.has(cave)
    expect morning.contains("They creep into cave {cave.letter}") == is_searched
    if bedtime.is_home() {
      expect night.contains("they'll search cave {cave.letter}") == is_searched
    }
  }
}

table Loss   | ending: Ending | warning: Str                 | headline: Str {
  discovered | :discovered    | "they'll walk into your den" | "DISCOVERED"
  abandoned  | :abandoned     | "they'll give up"            | "ABANDONED"
  starved    | :starved       | "You'll starve"              | "STARVED OUT"
}

// A screen on which Enter ends the night warns of the loss that follows, and of no other. Its
// larder has just the meals that she'll have to eat from.
pub fn expect_fair_warning(screen: Screen, after: Winter) {
  for loss in Loss.all {
    expect screen.contains(loss.warning) == (after.ending == loss.ending)
  }

  amounts = screen.gauge("Larder").filter_map(word => word.trim_suffix(",").to_int())
  left_over = amounts[..amounts.size - 1].sum() - amounts[amounts.size - 1]
  expect (left_over < 0) == (after.ending == :starved) and max(left_over, 0) == after.larder
}

fn expect_verdict(morning: Screen, ending: Ending?) {
  for loss in Loss.all {
    expect morning.contains(loss.headline) == (ending == loss.ending)
  }

  expect morning.contains("SPRING!") == (ending == :spring)
}

// Sleeps, and checks each screen from the end of this night to the start of the next.
pub fn sleep_and_look(edit player: Player) {
  bedtime = player.app.winter
  player.app.is_reading_map = false
  night = player.look()
  behind_map = player.press("m")
  morning = player.press(if bedtime.time_left == bedtime.night_length { "\ry\r" } else { "\r\r" })
  after = player.app.winter
  clues = after.team.notebook.clues
  found = clues[bedtime.team.notebook.clues.size..]

  expect_gauges(night, bedtime, after)
  expect_gauges(morning, bedtime, after)
  expect_map(morning, found, bedtime.team.site.camp)
  expect_clues_in_view(night, bedtime.yeti, found)
  expect_traces(night, bedtime, found)
  expect behind_map.covered_marks() == night.covered_marks() and morning.covered_marks() == ""
  expect_colors(night, bedtime, found)
  expect_round(night, bedtime)
  expect_watch(night, bedtime)
  expect behind_map.lanterns().is_empty() and morning.lanterns().is_empty()
  expect_news(night, morning, bedtime, after, found)
  expect night.gauge("Snow")[1] == "{bedtime.outlooks[bedtime.night].snowfall}"
  expect night.dark() == bedtime.time_left
  expect morning.gauge("Larder")[1] == "{after.larder}"
  expect_fair_warning(night, after)
  expect_fair_warning(behind_map, after)
  expect_verdict(morning, after.ending)
  if after.ending is not none { return }

  map = player.press("\rm")
  expect_map(map, clues, after.team.site.camp)
  expect map.at(after.team.site.camp) == "/\\"
  expect map.contains("with {clues.size} clue")
  expect map.glyphs("×").size == after.team.notebook.ruled_out.size
}
