// The gauges beside the valley: the yeti's night above, and the scientists' state of mind below.
import colors { ColorSupport }
import extra/tui { Color, Frame, Run, Style }
import ./almanac { longest_night }
import ./expedition { certainty, is_low_interest, max_interest }
import ./morning { Morning }
import ./notebook { Clue }
import ./valley { Cave }
import ./valley_view
import ./winter { Gait, Preview, Winter, appetite }

pub const width = 25

const label_style = Style { dim: true }
const forecast_nights = 3

type Line = List<Run>

const blank: Line = []

// The night's panel, from top to bottom. It's just as tall as the valley.
pub fn draw_night(
  edit frame: Frame,
  palette: ColorSupport,
  game: Winter,
  preview: Preview,
  gait: Gait,
) {
  steps_home = game.way_home().size
  var lines: List<Line> = [
    dark_line(game, steps_home),
    den_line(steps_home),
    broom_line(gait),
    larder_line(game),
    snow_line(game),
    sighting_line(valley_view.sighting_mark(palette, game, preview)),
    interest_line(game, preview.interest),
    interest_bar(game, preview.interest),
    alarm_line(game.alarm, game.next_alarm(), game.watch.size().with_noun("lantern", "lanterns")),
    suspicion_heading(),
  ]
  for cave in Cave.all { lines.push(cave_line(game, cave, preview.report.clues)) }
  lines.push(covered_marks_line(valley_view.covered_marks(palette, game, preview)))
  draw(edit frame, lines)
}

// The morning's panel, from top to bottom. The blanks keep each line where it is at night. `after`
// is the game after the morning, whose interest and alarm show once the replay is over.
pub fn draw_morning(edit frame: Frame, replay: Morning, after: Winter) {
  (game, clues) = (replay.bedtime, replay.clues_so_far())
  so_far = if replay.is_over() { after } else { game }
  var lines: List<Line> = [
    blank,
    labeled("Den", "z z Z"),
    blank,
    labeled("Larder", "{after.larder}"),
    blank,
    blank,
    interest_line(game, so_far.team.interest),
    interest_bar(game, so_far.team.interest),
    alarm_line(game.alarm, so_far.alarm, lanterns: ""),
    suspicion_heading(),
  ]
  for cave in Cave.all { lines.push(cave_line(game, cave, clues)) }
  draw(edit frame, lines)
}

fn draw(edit frame: Frame, lines: [Line]) {
  for row, line in lines { frame.put_row(0, row, line) }
}

fn dark_line(game: Winter, steps_home: Int) -> Line {
  spare_time = game.time_left - steps_home
  color: Color = if spare_time < 0 { :red } else { :blue }
  dark = bar(spare_time.clamp(0, longest_night), game.time_left, longest_night, 12, color)
  [label("Dark")] + dark + [Run { text: " {game.time_left}" }]
}

fn den_line(steps_home: Int) -> Line {
  if steps_home == 0 { return labeled("Den", "you're in it") }
  labeled("Den", "{steps_home.with_noun("step", "steps")} away")
}

fn broom_line(gait: Gait) -> Line {
  match gait {
    :walking => labeled("Broom", "put away")
    :sweeping => [label("Broom"), Run { text: "SWEEPING", style: Style { reverse: true } }]
  }
}

fn larder_line(game: Winter) -> Line {
  loot = if game.loot() > 0 { " +{game.loot()}" } else { "" }
  labeled("Larder", "{game.larder}{loot}, you eat {appetite}")
}

fn snow_line(game: Winter) -> Line {
  snowfalls =
    game.outlooks[game.night..].first_items(forecast_nights).map(each => "{each.snowfall}")
  later = if snowfalls.size > 1 { ", then {snowfalls[1..].join(", ")}" } else { "" }
  labeled("Snow", "{snowfalls[0]} cm{later}")
}

fn sighting_line(mark: Run?) -> Line {
  if mark is some(shown) { [label("Seen on"), shown] } else { blank }
}

fn interest_line(game: Winter, next: Int) -> Line {
  boredom = Run { text: "-{game.tonight().boredom}/day", style: label_style }
  labeled("Interest", change(game.team.interest, next).pad_end(8)) + [boredom]
}

fn interest_bar(game: Winter, next: Int) -> Line {
  color: Color = if is_low_interest(next) { :red } else { :green }
  bar(game.team.interest, next, max_interest, width - 1, color)
}

fn alarm_line(now: Int, next: Int, lanterns: Str) -> Line {
  labeled("Alarm", change(now, next).pad_end(6) + lanterns)
}

fn suspicion_heading() -> Line {
  [Run { text: "Suspicion (search at {certainty})", style: label_style }]
}

// A cave's suspicion, and where these new clues would leave it.
fn cave_line(game: Winter, cave: Cave, clues: [Clue]) -> Line {
  (notes, is_den) = (game.team.notebook, cave == game.den)
  color: Color = if is_den { :red } else { :yellow }
  name = Run {
    text: "{if is_den { "⌂" } else { "∩" }}{cave.letter} ",
    style: Style { color, bold: is_den },
  }

  if notes.ruled_out.has(cave) { return [name, Run { text: "searched", style: label_style }] }

  now = notes.suspicion(cave)
  next = now + notebook.weight_on(cave, clues)
  [name] + bar(now, next, certainty, 14, color) + [Run { text: " {change(now, next)}" }]
}

// Lists each (landmark, mark). The camp and three cameras just fill the line.
fn covered_marks_line(covered: [(Run, Run)]) -> Line {
  if covered.is_empty() { return blank }
  var line: Line = [Run { text: "Under", style: label_style }]
  for (landmark, mark) in covered { line.extend([Run { text: " " }, landmark, mark]) }
  line
}

fn label(text: Str) -> Run { Run { text: text.pad_end(9), style: label_style } }

fn labeled(name: Str, text: Str) -> Line { [label(name), Run { text }] }

// A bar that's solid up to the smaller of `now` and `next`, and shaded from there to the larger.
// Any amount at all shows, and a bar is only full at `full`.
fn bar(now: Int, next: Int, full: Int, cells: Int, color: Color) -> List<Run> {
  (solid, shaded) = (bar_cells(min(now, next), full, cells), bar_cells(max(now, next), full, cells))
  [
    Run { text: "█".repeat(solid) + "▒".repeat(shaded - solid), style: Style { color } },
    Run { text: "·".repeat(cells - shaded), style: label_style },
  ]
}

fn bar_cells(amount: Int, full: Int, cells: Int) -> Int {
  if amount >= full { cells } else { (amount * (cells - 1)).ceil_div(full - 1) }
}

test bar_cells {
  0, 50, 10  => 0
  1, 50, 10  => 1
  49, 50, 10 => 9
  50, 50, 10 => 10
  90, 50, 10 => 10
}

fn change(now: Int, next: Int) -> Text {
  if now == next { "{now}" } else { "{now}→{next}" }
}
