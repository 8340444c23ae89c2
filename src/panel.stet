// The gauges beside the valley: the yeti's night above, and the scientists' state of mind below.
import extra/tui { Color, Frame, Run, Style }
import ./almanac { longest_night }
import ./expedition { certainty, max_interest }
import ./notebook { Clue }
import ./valley { Cave }
import ./winter { Gait, Winter, appetite }

pub const width = 25

const label_style = Style { dim: true }
const forecast_nights = 3

fn label(text: Str) -> Run { Run { text: text.pad_end(9), style: label_style } }

// A bar that's solid up to the smaller of `now` and `next`, and shaded from there to the larger.
// Any amount at all shows, and a bar is only full at `full`.
fn bar(now: Int, next: Int, full: Int, cells: Int, color: Color) -> List<Run> {
  (solid, shaded) = (bar_cells(min(now, next), full, cells), bar_cells(max(now, next), full, cells))
  [
    Run { text: "█".repeat(solid) + "▒".repeat(shaded - solid), style: Style { color } },
    Run { text: "·".repeat(cells - shaded), style: label_style },
  ]
}

fn bar_cells(amount: Int, full: Int, cells: Int) -> Int {
  if amount >= full { cells } else { (amount * (cells - 1)).ceil_div(full - 1) }
}

test bar_cells {
  0, 50, 10  => 0
  1, 50, 10  => 1
  49, 50, 10 => 9
  50, 50, 10 => 10
  90, 50, 10 => 10
}

fn change(now: Int, next: Int) -> Text {
  if now == next { "{now}" } else { "{now}→{next}" }
}

pub fn draw_yeti(edit frame: Frame, game: Winter, gait: Gait) {
  steps_home = game.way_home().size
  spare_time = game.time_left - steps_home
  dark = bar(
    spare_time.clamp(0, longest_night),
    game.time_left,
    longest_night,
    12,
    if spare_time < 0 { :red } else { :blue },
  )
  home = if game.is_home() {
    "you're in it"
  } else {
    "{steps_home.with_noun("step", "steps")} away"
  }

  broom = if gait is :sweeping {
    Run { text: "SWEEPING", style: Style { reverse: true } }
  } else {
    Run { text: "put away" }
  }

  loot = if game.loot() > 0 { " +{game.loot()}" } else { "" }
  snowfalls =
    game.outlooks[game.night..].first_items(forecast_nights).map(each => "{each.snowfall}")
  later = if snowfalls.size > 1 { ", then {snowfalls[1..].join(", ")}" } else { "" }

  frame.put_row(0, 0, [label("Dark")] + dark + [Run { text: " {game.time_left}" }])
  frame.put_row(0, 1, [label("Den"), Run { text: home }])
  frame.put_row(0, 2, [label("Broom"), broom])
  frame.put_row(0, 3, [label("Larder"), Run { text: "{game.larder}{loot}, you eat {appetite}" }])
  frame.put_row(0, 4, [label("Snow"), Run { text: "{snowfalls[0]} cm{later}" }])
}

pub fn draw_sighting(edit frame: Frame, mark: Run) { frame.put_row(0, 5, [label("Seen on"), mark]) }

pub fn draw_sleeper(edit frame: Frame, larder: Int) {
  frame.put_row(0, 1, [label("Den"), Run { text: "z z Z" }])
  frame.put_row(0, 3, [label("Larder"), Run { text: "{larder}" }])
}

// Shows where the scientists stand in `game`, and where these clues and this `interest` would leave
// them.
pub fn draw_team(edit frame: Frame, game: Winter, clues: [Clue], interest: Int) {
  (team, den) = (game.team, game.den)
  boredom = Run { text: "-{game.tonight().boredom}/day", style: label_style }
  frame.put_row(0, 6, [
    label("Interest"),
    Run { text: change(team.interest, interest).pad_end(8) },
    boredom,
  ])
  mood: Color = if interest < max_interest / 4 { :red } else { :green }
  frame.put_row(0, 7, bar(team.interest, interest, max_interest, width - 1, mood))

  frame.put(0, 9, "Suspicion (search at {certainty})", label_style)
  for index, cave in Cave.all {
    color: Color = if cave == den { :red } else { :yellow }
    name = Run {
      text: "{if cave == den { "⌂" } else { "∩" }}{cave.letter} ",
      style: Style { color, bold: cave == den },
    }

    now = team.notebook.suspicion(cave)
    next = now + notebook.weight_on(cave, clues)
    gauge = if team.notebook.ruled_out.has(cave) {
      [Run { text: "searched", style: label_style }] + List<Run>()
    } else {
      bar(now, next, certainty, 14, color) + [Run { text: " {change(now, next)}" }]
    }

    frame.put_row(0, 10 + index, [name] + gauge)
  }
}

pub fn draw_alarm(edit frame: Frame, now: Int, next: Int) {
  frame.put_row(0, 8, [label("Alarm"), Run { text: change(now, next) }])
}

// This shares the alarm's line.
pub fn draw_lanterns(edit frame: Frame, count: Int) {
  frame.put(15, 8, count.with_noun("lantern", "lanterns"), Style {})
}

// Lists each (landmark, mark) on the last line. The camp and three cameras just fill it.
pub fn draw_covered_marks(edit frame: Frame, covered: [(Run, Run)]) {
  if covered.is_empty() { return }
  var line: List<Run> = [Run { text: "Under", style: label_style }]
  for (landmark, mark) in covered { line.extend([Run { text: " " }, landmark, mark]) }
  frame.put_row(0, 17, line)
}
