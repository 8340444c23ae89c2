// What the screen shows, and what each key does.
import colors { ColorSupport }
import extra/term_ui as ui
import extra/tui { Frame, Key, Run, Style }
import ./app { App }
import ./geometry { Heading }
import ./help
import ./morning { Morning }
import ./panel
import ./valley
import ./valley_view
import ./words

const screen_width = 80
const screen_height = 24
const replay_beat = 40ms

const quiet = Style { dim: true }
const urgent = Style { color: :red, bold: true }

table keys_for(heading: Heading) -> [Key; 3] {
  :north => [:up, :char('w'), :char('k')]
  :east  => [:right, :char('d'), :char('l')]
  :south => [:down, :char('s'), :char('j')]
  :west  => [:left, :char('a'), :char('h')]
}

// Every key is read through this, so that a letter works with Caps Lock on, and Backspace on a
// terminal that sends it as Ctrl-H.
fn is_pressed(key: Key, help: Str = "") -> Bool {
  ui.is_pressed(key, help: help)
    or (key is :char(letter) and ui.is_pressed(:char(letter.upper_ascii())))
    or (key is :backspace and ui.is_pressed(:char('h'), mods: :ctrl))
}

// This runs again after every key or timer, so it changes the state only inside a handler.
pub fn show(edit app: App, palette: ColorSupport) {
  ui.with_size((columns, rows) => {
    if columns < screen_width or rows < screen_height {
      ui.text(
        "The valley needs {screen_width} by {screen_height}, and this terminal is {columns} by {rows}."
      )
      quit_key(edit app)
      return ui.key_help()
    }

    margins = ((columns - screen_width) / 2, (rows - screen_height) / 2)
    ui.column(height: :fill, padding: margins, () => screen(edit app, palette))
  })

  if app.is_confirming_quit { quit_dialog(edit app) }
}

fn screen(edit app: App, palette: ColorSupport) {
  if app.help_page is some(page) {
    help.show(page, palette)
    if is_pressed(:enter, help: "play") or is_pressed(:escape) or is_pressed(:char('?')) {
      app.help_page = none
    }

    if is_pressed(:char(' '), help: page.other().title) or is_pressed(:left) or is_pressed(:right) {
      app.help_page = page.other()
    }
  } else {
    if app.morning is some(replay) {
      morning_screen(app, replay, palette)
      morning_keys(edit app)
    } else {
      night_screen(app, palette)
      if app.is_confirming_sleep { sleep_question_keys(edit app) } else { night_keys(edit app) }
    }

    if is_pressed(:char('?'), help: "help") { app.help_page = :basics }
  }

  quit_key(edit app)
  ui.spacer()
  ui.key_help()
}

fn quit_key(edit app: App) {
  if is_pressed(:char('q'), help: "quit") {
    if app.is_midwinter() { app.is_confirming_quit = true } else { ui.quit() }
  }
}

fn quit_dialog(edit app: App) {
  ui.dialog("quit", "Give up this winter? It isn't saved.", () => {
    if is_pressed(:char('y'), help: "quit") { ui.quit() }
    if is_pressed(:char('n'), help: "keep playing") or is_pressed(:escape) {
      app.is_confirming_quit = false
    }

    ui.key_help()
  })
}

fn board(seed: u32, title: Str, draw_valley: fn(edit Frame), draw_panel: fn(edit Frame)) {
  ui.styled_text([
    Run { text: "JUST ENOUGH YETI", style: Style { bold: true, color: :cyan } },
    Run { text: "  valley {seed}".pad_end(2 * valley.width - 15), style: quiet },
    Run { text: title, style: Style { bold: true } },
  ])
  ui.row(height: :fixed(valley.height), gap: 1, () => {
    ui.canvas(width: :fixed(2 * valley.width), (edit frame) => draw_valley(edit frame))
    ui.canvas(width: :fixed(panel.width), (edit frame) => draw_panel(edit frame))
  })
}

fn night_screen(app: App, palette: ColorSupport) {
  game = app.winter
  preview = game.preview()
  board(
    app.seed,
    "Night {game.night + 1} of {game.outlooks.size}",
    (edit frame) => if app.is_reading_map {
      valley_view.draw_map(edit frame, palette, game)
    } else {
      valley_view.draw_night(edit frame, palette, game, preview, app.gait)
    },
    (edit frame) => panel.draw_night(edit frame, palette, game, preview, app.gait),
  )

  // Every key still works while the map is up, so it only takes the weather's line.
  ui.label(words.errand(game), style: if game.must_bolt() { urgent } else { Style {} })
  if app.is_reading_map {
    ui.label(words.map_caption(game))
  } else {
    ui.label(words.weather(game.tonight().snowfall), style: quiet)
  }

  if words.warning(game, preview) is some(warning) { ui.label(warning, style: urgent) }

  // A dialog would cover the clues and the gauges that she's deciding by.
  if app.is_confirming_sleep {
    ui.label("Sleep through the night?", style: Style { bold: true, reverse: true })
  } else if app.refusal is some(refusal) {
    ui.label(words.refusal(refusal), style: Style { color: :yellow })
  }
}

fn night_keys(edit app: App) {
  for heading in Heading.all {
    for key in keys_for(heading) {
      if is_pressed(key) { app.step(heading) }
    }
  }

  if is_pressed(:char('.'), help: "wait") { app.wait() }
  if is_pressed(:char(' '), help: "broom") { app.toggle_broom() }
  if is_pressed(:enter, help: "sleep") { app.sleep_or_ask() }
  if is_pressed(:char('u'), help: "undo") or is_pressed(:backspace) { app.undo() }
  if is_pressed(:char('m'), help: "their map") { app.is_reading_map = not app.is_reading_map }
}

fn sleep_question_keys(edit app: App) {
  if is_pressed(:char('y'), help: "sleep") { app.sleep() }
  if is_pressed(:char('n'), help: "stay up") or is_pressed(:escape) {
    app.is_confirming_sleep = false
  }
}

fn morning_screen(app: App, replay: Morning, palette: ColorSupport) {
  (bedtime, after) = (replay.bedtime, app.winter)
  board(
    app.seed,
    "Morning {bedtime.night + 1} of {bedtime.outlooks.size}",
    (edit frame) => valley_view.draw_morning(edit frame, palette, replay),
    (edit frame) => panel.draw_morning(edit frame, replay, after),
  )

  if not replay.is_over() { return ui.label("The scientists set out...") }
  if words.bolting(bedtime) is some(mishap) { ui.label(mishap) }
  ui.label(words.findings(replay.report))
  ending = after.ending else return ui.label(words.camp_news(bedtime, replay.report, after))
  (headline, story) = words.verdict(ending)
  ui.label(
    headline,
    style: if ending is :spring { Style { color: :green, bold: true } } else { urgent },
  )
  ui.label(story)
}

fn morning_keys(edit app: App) {
  edit replay = app.morning else return
  if not replay.is_over() and ui.every("replay", replay_beat) { replay.advance() }

  if replay.is_over() and app.winter.ending is not none {
    if is_pressed(:char('r'), help: "try this valley again") { app = App.new(app.seed) }
    if is_pressed(:char('n'), help: "next valley") { app = App.new(app.seed +% 1) }
  } else if is_pressed(:enter, help: "go on") {
    app.go_on()
  }
}
