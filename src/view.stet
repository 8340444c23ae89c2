// What the screen shows, and what each key does.
import extra/term_ui as ui
import extra/tui { Key, Run, Style }
import ./app { App }
import ./geometry { Heading }
import ./panel
import ./valley
import ./valley_view
import ./words

table keys_for(heading: Heading) -> [Key; 3] {
  :north => [:up, :char('w'), :char('k')]
  :east  => [:right, :char('d'), :char('l')]
  :south => [:down, :char('s'), :char('j')]
  :west  => [:left, :char('a'), :char('h')]
}

// This runs again after every key or timer, so it changes the state only inside a handler.
pub fn show(edit app: App) {
  game = app.winter
  preview = game.preview()
  header(app, "Night {game.night + 1} of {game.outlooks.size}")
  ui.row(height: :fixed(valley.height), gap: 1, () => {
    ui.canvas(width: :fixed(2 * valley.width), (edit frame) => {
      valley_view.draw_night(edit frame, game, preview.report.clues, app.gait)
    })

    ui.canvas(width: :fixed(panel.width), (edit frame) => {
      panel.draw_yeti(edit frame, game, app.gait)
      panel.draw_team(edit frame, game.team, game.den, preview.report.clues, preview.interest)
    })
  })

  ui.label(words.errand(game))
  ui.label(words.weather(game.tonight().snowfall), style: Style { dim: true })
  if words.warning(game, preview) is some(warning) {
    ui.label(warning, style: Style { color: :red, bold: true })
  }

  if app.refusal is some(refusal) {
    ui.label(words.refusal(refusal), style: Style { color: :yellow })
  }

  ui.spacer()

  for heading in Heading.all {
    for key in keys_for(heading) {
      if ui.is_pressed(key) { app.step(heading) }
    }
  }

  if ui.is_pressed(:char(' '), help: "broom") { app.toggle_broom() }
  if ui.is_pressed(:enter, help: "sleep") { app.sleep() }
  if ui.is_pressed(:char('q'), help: "quit") { ui.quit() }
  ui.key_help()
}

fn header(app: App, title: Str) {
  ui.styled_text([
    Run { text: "JUST ENOUGH YETI", style: Style { bold: true, color: :cyan } },
    Run { text: "  valley {app.seed}".pad_end(2 * valley.width - 15), style: Style { dim: true } },
    Run { text: title, style: Style { bold: true } },
  ])
}
