// What the screen shows, and what each key does.
import extra/term_ui as ui
import extra/tui { Key }
import ./app { App }
import ./geometry { Heading }
import ./valley
import ./valley_view
import ./words

table keys_for(heading: Heading) -> [Key; 3] {
  :north => [:up, :char('w'), :char('k')]
  :east  => [:right, :char('d'), :char('l')]
  :south => [:down, :char('s'), :char('j')]
  :west  => [:left, :char('a'), :char('h')]
}

// This runs again after every key or timer, so it changes the state only inside a handler.
pub fn show(edit app: App) {
  ui.label("JUST ENOUGH YETI  valley {app.seed}  night {app.winter.night + 1}")
  ui.canvas(height: :fixed(valley.height), (edit frame) => {
    valley_view.draw_night(edit frame, app.winter, app.gait)
  })

  ui.label("Dawn in {app.winter.time_left}  Larder {app.winter.larder} +{app.winter.loot()}")
  if app.refusal is some(refusal) { ui.text(words.refusal(refusal)) }
  ui.spacer()

  for heading in Heading.all {
    for key in keys_for(heading) {
      if ui.is_pressed(key) { app.step(heading) }
    }
  }

  if ui.is_pressed(:char(' '), help: "broom") { app.toggle_broom() }
  if ui.is_pressed(:enter, help: "sleep") { app.sleep() }
  if ui.is_pressed(:char('q'), help: "quit") { ui.quit() }
  ui.key_help()
}
