// What the screen shows, and what each key does.
import extra/term_ui as ui
import ./app { App }
import ./valley_view

// This runs again after every key or timer, so it changes the state only inside a handler.
pub fn show(edit app: App) {
  ui.label("JUST ENOUGH YETI  valley {app.seed}")
  ui.canvas((edit frame) => valley_view.draw(edit frame, app.valley))
  if ui.is_pressed(:char('q'), help: "quit") { ui.quit() }
  ui.key_help()
}
