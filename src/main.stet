// Just Enough Yeti
//
// Runs the game on the terminal until the player quits.
import cli
import io
import screen_io { ScreenIo }
import terminal
import extra/term_ui as ui
import ./app { App }
import ./keyboard { Arrows, MendedScreen, Mender }
import ./view

// A seed that's picked at random is below this, so that it's short enough to pass on.
const random_seeds = 100_000

// Leave enough footprints to keep an expedition in your valley, and too few to show it your den.
data Options {
  seed: u32?,  // play the valley with this number
}

Options is cli.Cli { seed as "--seed N" }

// How long the program has to finish after a signal such as SIGTERM.
const time_to_stop = 5s

// The game only reads single keys, so Esc is never the start of Alt and a letter.
const ui_options = ui.Options { uses_mouse: false, uses_alt: false }

// Takes over the terminal, runs the view until it ends, and then puts the terminal back.
fn run_on_screen(edit app: App) -> ui.Ending {
  (ending, received) = terminal.full_screen(time_to_stop, screen => with ScreenIo = screen.io() {
    palette = ScreenIo.palette()
    with Arrows = Mender {}, ScreenIo = MendedScreen {} {
      ui.run(edit app, ui_options, (edit draft, edit provider) => with ui.View = edit provider {
        view.show(edit draft, palette)
      })
    }
  })

  // If a signal stopped the program, it exits by that signal once main has returned.
  if received is some(signal) { Signals.exit_with_signal(signal) }
  ending
}

fn main() -> u8 {
  options = cli.read<Options>("yeti") catch e { return cli.report(e) }
  var app = App.new(options.seed else u32(Random.below(random_seeds)))
  app.help_page = :basics
  ending = run_on_screen(edit app) catch e {
    return io.report(1, "yeti: can't use the terminal: {e}")
  }

  match ending {
    :quit => 0
    :interrupted => 130  // as a shell reports Ctrl-C
  }
}
