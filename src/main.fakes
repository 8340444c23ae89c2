// How a test plays the real main, on a fake terminal. Time is simulated, so waiting takes no time.
// A test gets these fakes by `with main`.
import sockets { FakeSignals }
import system { FakeEnv, FakeLog, FakeStdin, FakeStdout }
import unix { FakeTerminal }
import extra/tui
import ./helpers/reading { Screen }

with Env = FakeEnv.new(),
  Log = FakeLog.new(),
  Signals = FakeSignals.new(),
  Stdin = FakeStdin { input: [], stays_open: true },
  Stdout, Console = FakeStdout.new(),
  Terminal = FakeTerminal.new()

// Plays the program's output on a terminal emulator, and looks for `text` as it goes.
pub fn has_shown(text: Str) -> Bool {
  var screen = tui.Pane.new(80, 24, 0)
  for piece in Stdout.out.chunks(64) {
    _ = screen.push(piece)
    if screen.frame(0).text().contains(text) { return true }
  }

  false
}

// Plays a valley from its opening rules, with a pause before each piece of typing. Returns every
// screen that was drawn, as the terminal shows it.
pub fn play(seed: u32, typing: [(Duration, Text)]) -> List<Screen> {
  run_as_written()
  Env.arguments = ["--seed", "{seed}"]
  Stdout.out = []
  var time = 0s
  for (pause, piece) in typing {
    time += pause
    Stdin.after(time, piece)
  }

  Stdin.after(time + 1s, "\x03")
  expect main() == 130

  // Each screen ends by telling the terminal that it's complete.
  var terminal = tui.Pane.new(80, 24, 0), screens = List<Screen>(), rest = Stdout.out[..]
  while rest.cut_bytes("\x1b[?2026l") is (drawing, some(later)) {
    _ = terminal.push(drawing)
    screens.push(Screen(terminal.frame(0)))
    rest = later
  }

  screens
}

pub fn screens_of(seed: u32, pieces: [Text], pause: Duration = 10ms) -> List<Screen> {
  play(seed, pieces.map(piece => (pause, piece)))
}

pub fn last_screen(seed: u32, pieces: [Text], pause: Duration = 10ms) -> Screen {
  screens_of(seed, pieces, pause).last() else panic("the game opens with its rules")
}
