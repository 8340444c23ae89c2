// These tests run the real main on a fake terminal. Time is simulated, so waiting takes no time.
import sockets { FakeSignals }
import system { FakeEnv, FakeLog, FakeStdin, FakeStdout }
import unix { FakeTerminal }
import extra/tui

with Env = FakeEnv.new(),
  Log = FakeLog.new(),
  Signals = FakeSignals.new(),
  Stdin = FakeStdin { input: [], stays_open: true },
  Stdout, Console = FakeStdout.new(),
  Terminal = FakeTerminal.new()

// Plays the program's output on a terminal emulator, and looks for `text` as it goes.
fn has_shown(text: Str) -> Bool {
  var screen = tui.Pane.new(80, 24, 0)
  for piece in Stdout.out.chunks(64) {
    _ = screen.push(piece)
    if screen.frame(0).text().contains(text) { return true }
  }

  false
}

test "q quits, and the terminal is put back" {
  // If the q were lost, the program would rightly keep running.
  run_as_written()
  Stdin.after(2s, "q")
  expect main() == 0 and Terminal.mode is :normal
  expect has_shown("JUST ENOUGH YETI")
}

test "Ctrl-C isn't a success" {
  run_as_written()
  Stdin.after(1s, "\x03")
  expect main() == 130
}

test "the terminal is put back after SIGTERM" {
  run_as_written()  // If the signal were lost, the program would rightly keep running.
  Signals.after(1s, :term)
  _ = main()
  expect Terminal.mode is :normal and Signals.exit_signal == :term
}

test "it says so if there's no terminal" {
  Terminal.attached = false
  expect main() == 1 and Log.lines.any(line => line.contains("can't use the terminal"))
}

test "lit spots can be told from dark ones, with color or without" {
  run_as_written()
  if each(true, false) { Env.vars["NO_COLOR"] = "1" }
  Env.arguments = ["--seed", "1"]
  Stdin.after(1s, "\rwwawawawawasdsdsdsdsds\r\r\rwawawawadsdsdsds\r\r\r...")
  Stdin.after(2s, "\x03")
  expect main() == 130

  // This is the last screen before the terminal was put back.
  var screen = tui.Pane.new(80, 24, 0)
  _ = screen.push(Stdout.out.cut_bytes("\x1b[?1049l").0)
  frame = screen.frame(0)
  lines = frame.text().lines().map(line => "{line}")
  row = lines.find_where(line => line.contains("/\\")) else panic("the camp is on the screen")
  camp = lines[row].cut_text("/\\").0.char_count()
  is_lit = frame.runs()[row].flat_map(run => List.filled(run.text.char_count(), run.style.reverse))

  // The lantern has gone 3 steps, so the camp is dark, and the spot to its east is lit.
  expect not is_lit[camp] and is_lit[camp + 2]
}

test "a photo doesn't look like a print, with color or without" {
  run_as_written()
  if each(true, false) { Env.vars["NO_COLOR"] = "1" }
  Env.arguments = ["--seed", "1"]
  Stdin.after(1s, "\rwwawawawawaaawawawaw")
  Stdin.after(2s, "qy")
  expect main() == 0 and has_shown("⇐A←A")
}
