// These tests run the real main on a fake terminal. Time is simulated, so waiting takes no time.
import random
import sockets { FakeSignals }
import system { FakeEnv, FakeLog, FakeStdin, FakeStdout }
import unix { FakeTerminal }
import extra/tui
import ./helpers/games { valley_1_raid, valley_1_way_out, winning_nights }
import ./helpers/reading { Screen, hue, is_in_valley, spot }
import ./helpers/steps { make_move, moves_in, random_night }
import ./winter { Winter }

with Env = FakeEnv.new(),
  Log = FakeLog.new(),
  Signals = FakeSignals.new(),
  Stdin = FakeStdin { input: [], stays_open: true },
  Stdout, Console = FakeStdout.new(),
  Terminal = FakeTerminal.new()

// Plays the program's output on a terminal emulator, and looks for `text` as it goes.
fn has_shown(text: Str) -> Bool {
  var screen = tui.Pane.new(80, 24, 0)
  for piece in Stdout.out.chunks(64) {
    _ = screen.push(piece)
    if screen.frame(0).text().contains(text) { return true }
  }

  false
}

test "q quits, and the terminal is put back" {
  // If the q were lost, the program would rightly keep running.
  run_as_written()
  Stdin.after(2s, "q")
  expect main() == 0 and Terminal.mode is :normal
  expect has_shown("JUST ENOUGH YETI")
}

test "Ctrl-C isn't a success" {
  run_as_written()
  Stdin.after(1s, "\x03")
  expect main() == 130
}

test "the terminal is put back after SIGTERM" {
  run_as_written()  // If the signal were lost, the program would rightly keep running.
  Signals.after(1s, :term)
  _ = main()
  expect Terminal.mode is :normal and Signals.exit_signal == :term
}

test "it says so if there's no terminal" {
  Terminal.attached = false
  expect main() == 1 and Log.lines.any(line => line.contains("can't use the terminal"))
}

test "lit spots can be told from dark ones, with color or without" {
  if each(true, false) { Env.vars["NO_COLOR"] = "1" }
  screen = last_screen(1, ["\r{valley_1_raid}\r\r\rwawawawadsdsdsds\r\r\r..."])
  [camp] = screen.glyphs("/").keys() else panic("the camp is on the screen")

  // The lantern has gone 3 steps, so the camp is dark, and the spot to its east is lit.
  expect not screen.lit_spots().has(camp) and screen.lit_spots().has(camp.step(:east))
}

test "a photo doesn't look like a print, with color or without" {
  run_as_written()
  if each(true, false) { Env.vars["NO_COLOR"] = "1" }
  Env.arguments = ["--seed", "1"]
  Stdin.after(1s, "\r{valley_1_way_out}aawawawaw")
  Stdin.after(2s, "qy")
  expect main() == 0 and has_shown("⇐A←A")
}

// Plays a valley from its opening rules, with a pause before each piece of typing. Returns every
// screen that was drawn, as the terminal shows it.
fn play(seed: u32, typing: [(Duration, Text)]) -> List<Screen> {
  run_as_written()
  Env.arguments = ["--seed", "{seed}"]
  Stdout.out = []
  var time = 0s
  for (pause, piece) in typing {
    time += pause
    Stdin.after(time, piece)
  }

  Stdin.after(time + 1s, "\x03")
  expect main() == 130

  // Each screen ends by telling the terminal that it's complete.
  var terminal = tui.Pane.new(80, 24, 0), screens = List<Screen>(), rest = Stdout.out[..]
  while rest.cut_bytes("\x1b[?2026l") is (drawing, some(later)) {
    _ = terminal.push(drawing)
    screens.push(Screen(terminal.frame(0)))
    rest = later
  }

  screens
}

fn screens_of(seed: u32, pieces: [Text], pause: Duration = 10ms) -> List<Screen> {
  play(seed, pieces.map(piece => (pause, piece)))
}

fn last_screen(seed: u32, pieces: [Text], pause: Duration = 10ms) -> Screen {
  screens_of(seed, pieces, pause).last() else panic("the game opens with its rules")
}

// These have 16 colors, as long as COLORTERM, TMUX and NO_COLOR aren't set.
const plain_terminals: List<Text> = ["xterm", "screen", "linux"]

test "with 16 colors, prints that point home can be read on the round, at night and in the morning" {
  Env.vars["TERM"] = each(plain_terminals)
  screen = last_screen(1, ["\r{valley_1_raid}", each("", "\r\r")])
  expect screen.contains("⌂E ▒▒············ 0→4")
  expect screen.at(spot(13, 10)) == "→E" and screen.at(spot(14, 11)) == "→E"
}

// In valley 1154, these nights get cave F searched, and move the camp onto an old photo's spot.
const to_night_4 = "\rssssssssssssd wwwwwww a wwwww\r\r\r"
  + "sssdssssssssa wwwwwwwwwww\r\r\r"
  + "ssssdssssda wwww a wwww\r\r\r"

test "with 16 colors, a searched cave, rock, ice and a faint mark can be read" {
  Env.vars["TERM"] = each(plain_terminals)
  night = last_screen(1154, [to_night_4])
  expect night.contains("Night 4 of 12")
  expect night.at(spot(11, 15)) == "×F" and night.at(spot(7, 1)) == "::"
  expect night.at(spot(17, 1)) == "==" and night.at(spot(12, 2)) == "~b"
  expect last_screen(1154, [to_night_4, "m"]).at(spot(11, 15)) == "×F"
}

test "with 16 colors, ice can be read on the rules page" {
  Env.vars["TERM"] = each(plain_terminals)
  rules = last_screen(1, [])
  row = rules.text.lines().find_where(line => line.starts_with("="))
    else panic("the legend has ice")
  expect rules.cells(row)[..2].all(cell => cell.symbol == '=' and cell.look.is_readable())
}

fn expect_apart(these: [Int], those: [Int]) {
  expect not Set.of(these.map(hue)).has_any(Set.of(those.map(hue)))
}

// Every symbol can be read, apart from the cliffs' shading. In the valley, whatever a player goes
// by has colors of its own.
fn expect_clear(screen: Screen) {
  for row in 0..screen.runs.size {
    for column, cell in screen.cells(row) {
      is_cliff = cell.symbol == '▒' and is_in_valley(column, row)
      expect cell.symbol == ' ' or is_cliff or cell.look.is_readable()
    }
  }

  if not screen.contains("Suspicion (search") or screen.contains("Give up") { return }
  squares = screen.squares().values()
  lit = squares.filter(square => square.look.is_reversed)
  unlit = squares.filter(square => not square.look.is_reversed)
  expect_apart(lit.map(square => square.look.paper), unlit.map(square => square.look.paper))

  // These begin the glyphs of plain snow, the round and a camera's view.
  [snow, round, camera_view] = [" ", "·", "*"].map(start => {
    unlit.filter(square => square.glyph.starts_with(start)).map(square => square.look.paper)
  }) else panic("there are three")

  expect_apart(snow, round + camera_view)
  expect_apart(round, camera_view)

  den = (screen.text.cut_text("⌂").1 else panic("the panel names the den"))[..1]
  marks = squares.filter(square => "↑→↓←~".contains("{square.glyph.char_list()[0]}"))
  expect_apart(
    marks.filter(mark => mark.glyph.upper_ascii().ends_with(den)).map(mark => mark.look.ink),
    marks.filter(mark => not mark.glyph.upper_ascii().ends_with(den)).map(mark => mark.look.ink),
  )
}

// Looks at the map, both pages of rules and the question about giving up. Then it sleeps, and
// looks at the morning before and after its replay.
const look_and_sleep: List<Text> = ["m", "m?", " ", "\rq", "n", "\r", "\r", "\r"]

// The keys for a winter of random nights.
fn random_winter(seed: u32) -> List<Text> {
  var game = Winter.new(seed), rng = random.new(seed), pieces: List<Text> = ["\r"]
  while game.ending is none {
    legs = random_night(game, edit rng)
    for move in moves_in(legs.join("")) {
      if game.time_left > 0 { make_move(edit game, move) }
    }

    _ = game.sleep()
    pieces.extend(legs + look_and_sleep)
  }

  pieces
}

test "every screen of a random winter is clear, with 16 colors or 256" (seed: u32) {
  set_time_limit(120s)
  for terminal in ["xterm", "xterm-256color"] {
    Env.vars["TERM"] = terminal
    screens = screens_of(seed, random_winter(seed))
    for screen in screens { expect_clear(screen) }
    expect screens[screens.size - 1].contains("try this valley again")
  }
}

test "every screen of a long winter is clear, with 16 colors or 256" {
  set_time_limit(120s)
  Env.vars["TERM"] = each("xterm", "xterm-256color")
  var pieces: List<Text> = ["\r"]
  for keys in winning_nights.lines() {
    pieces.extend(keys.char_list().map(key => "{key}"))
    pieces.extend(look_and_sleep)
  }

  screens = screens_of(1, pieces)
  for screen in screens { expect_clear(screen) }
  expect screens[screens.size - 1].contains("SPRING!")
}

test "their map shows the camp over an old photo, which still counts, and shows once it moves on" {
  (name, value) = each(("TERM", "xterm"), ("TERM", "xterm-256color"), ("NO_COLOR", "1"))
  Env.vars[name] = value
  map = last_screen(1154, [to_night_4, "m"])
  expect map.at(spot(13, 6)) == "/\\"
  expect map.at(spot(13, 3)) == "⇓E" and map.at(spot(12, 10)) == "⇓F"
  expect map.contains("with 50 clues") and map.contains("∩E █████········· 18\n")

  next_map = last_screen(1154, [to_night_4, "mm\ry\r\rm"])
  expect next_map.contains("Night 5 of 12")
  expect next_map.at(spot(13, 5)) == "/\\" and next_map.at(spot(13, 6)) == "⇓E"
}

// Expects her at this spot, with this much of the dark left.
fn expect_yeti(screen: Screen, x: Int, y: Int, dark: Int) {
  expect screen.at(spot(x, y)) == "ÖÖ" and screen.dark() == dark
}

test "an arrow whose bytes arrive apart steps its own way" {
  (last, x, y) = each(("A", 18, 13), ("B", 18, 15), ("C", 19, 14), ("D", 17, 14))
  middle = each("[", "O")
  (front, back) = each(("\x1b{middle}", "{last}"), ("\x1b", "{middle}{last}"))
  expect_yeti(last_screen(1, ["\rw", front, back], pause: each(80ms, 300ms, 2s)), x, y, dark: 58)
}

test "a capital that doesn't end an arrow is still a letter" {
  screen = last_screen(1, [each("\rw", "\rw\x1b", "\rw["), "D"], pause: 300ms)
  expect_yeti(screen, 19, 14, dark: 58)
}

test "an arrow whose last byte is late turns the rules' page, and Esc alone closes them" {
  expect last_screen(1, ["\x1b[", "C"], pause: 300ms).contains("THE NIGHT WATCH")
  expect_yeti(last_screen(1, ["\x1b[", "C", "\x1b"], pause: 300ms), 18, 15, dark: 60)
}

test "on every screen, an arrow that arrives in pieces does just what a whole one does" {
  set_time_limit(120s)

  // The rules, the night, the map, both questions and the morning.
  place = each("", "\rw", "\rwm", "\rwq", "\r\r", "\rws\r\r")
  (middle, last) = (each("[", "O"), each("A", "B", "C", "D"))
  arrow = "\x1b{middle}{last}"
  whole = last_screen(1, ["{place}{arrow}"]).text
  expect last_screen(1, ["{place}\x1b{middle}", last], pause: 2s).text == whole
  expect last_screen(1, ["{place}\x1b", middle, last], pause: 20ms).text == whole

  // An Esc that's well ahead of the rest has acted by itself too.
  expect last_screen(1, ["{place}\x1b", middle, last], pause: 80ms).text
    == last_screen(1, ["{place}\x1b{arrow}"]).text
}

test "Esc by itself acts within 60 ms" {
  screens = play(1, [(1s, "\x1b"), (60ms, "\x03")])
  expect screens[screens.size - 1].contains("Night 1 of 12")
}

table Pause | length: Duration {
  instant   | 0s
  short     | 20ms
  late      | 80ms
  long      | 2s
}

table Middle | text: Str {
  bracket    | "["
  letter     | "O"
}

table Last | text: Str {
  a        | "A"
  b        | "B"
  c        | "C"
  d        | "D"
}

// An arrow with a pause before each of its bytes, or one of those bytes or another key by itself.
type Typed =
  | arrow(Pause, Pause, Middle, Pause, Last)
  | escape
  | middle(Middle)
  | last(Last)
  | wait
  | unknown_key

test "however keys are spaced, just the arrows are read as arrows" (keys: List<Typed>) {
  set_time_limit(120s)
  var typing: List<(Duration, Text)> = [(1s, "\rw")]
  for key in keys {
    typing.extend(match key {
      :arrow(first, second, middle, third, last) => [
        (first.length, "\x1b"),
        (second.length, middle.text),
        (third.length, last.text),
      ]
      :escape => [(2s, "\x1b")]
      :middle(middle) => [(2s, middle.text)]
      :last(last) => [(2s, last.text)]
      :wait => [(2s, ".")]
      :unknown_key => [(2s, "\x1b[99~")]
    })
  }

  // The same steps and waits, in small letters.
  var plain = "\rw"
  for at in 1..typing.size {
    is_arrow = at >= 2 and typing[at - 2].1 == "\x1b" and typing[at - 1].1 is "[" | "O"
    plain.add(match typing[at].1 {
      "A" => if is_arrow { "w" } else { "a" }
      "B" if is_arrow => "s"
      "C" if is_arrow => "d"
      "D" => if is_arrow { "a" } else { "d" }
      "." => "."
      else => ""
    })
  }

  screens = play(1, typing)
  expect screens[screens.size - 1].text == last_screen(1, [plain]).text
}

test "Backspace undoes on a terminal that sends it as Ctrl-H" {
  Env.vars["TERM"] = each("vt100", "xterm-256color")
  expect_yeti(last_screen(1, ["\rw.", "\x08"]), 18, 14, dark: 59)
  dusk = last_screen(1, ["\rw.", "\x08\x08"])
  expect_yeti(dusk, 18, 15, dark: 60)
  expect last_screen(1, ["\rw.", "\x08\x08\x08"]).text == dusk.text
}
