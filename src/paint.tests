// The colors that a terminal shows, whether it has 256, 16 or none.
import random
import ./helpers/games {
  searching_nights, two_raids, valley_1_raid, valley_1_way_out, winning_nights,
}
import ./helpers/playing { through }
import ./helpers/reading { Screen, hue, is_in_valley, spot }
import ./helpers/steps { make_move, moves_in, random_night }
import ./main { has_shown, last_screen, screens_of }
import ./winter { Winter }

with main

test "lit spots can be told from dark ones, with color or without" {
  if each(true, false) { Env.vars["NO_COLOR"] = "1" }
  screen = last_screen(1, ["\r", through(two_raids), "..."])
  [camp] = screen.glyphs("/").keys() else panic("the camp is on the screen")

  // The lantern has gone 3 steps, so the camp is dark, and the spot to its east is lit.
  expect not screen.lit_spots().has(camp) and screen.lit_spots().has(camp.step(:east))
}

test "a photo doesn't look like a print, with color or without" {
  run_as_written()
  if each(true, false) { Env.vars["NO_COLOR"] = "1" }
  Env.arguments = ["--seed", "1"]
  Stdin.after(1s, "\r{valley_1_way_out}aawawawaw")
  Stdin.after(2s, "qy")
  expect main.main() == 0 and has_shown("⇐A←A")
}

// Each row has a spot, its glyph, its (ink, paper) with 256 colors and with 16, and whether it's
// lit.
const sighting_colors = [
  (spot(17, 12), "ÖÖ", (19, 228), (4, 11), true),
  (spot(17, 11), "☼↓", (130, 220), (5, 11), true),
  (spot(18, 11), "⇑C", (90, 228), (5, 11), true),
  (spot(17, 13), "↓E", (160, 226), (1, 11), true),
  (spot(15, 11), "==", (74, 228), (12, 11), true),
  (spot(16, 12), "/\\", (16, 228), (0, 11), true),
  (spot(18, 14), "↓E", (160, 218), (1, 10), false),
]

test "each thing in the light has its own colors, with 256 and with 16" {
  has_256 = each(true, false)
  Env.vars["TERM"] = if has_256 { "xterm-256color" } else { "xterm" }
  screen = last_screen(1, ["\r", through(two_raids), "wwaw"])
  expect screen.contains("You've been seen!")
  squares = screen.squares()
  for (place, glyph, with_256, with_16, is_lit) in sighting_colors {
    look = squares[place].look
    expect squares[place].glyph == glyph and look.is_reversed == is_lit
    expect (look.ink, look.paper) == if has_256 { with_256 } else { with_16 }
  }
}

// These have 16 colors, as long as COLORTERM, TMUX and NO_COLOR aren't set.
const plain_terminals: List<Text> = ["xterm", "screen", "linux"]

test "with 16 colors, prints that point home can be read on the round, at night and in the morning" {
  Env.vars["TERM"] = each(plain_terminals)
  screen = last_screen(1, ["\r{valley_1_raid}", each("", "\r\r")])
  expect screen.contains("⌂E ▒▒············ 0→4")
  expect screen.at(spot(13, 10)) == "→E" and screen.at(spot(14, 11)) == "→E"
}

test "with 16 colors, a searched cave, rock, ice and a faint mark can be read" {
  Env.vars["TERM"] = each(plain_terminals)
  night = last_screen(1154, ["\r", through(searching_nights)])
  expect night.contains("Night 4 of 12")
  expect night.at(spot(11, 15)) == "×F" and night.at(spot(7, 1)) == "::"
  expect night.at(spot(17, 1)) == "==" and night.at(spot(12, 2)) == "~b"
  expect last_screen(1154, ["\r", through(searching_nights), "m"]).at(spot(11, 15)) == "×F"
}

test "with 16 colors, ice can be read on the rules page" {
  Env.vars["TERM"] = each(plain_terminals)
  rules = last_screen(1, [])
  row = rules.text.lines().find_where(line => line.starts_with("="))
    else panic("the legend has ice")
  expect rules.cells(row)[..2].all(cell => cell.symbol == '=' and cell.look.is_readable())
}

fn expect_apart(these: [Int], those: [Int]) {
  expect not Set.of(these.map(hue)).has_any(Set.of(those.map(hue)))
}

// Every symbol can be read, apart from the cliffs' shading. In the valley, whatever a player goes
// by has colors of its own.
fn expect_clear(screen: Screen) {
  for row in 0..screen.runs.size {
    for column, cell in screen.cells(row) {
      is_cliff = cell.symbol == '▒' and is_in_valley(column, row)
      expect cell.symbol == ' ' or is_cliff or cell.look.is_readable()
    }
  }

  if not screen.contains("Suspicion (search") or screen.contains("Give up") { return }
  squares = screen.squares().values()
  lit = squares.filter(square => square.look.is_reversed)
  unlit = squares.filter(square => not square.look.is_reversed)
  expect_apart(lit.map(square => square.look.paper), unlit.map(square => square.look.paper))

  // These begin the glyphs of plain snow, the round and a camera's view.
  [snow, round, camera_view] = [" ", "·", "*"].map(start => {
    unlit.filter(square => square.glyph.starts_with(start)).map(square => square.look.paper)
  }) else panic("there are three")

  expect_apart(snow, round + camera_view)
  expect_apart(round, camera_view)

  den = (screen.text.cut_text("⌂").1 else panic("the panel names the den"))[..1]
  marks = squares.filter(square => "↑→↓←~".contains("{square.glyph.char_list()[0]}"))
  expect_apart(
    marks.filter(mark => mark.glyph.upper_ascii().ends_with(den)).map(mark => mark.look.ink),
    marks.filter(mark => not mark.glyph.upper_ascii().ends_with(den)).map(mark => mark.look.ink),
  )
}

// Looks at the map, both pages of rules and the question about giving up. Then it sleeps, and
// looks at the morning before and after its replay.
const look_and_sleep: List<Text> = ["m", "m?", " ", "\rq", "n", "\r", "\r", "\r"]

// The keys for a winter of random nights.
fn random_winter(seed: u32) -> List<Text> {
  var game = Winter.new(seed), rng = random.new(seed), pieces: List<Text> = ["\r"]
  while game.ending is none {
    legs = random_night(game, edit rng)
    for move in moves_in(legs.join("")) {
      if game.time_left > 0 { make_move(edit game, move) }
    }

    _ = game.sleep()
    pieces.extend(legs + look_and_sleep)
  }

  pieces
}

test "every screen of a random winter is clear, with 16 colors or 256" (seed: u32) {
  set_time_limit(120s)
  for terminal in ["xterm", "xterm-256color"] {
    Env.vars["TERM"] = terminal
    screens = screens_of(seed, random_winter(seed))
    for screen in screens { expect_clear(screen) }
    expect screens[screens.size - 1].contains("try this valley again")
  }
}

test "every screen of a long winter is clear, with 16 colors or 256" {
  set_time_limit(120s)
  Env.vars["TERM"] = each("xterm", "xterm-256color")
  var pieces: List<Text> = ["\r"]
  for keys in winning_nights.lines() {
    pieces.extend(keys.char_list().map(key => "{key}"))
    pieces.extend(look_and_sleep)
  }

  screens = screens_of(1, pieces)
  for screen in screens { expect_clear(screen) }
  expect screens[screens.size - 1].contains("SPRING!")
}
