// What each key does, on each screen and in each question, and how the game fits the terminal.
import random
import ./helpers/checking { expect_fair_warning }
import ./helpers/games { bare_raid }
import ./helpers/playing { idle_night, in_bare_valley, in_valley, sleep_question, to_next_night }
import ./helpers/reading { Screen }
import ./helpers/steps { key_for }
import ./main { last_screen }
import ./winter { Gait, Winter }

test "the arrows, WASD and HJKL all walk" {
  expect in_bare_valley().press("ddwwas")
    == in_bare_valley().press(each("llkkhj", "\x1b[C\x1b[C\x1b[A\x1b[A\x1b[D\x1b[B"))
}

test "Space takes out the broom, and puts it away" {
  expect in_bare_valley().press("dd d").contains("⌂G→f~gÖΨ")
  expect in_bare_valley().press("dd d d").contains("⌂G→f~g→fÖÖ")
}

test "each night begins with the broom put away" {
  expect in_bare_valley().press(" ").contains("SWEEPING")
  expect in_bare_valley().press(" " + idle_night).contains("Broom    put away")
}

test "Enter sleeps in the den, and elsewhere says why not" {
  expect in_bare_valley().press("da\r").contains("Morning 1 of 12")
  expect in_bare_valley().press("d\r").contains("only sleep in your den")
  expect not in_bare_valley().press("d\rd").contains("only sleep in your den")
}

test "Enter asks before it sleeps through a night, however often it's pressed" {
  asked = "\r".repeat(5)
  expect in_valley(1).press(asked).contains(each("Night 1 of 12", sleep_question))
  expect in_valley(1).press(asked + "n") == in_valley(1).look()
  expect in_valley(1).press(asked + "n").contains("Dark     ████████████ 60")
  expect in_valley(1).press(asked + "nwu\r").contains(sleep_question)
  morning = in_valley(1).press(asked + "nwu\ry\r")
  expect morning.contains("Morning 1 of 12") and morning.contains("Interest 50→30")
  expect morning.contains("Larder   1")
}

test "an Enter too many after the replay doesn't starve her, and the warning stays in view" {
  expect in_valley(1).press(idle_night + "\r").contains(each(sleep_question, "You'll starve"))
  expect in_valley(1).press(idle_night + "\r\x1b") == in_valley(1).press(idle_night)
  expect in_valley(1).press(idle_night + "\r\x1b\ry\r").contains("STARVED OUT")
}

test "the question about sleeping covers nothing, and leaves the broom and the map as they were" {
  before = each(" ", "m", "du m", bare_raid + to_next_night)

  // It takes a blank line, and only the list of keys on the last line changes with it.
  asking = in_bare_valley().press(before + "\r").text.replace(sleep_question, "")
  expect asking.lines()[..23] == in_bare_valley().press(before).text.lines()[..23]
  expect in_bare_valley().press(before + "\rd um" + each("n", "\x1b"))
    == in_bare_valley().press(before)
}

test "a step that was refused doesn't count as one" {
  // Valley 4's den has a cliff to its north.
  expect in_valley(4).press("w").contains("go around that")
  expect in_valley(4).press("w\r").contains(sleep_question)
}

test "once she has taken a step, Enter sleeps at once" {
  screen = in_valley(1).press("ws\r")
  expect screen.contains("Morning 1 of 12") and not screen.contains(sleep_question)
}

// Enter comes up most, and a step is often taken back or retraced.
const stray_keys = "\r\r\r\r\r\ryyyn\x1bwsuu. m?q"

// Each key is judged by the screen that it's pressed on, which is sometimes too small for the game.
test "a night ends only by a key that means it, on a screen that warns of any loss" (seed: u32) {
  set_time_limit(120s)
  var player = in_valley(seed), rng = random.new(seed), are_steps = List<Bool>()
  for _ in 0..60 {
    if player.app.winter.ending is not none { return }
    (key, columns) =
      (stray_keys.chars.list()[rng.below(stray_keys.size)], if rng.chance(0.1) { 79 } else { 80 })
    game = player.app.winter

    // A session that has quit reads no more keys, so each key gets a new one.
    player.session = ui.Session.new((columns, 24))
    before = player.look()
    after = player.press("{key}")

    is_night = before.contains("Night {game.night + 1} of") and not before.contains("Give up")
    is_asked = is_night and before.contains(sleep_question)
    has_stepped = are_steps.has(true)
    has_slept = player.app.winter.night != game.night or player.app.winter.ending is not none
    expect has_slept == match key {
      '\r' => is_night and has_stepped and game.can_end_night()
      'y' => is_asked
      else => false
    }

    if has_slept { expect_fair_warning(before, player.app.winter) }
    if is_night and key != '?' {
      expect after.contains(sleep_question)
        == if is_asked { key is not 'y' | 'n' | '\x1b' } else { key == '\r' and not has_stepped }
    }

    // There's an entry for each of tonight's steps and waits that she hasn't taken back.
    if has_slept {
      are_steps.clear()
    } else if player.app.winter.time_left < game.time_left {
      are_steps.push(key != '.')
    } else if player.app.winter.time_left > game.time_left {
      _ = are_steps.pop()
    }

    // The night waits for her answer.
    if is_asked and key is not 'y' | 'n' | '\x1b' | '?' | 'q' { expect after == before }
  }
}

test "a wait takes one pace, even with the broom out, and undo takes it back" {
  expect in_bare_valley().press(each("dd.", "dd .")).contains(each(" 57\n", "⌂G→fÖ"))
  expect in_bare_valley().press("dd..u") == in_bare_valley().press("dd.")
  expect in_bare_valley().press("dd.m.") == in_bare_valley().press("dd..")
  expect in_bare_valley().press(".".repeat(61)).contains("isn't enough night left")
}

test "a wait doesn't count as a step when Enter decides whether to ask" {
  expect in_bare_valley().press(each(".", ".du.", ".".repeat(60)) + "\r").contains(sleep_question)
  expect in_bare_valley().press(each(".da", "d.a.") + "\r").contains("Morning 1 of 12")
  expect in_bare_valley().press(".\r.n") == in_bare_valley().press(".")
}

test "the last morning stays on the screen until she starts again" {
  lost = idle_night.repeat(4)
  expect in_bare_valley().press(lost).contains("STARVED OUT")
  expect in_bare_valley().press(lost + "r").contains("valley 1 ")
    and in_bare_valley().press(lost + "r").contains("Night 1 of")
  expect in_bare_valley().press(lost + "n").contains("valley 2 ")
}

test "the valley after the last one is valley 0" {
  var player = in_valley(4294967295)
  expect player.press(idle_night.repeat(2)).contains("STARVED OUT")
  next = player.press("n")
  expect next.contains("valley 0 ")
    and next.contains("Night 1 of 12")
    and next == in_valley(0).look()
}

test "undo takes back steps, with their prints, photos and loot" {
  there = "wwwdddsddddddd"
  expect in_bare_valley().press(there).contains("You've stolen")
  expect in_bare_valley().press(there + "u".repeat(there.size + each(0, 3)))
    == in_bare_valley().look()
  expect in_bare_valley().press("ddd\x7f") == in_bare_valley().press("dd")
}

test "until dawn, the keys take just the steps that they name, less those taken back" (seed: u32) {
  set_time_limit(120s)
  var player = in_valley(seed), rng = random.new(seed)
  var game = player.app.winter, earlier = List<Winter>(), gait = Gait.walking
  while game.time_left > 0 {
    // The broom is soon put away, so that a night has many steps.
    match rng.below(if gait is :sweeping { 4 } else { 8 }) {
      0 => {
        _ = player.press(" ")
        gait = if gait is :walking { :sweeping } else { :walking }
      }
      1 => {
        _ = player.press("u")
        if earlier.pop() is some(before) { game = before }
      }
      else => {
        heading = Heading.all[rng.below(4)]
        _ = player.press("{key_for(heading)}")
        earlier.push(game)
        game.step(heading, gait) catch _ { _ = earlier.pop() }
      }
    }

    expect player.app.winter.traces == game.traces
    expect (player.app.winter.yeti, player.app.winter.time_left) == (game.yeti, game.time_left)
  }
}

test "undo doesn't reach back past a morning" {
  expect in_bare_valley().press("da" + to_next_night + "u")
    == in_bare_valley().press("da" + to_next_night)
}

fn quits_after(keys: Str) -> Bool {
  var player = in_bare_valley()
  _ = player.press(keys)
  player.session.has_quit()
}

test "q asks first if there's a winter to lose" {
  expect quits_after("q") and quits_after("dqy") and quits_after(idle_night.repeat(2) + "q")
  expect not quits_after("dq") and not quits_after("dqny")
  expect in_bare_valley().press("dqddn") == in_bare_valley().press("d")
}

test "the letter keys work with Caps Lock on" {
  there = "WWAWAWAWAWA"
  expect in_valley(1).press(there) == in_valley(1).press("wwawawawawa")
  expect in_valley(1).press(there + "U") == in_valley(1).press("wwawawawaw")
  expect in_valley(1).press(there + "UM").contains("The scientists' map")
  expect in_valley(1).press(there + "UMQ").contains("Give up this winter?")
  expect in_valley(1).press(there + "UMQN") == in_valley(1).press(there + "UM")
  expect in_valley(1).press(idle_night + "\r\x1b\rY\r").contains("STARVED OUT")
}

// The keys that lead to each screen and question.
table Place      | keys: Str      | columns: Int {
  night          | "dd"           | 80
  map            | "ddm"          | 80
  rules          | "dd?"          | 80
  watch_rules    | "dd? "         | 80
  quit_question  | "ddq"          | 80
  sleep_question | "\r"           | 80
  replay         | "da\r"         | 80
  morning        | "da\r\r"       | 80
  last_morning   | "\ry\r\r\ry\r" | 80
  too_narrow     | ""             | 79
}

// Returns the screen, and whether the game has quit.
fn outcome(place: Place, key: Char) -> (Screen, Bool) {
  var player = in_bare_valley()
  player.session.resize((place.columns, 24))
  screen = player.press("{place.keys}{key}")
  (screen, player.session.has_quit())
}

test "a capital does just what its small letter does, on every screen" {
  set_time_limit(120s)
  place = each(Place.all)
  for capital in "ABCDEFGHIJKLMNOPQRSTUVWXYZ".chars {
    expect outcome(place, capital) == outcome(place, capital.lower_ascii())
  }
}

test "the two bytes that terminals send for Backspace do the same, on every screen" {
  place = each(Place.all)
  expect outcome(place, '\x08') == outcome(place, '\x7f')
}

test "Backspace undoes on a terminal that sends it as Ctrl-H" with main {
  Env.vars["TERM"] = each("vt100", "xterm-256color")
  last_screen(1, ["\rw.", "\x08"]).expect_yeti(18, 14, dark: 59)
  at_dusk = last_screen(1, ["\rw.", "\x08\x08"])
  at_dusk.expect_yeti(18, 15, dark: 60)
  expect last_screen(1, ["\rw.", "\x08\x08\x08"]).text == at_dusk.text
}

test "a terminal that's too small says so, and the game waits" {
  var player = in_bare_valley()
  player.session.resize(each((79, 24), (80, 23)))
  expect player.press("dd").contains("needs 80 by 24")
  player.session.resize((120, 40))
  expect player.look().contains("you're in it")
}

test "a larger terminal has the same text, in its middle" {
  var player = in_valley(1)
  usual = player.look().text.trim_end().lines().map(line => "{line}")
  player.session.resize((100, 30))
  moved = usual.map(line => "\n" + (" ".repeat(10) + line).trim_end()).join("")
  expect player.look().text.trim_end() == "\n\n" + moved
}

type Choices = List<u8> where it.size <= 60

// A panic in the view would fail this.
test "any keys leave a whole screen, with nothing cut off" (seed: u32, choices: Choices) {
  set_time_limit(120s)
  var player = in_valley(seed)
  keys = [
    "wwww",
    "dddd",
    "ssss",
    "aaaa",
    "da".repeat(30),
    "...",
    " ",
    "\r",
    "\r\r",
    "\ry",
    "u",
    "m",
    "?",
    "n",
    "r",
  ]
  for choice in choices {
    screen = player.press(keys[choice % keys.size])
    expect screen.contains("q quit") and not screen.contains("…")
  }
}
