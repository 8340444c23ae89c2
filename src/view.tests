// A Session runs the view with no terminal.
import random
import ./helpers/games { bare_raid, bare_stroll, bare_way_back, bare_way_out }
import ./helpers/playing { idle_night, in_bare_valley, in_valley, sleep_question, to_next_night }
import ./helpers/reading { Screen }
import ./helpers/steps { key_for }
import ./winter { Gait, Winter }

test "the arrows, WASD and HJKL all walk" {
  expect in_bare_valley().press("ddwwas")
    == in_bare_valley().press(each("llkkhj", "\x1b[C\x1b[C\x1b[A\x1b[A\x1b[D\x1b[B"))
}

test "Space takes out the broom, and puts it away" {
  expect in_bare_valley().press("dd d").contains("⌂G→f~gÖΨ")
  expect in_bare_valley().press("dd d d").contains("⌂G→f~g→fÖÖ")
}

test "each night begins with the broom put away" {
  expect in_bare_valley().press(" ").contains("SWEEPING")
  expect in_bare_valley().press(" " + idle_night).contains("Broom    put away")
}

test "Enter sleeps in the den, and elsewhere says why not" {
  expect in_bare_valley().press("da\r").contains("Morning 1 of 12")
  expect in_bare_valley().press("d\r").contains("only sleep in your den")
  expect not in_bare_valley().press("d\rd").contains("only sleep in your den")
}

test "Enter asks before it sleeps through a night, however often it's pressed" {
  asked = "\r".repeat(5)
  expect in_valley(1).press(asked).contains(each("Night 1 of 12", sleep_question))
  expect in_valley(1).press(asked + "n") == in_valley(1).look()
  expect in_valley(1).press(asked + "n").contains("Dark     ████████████ 60")
  expect in_valley(1).press(asked + "nwu\r").contains(sleep_question)
  morning = in_valley(1).press(asked + "nwu\ry\r")
  expect morning.contains("Morning 1 of 12") and morning.contains("Interest 50→30")
  expect morning.contains("Larder   1")
}

test "an Enter too many after the replay doesn't starve her, and the warning stays in view" {
  expect in_valley(1).press(idle_night + "\r").contains(each(sleep_question, "You'll starve"))
  expect in_valley(1).press(idle_night + "\r\x1b") == in_valley(1).press(idle_night)
  expect in_valley(1).press(idle_night + "\r\x1b\ry\r").contains("STARVED OUT")
}

test "the question about sleeping covers nothing, and leaves the broom and the map as they were" {
  before = each(" ", "m", "du m", bare_raid + to_next_night)

  // It takes a blank line, and only the list of keys on the last line changes with it.
  asking = in_bare_valley().press(before + "\r").text.replace(sleep_question, "")
  expect asking.lines()[..23] == in_bare_valley().press(before).text.lines()[..23]
  expect in_bare_valley().press(before + "\rd um" + each("n", "\x1b"))
    == in_bare_valley().press(before)
}

test "a step that was refused doesn't count as one" {
  // Valley 4's den has a cliff to its north.
  expect in_valley(4).press("w").contains("go around that")
  expect in_valley(4).press("w\r").contains(sleep_question)
}

test "once she has taken a step, Enter sleeps at once" {
  screen = in_valley(1).press("ws\r")
  expect screen.contains("Morning 1 of 12") and not screen.contains(sleep_question)
}

test "a wait takes one pace, even with the broom out, and undo takes it back" {
  expect in_bare_valley().press(each("dd.", "dd .")).contains(each(" 57\n", "⌂G→fÖ"))
  expect in_bare_valley().press("dd..u") == in_bare_valley().press("dd.")
  expect in_bare_valley().press("dd.m.") == in_bare_valley().press("dd..")
  expect in_bare_valley().press(".".repeat(61)).contains("isn't enough night left")
}

test "a wait doesn't count as a step when Enter decides whether to ask" {
  expect in_bare_valley().press(each(".", ".du.", ".".repeat(60)) + "\r").contains(sleep_question)
  expect in_bare_valley().press(each(".da", "d.a.") + "\r").contains("Morning 1 of 12")
  expect in_bare_valley().press(".\r.n") == in_bare_valley().press(".")
}

test "she's warned before she starves, or is caught by the dawn" {
  expect not in_bare_valley().look().contains("starve")
  expect in_bare_valley().press(idle_night).contains("You'll starve")
  expect in_bare_valley().press("dddd" + "da".repeat(27)).contains("can't get home before dawn")
  expect in_bare_valley().press("dddd" + "da".repeat(28)).contains("Dawn!")
}

test "she's warned of the discovery that her tracks will bring, and then it's named" {
  expect not in_bare_valley().press(bare_raid).contains("walk into your den")
  second_night = bare_raid + to_next_night + bare_stroll
  expect in_bare_valley().press(second_night).contains("they'll walk into your den!")
  expect in_bare_valley().press(second_night + "\r\r").contains("DISCOVERED")
}

test "she's warned that the scientists will give up, and then it's named" {
  boredom: Size = each(49, 50)
  var player = in_bare_valley([0, 0], boredom)
  expect player.look().contains("they'll give up") == (boredom == 50)
  expect player.press("\ry\r").contains("ABANDONED") == (boredom == 50)
}

test "she isn't warned of starving if she has just enough, in the larder or in her arms" {
  var player = in_bare_valley([9; 4], boredom: 0)
  expect not player.press(idle_night + bare_way_out).contains("starve")
  screen = player.press(bare_way_back + to_next_night)
  expect screen.contains("Larder   2, you eat 2") and not screen.contains("starve")
}

test "she's warned as soon as the way home is longer than the night" {
  expect not in_bare_valley().press("dddd" + "da".repeat(26)).contains("can't get home")
  expect in_bare_valley().press("dddd" + "da".repeat(26) + "w").contains("can't get home")
}

test "the morning says when she has bolted, and what she dropped" {
  expect not in_bare_valley().press(bare_raid + "\r\r").contains("bolted")
  expect in_bare_valley().press("dddd" + "da".repeat(28) + "\r\r").contains("You bolted home.")
  expect in_bare_valley()
    .press(bare_way_out + "da".repeat(24) + "\r\r")
    .contains("dropped a tray of momos")
}

test "once dawn has caught her, the loot isn't counted, and she's warned if she'll starve" {
  caught = idle_night + bare_way_out + "da".repeat(24)
  expect in_bare_valley().press(caught + "\r\r").contains("STARVED OUT")
  screen = in_bare_valley().press(caught)
  expect screen.contains("Larder   1, you eat 2")
  expect screen.contains("Dawn!") and screen.contains("You'll starve")
}

test "she's warned if her bolt will lead them to the den" {
  caught = bare_raid + to_next_night + "ddddddddd" + "da".repeat(25) + "d"
  expect in_bare_valley().press(caught + "\r\r").contains("DISCOVERED")
  expect in_bare_valley().press(caught).contains("they'll walk into your den!")
}

test "their map doesn't hide a warning, or why a key did nothing" {
  expect in_bare_valley().press(idle_night + "m\ry\r").contains("STARVED OUT")
  expect in_bare_valley().press(idle_night + "m").contains("You'll starve")
  expect in_bare_valley().press("dm\r").contains("only sleep in your den")
}

test "the morning replays by itself, and then waits" {
  var player = in_bare_valley()
  expect player.press(bare_stroll + "\r").contains("The scientists set out")
  for _ in 0..100 {
    player.session.advance(replay_beat)
    _ = player.look()
  }

  expect player.look().contains("They find 9 fresh prints")
  expect player.press("\r").contains("Night 2 of 12")
}

test "the replay shows a print only once they've got to it" {
  var player = in_bare_valley()
  player.hurry(bare_stroll)
  player.app.sleep()
  edit replay = player.app.morning else panic("she slept")
  while not replay.is_over() {
    replay.advance()
    passed = replay.reached_so_far().filter(spot => replay.dusk.traces.marks.has(spot))
    expect replay.clues_so_far().map(clue => clue.evidence.spot) == passed
  }
}

test "the last morning stays on the screen until she starts again" {
  lost = idle_night.repeat(4)
  expect in_bare_valley().press(lost).contains("STARVED OUT")
  expect in_bare_valley().press(lost + "r").contains("valley 1 ")
    and in_bare_valley().press(lost + "r").contains("Night 1 of")
  expect in_bare_valley().press(lost + "n").contains("valley 2 ")
}

test "undo takes back steps, with their prints, photos and loot" {
  there = "wwwdddsddddddd"
  expect in_bare_valley().press(there).contains("You've stolen")
  expect in_bare_valley().press(there + "u".repeat(there.size + each(0, 3)))
    == in_bare_valley().look()
  expect in_bare_valley().press("ddd\x7f") == in_bare_valley().press("dd")
}

test "until dawn, the keys take just the steps that they name, less those taken back" (seed: u32) {
  set_time_limit(120s)
  var player = in_valley(seed), rng = random.new(seed)
  var game = player.app.winter, earlier = List<Winter>(), gait = Gait.walking
  while game.time_left > 0 {
    // The broom is soon put away, so that a night has many steps.
    match rng.below(if gait is :sweeping { 4 } else { 8 }) {
      0 => {
        _ = player.press(" ")
        gait = if gait is :walking { :sweeping } else { :walking }
      }
      1 => {
        _ = player.press("u")
        if earlier.pop() is some(before) { game = before }
      }
      else => {
        heading = Heading.all[rng.below(4)]
        _ = player.press("{key_for(heading)}")
        earlier.push(game)
        game.step(heading, gait) catch _ { _ = earlier.pop() }
      }
    }

    expect player.app.winter.traces == game.traces
    expect (player.app.winter.yeti, player.app.winter.time_left) == (game.yeti, game.time_left)
  }
}

test "undo doesn't reach back past a morning" {
  expect in_bare_valley().press("da" + to_next_night + "u")
    == in_bare_valley().press("da" + to_next_night)
}

test "the help fits on the screen, and the game waits behind it" {
  screen = in_bare_valley().press("?")
  expect screen.contains("anywhere but home.") and screen.contains("Enter to sleep.")
  expect screen.contains("Brush mark  +0        +1         3 cm snow") and not screen.contains("…")
  expect screen.contains("Print       +2        +2         6 cm snow")
  expect screen.contains("Photo       +12       +8         nothing")
  expect in_bare_valley().press("d?dd" + each("\r", "?")) == in_bare_valley().press("d")
}

test "the help's second page explains the watch, waiting and the panel's last line" {
  expect in_bare_valley().press("?").contains("space next page")
  screen = in_bare_valley().press("?" + each(" ", "\x1b[C", "\x1b[D"))
  for words in ["THE NIGHT WATCH", "Press . to wait", "earns 20", `"Under" line`, "once seen."] {
    expect screen.contains(words)
  }

  expect screen.contains("q quit") and not screen.contains("…")
}

test "the help says how the nights shorten, and that a raid still fits" {
  expect in_bare_valley()
    .press("?")
    .contains("Nights 1 to 6 have 60 paces, then 57, 54, 51, 48, 45, 42.")
  expect in_bare_valley().press("?").contains(each("Stock up in time.", "q quit"))
  expect in_bare_valley().press("? ").contains("dawn waits just long enough to walk there")
}

test "the help's pages turn both ways, and it closes from either and reopens at the first" {
  expect in_bare_valley().press("?  ") == in_bare_valley().press("?")
  expect in_bare_valley().press("d? .d" + each("\r", "?", "\x1b")) == in_bare_valley().press("d")
  expect in_bare_valley().press("? ??") == in_bare_valley().press("?")
}

fn quits_after(keys: Str) -> Bool {
  var player = in_bare_valley()
  _ = player.press(keys)
  player.session.has_quit()
}

test "q asks first if there's a winter to lose" {
  expect quits_after("q") and quits_after("dqy") and quits_after(idle_night.repeat(2) + "q")
  expect not quits_after("dq") and not quits_after("dqny")
  expect in_bare_valley().press("dqddn") == in_bare_valley().press("d")
}

test "the letter keys work with Caps Lock on" {
  there = "WWAWAWAWAWA"
  expect in_valley(1).press(there) == in_valley(1).press("wwawawawawa")
  expect in_valley(1).press(there + "U") == in_valley(1).press("wwawawawaw")
  expect in_valley(1).press(there + "UM").contains("The scientists' map")
  expect in_valley(1).press(there + "UMQ").contains("Give up this winter?")
  expect in_valley(1).press(there + "UMQN") == in_valley(1).press(there + "UM")
  expect in_valley(1).press(idle_night + "\r\x1b\rY\r").contains("STARVED OUT")
}

// The keys that lead to each screen and question.
table Place      | keys: Str      | columns: Int {
  night          | "dd"           | 80
  map            | "ddm"          | 80
  rules          | "dd?"          | 80
  watch_rules    | "dd? "         | 80
  quit_question  | "ddq"          | 80
  sleep_question | "\r"           | 80
  replay         | "da\r"         | 80
  morning        | "da\r\r"       | 80
  last_morning   | "\ry\r\r\ry\r" | 80
  too_narrow     | ""             | 79
}

// Returns the screen, and whether the game has quit.
fn outcome(place: Place, key: Char) -> (Screen, Bool) {
  var player = in_bare_valley()
  player.session.resize((place.columns, 24))
  screen = player.press("{place.keys}{key}")
  (screen, player.session.has_quit())
}

test "a capital does just what its small letter does, on every screen" {
  set_time_limit(120s)
  place = each(Place.all)
  for capital in "ABCDEFGHIJKLMNOPQRSTUVWXYZ".chars {
    expect outcome(place, capital) == outcome(place, capital.lower_ascii())
  }
}

test "the two bytes that terminals send for Backspace do the same, on every screen" {
  place = each(Place.all)
  expect outcome(place, '\x08') == outcome(place, '\x7f')
}

test "a terminal that's too small says so, and the game waits" {
  var player = in_bare_valley()
  player.session.resize(each((79, 24), (80, 23)))
  expect player.press("dd").contains("needs 80 by 24")
  player.session.resize((120, 40))
  expect player.look().contains("you're in it")
}

type Choices = List<u8> where it.size <= 60

// A panic in the view would fail this.
test "any keys leave a whole screen, with nothing cut off" (seed: u32, choices: Choices) {
  set_time_limit(120s)
  var player = in_valley(seed)
  keys = [
    "wwww",
    "dddd",
    "ssss",
    "aaaa",
    "da".repeat(30),
    "...",
    " ",
    "\r",
    "\r\r",
    "\ry",
    "u",
    "m",
    "?",
    "n",
    "r",
  ]
  for choice in choices {
    screen = player.press(keys[choice % keys.size])
    expect screen.contains("q quit") and not screen.contains("…")
  }
}
