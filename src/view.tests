// A Session runs the view with no terminal.
import random
import ./helpers/games {
  bare_raid, bare_way_back, bare_way_out, bare_winter, valley_1_raid, valley_1_way_out,
}
import ./helpers/steps { key_for, keys_to }
import ./winter { Gait, Winter }

fn bare_app(snowfalls: [Size] = [0; 12], boredom: Size = 10) -> App {
  App { seed: 1, winter: bare_winter(snowfalls, boredom) }
}

// Enter sleeps, skips the morning's replay, and goes on.
const to_next_night = "\r\r\r"

// If she has taken no step, it asks first.
const idle_night = "\ry\r\r"

fn render(edit session: ui.Session, edit app: App) -> Text {
  session
    .render((edit provider) => with ui.View = edit provider { show(edit app, :ansi256) })
    .text()
}

// Returns the text on the screen after these keys are typed.
fn screen_after(keys: Str, take app: App = bare_app()) -> Text {
  var session = ui.Session.new((80, 24))
  session.send_keys(keys, uses_alt: false)
  render(edit session, edit app)
}

fn valley_1_after(keys: Str) -> Text { screen_after(keys, App.new(1)) }

test "the screen shows every cave, and which is the den" {
  expect screen_after("d").contains(each("∩A", "∩B", "∩C", "∩D", "∩E", "∩F", "⌂G"))
}

test "the arrows, WASD and HJKL all walk" {
  expect screen_after("ddwwas")
    == screen_after(each("llkkhj", "\x1b[C\x1b[C\x1b[A\x1b[A\x1b[D\x1b[B"))
}

test "Space takes out the broom, and puts it away" {
  expect screen_after("dd d").contains("⌂G→f~gÖΨ")
  expect screen_after("dd d d").contains("⌂G→f~g→fÖÖ")
}

test "each night begins with the broom put away" {
  expect screen_after(" ").contains("SWEEPING")
  expect screen_after(" " + idle_night).contains("Broom    put away")
}

test "the panel counts the steps home" {
  expect screen_after("dddw").contains("Den      4 steps away")
}

test "Enter sleeps in the den, and elsewhere says why not" {
  expect screen_after("da\r").contains("Morning 1 of 12")
  expect screen_after("d\r").contains("only sleep in your den")
  expect not screen_after("d\rd").contains("only sleep in your den")
}

const sleep_question = "Sleep through the night?"

test "Enter asks before it sleeps through a night, however often it's pressed" {
  asked = "\r".repeat(5)
  expect valley_1_after(asked).contains(each("Night 1 of 12", sleep_question))
  expect valley_1_after(asked + "n") == valley_1_after("")
  expect valley_1_after(asked + "n").contains("Dark     ████████████ 60")
  expect valley_1_after(asked + "nwu\r").contains(sleep_question)
  morning = valley_1_after(asked + "nwu\ry\r")
  expect morning.contains("Morning 1 of 12") and morning.contains("Interest 50→30")
  expect morning.contains("Larder   1")
}

test "an Enter too many after the replay doesn't starve her, and the warning stays in view" {
  expect valley_1_after(idle_night + "\r").contains(each(sleep_question, "You'll starve"))
  expect valley_1_after(idle_night + "\r\x1b") == valley_1_after(idle_night)
  expect valley_1_after(idle_night + "\r\x1b\ry\r").contains("STARVED OUT")
}

test "the question about sleeping covers nothing, and leaves the broom and the map as they were" {
  before = each(" ", "m", "du m", bare_raid + to_next_night)

  // It takes a blank line, and only the list of keys on the last line changes with it.
  asking = screen_after(before + "\r").replace(sleep_question, "")
  expect asking.lines()[..23] == screen_after(before).lines()[..23]
  expect screen_after(before + "\rd um" + each("n", "\x1b")) == screen_after(before)
}

test "a step that was refused doesn't count as one" {
  // Valley 4's den has a cliff to its north.
  expect screen_after("w", App.new(4)).contains("go around that")
  expect screen_after("w\r", App.new(4)).contains(sleep_question)
}

test "once she has taken a step, Enter sleeps at once" {
  screen = valley_1_after("ws\r")
  expect screen.contains("Morning 1 of 12") and not screen.contains(sleep_question)
}

test "a wait takes one pace, even with the broom out, and undo takes it back" {
  expect screen_after(each("dd.", "dd .")).contains(each(" 57\n", "⌂G→fÖ"))
  expect screen_after("dd..u") == screen_after("dd.")
  expect screen_after("dd.m.") == screen_after("dd..")
  expect screen_after(".".repeat(61)).contains("isn't enough night left")
}

test "a wait doesn't count as a step when Enter decides whether to ask" {
  expect screen_after(each(".", ".du.", ".".repeat(60)) + "\r").contains(sleep_question)
  expect screen_after(each(".da", "d.a.") + "\r").contains("Morning 1 of 12")
  expect screen_after(".\r.n") == screen_after(".")
}

test "the camp is on the screen, and a raid shows what she carries" {
  expect screen_after("").contains("/\\")
  expect screen_after(bare_way_out).contains("Larder   3 +3")
}

test "the panel shows the alarm, and what the morning will make it" {
  expect valley_1_after("").contains("Alarm    0")
    and not valley_1_after("").contains("Alarm    0→")
  expect valley_1_after(valley_1_way_out).contains("Alarm    0→1")
  expect valley_1_after(valley_1_raid + to_next_night).contains("Alarm    1→0")
}

test "a print shows its cave, in capitals if they'll find it, and the gauges show the effect" {
  screen = screen_after("ssdddddddwwwwaa")
  expect screen.contains("ÖÖ←G←G") and screen_after("dd").contains("→fÖÖ")

  // There are 14 prints, of which 2 point to the den.
  expect screen.contains("Interest 50→68   -10/day") and screen.contains("⌂G ▒▒············ 0→4")
  expect screen.contains("█".repeat(12) + "▒".repeat(4) + "·".repeat(8))
}

test "she's warned before she starves, or is caught by the dawn" {
  expect not screen_after("").contains("starve")
  expect screen_after(idle_night).contains("You'll starve")
  expect screen_after("dddd" + "da".repeat(27)).contains("can't get home before dawn")
  expect screen_after("dddd" + "da".repeat(28)).contains("Dawn!")
}

// In the bare valley, this leaves a trail to the den that's worth over 25 suspicion, as a raid
// does.
const out_and_back = "dddddddddaaaaaaaaa"

test "she's warned of the discovery that her tracks will bring, and then it's named" {
  expect not screen_after(bare_raid).contains("walk into your den")
  second_night = bare_raid + to_next_night + out_and_back
  expect screen_after(second_night).contains("they'll walk into your den!")
  expect screen_after(second_night + "\r\r").contains("DISCOVERED")
}

test "she's warned that the scientists will give up, and then it's named" {
  boredom: Size = each(49, 50)
  var app = bare_app([0, 0], boredom), session = ui.Session.new((80, 24))
  expect render(edit session, edit app).contains("they'll give up") == (boredom == 50)
  session.send_keys("\ry\r")
  expect render(edit session, edit app).contains("ABANDONED") == (boredom == 50)
}

test "she isn't warned of starving if she has just enough, in the larder or in her arms" {
  var app = bare_app([9; 4], boredom: 0), session = ui.Session.new((80, 24))
  session.send_keys(idle_night + bare_way_out)
  expect not render(edit session, edit app).contains("starve")
  session.send_keys(bare_way_back + to_next_night)
  screen = render(edit session, edit app)
  expect screen.contains("Larder   2, you eat 2") and not screen.contains("starve")
}

test "she's warned as soon as the way home is longer than the night" {
  expect not screen_after("dddd" + "da".repeat(26)).contains("can't get home")
  expect screen_after("dddd" + "da".repeat(26) + "w").contains("can't get home")
}

test "the morning says when she has bolted, and what she dropped" {
  expect not screen_after(bare_raid + "\r\r").contains("bolted")
  expect screen_after("dddd" + "da".repeat(28) + "\r\r").contains("You bolted home.")
  expect screen_after(bare_way_out + "da".repeat(24) + "\r\r").contains("dropped a tray of momos")
}

test "once dawn has caught her, the loot isn't counted, and she's warned if she'll starve" {
  caught = idle_night + bare_way_out + "da".repeat(24)
  expect screen_after(caught + "\r\r").contains("STARVED OUT")
  screen = screen_after(caught)
  expect screen.contains("Larder   1, you eat 2")
  expect screen.contains("Dawn!") and screen.contains("You'll starve")
}

test "she's warned if her bolt will lead them to the den" {
  caught = bare_raid + to_next_night + "ddddddddd" + "da".repeat(25) + "d"
  expect screen_after(caught + "\r\r").contains("DISCOVERED")
  expect screen_after(caught).contains("they'll walk into your den!")
}

test "their map doesn't hide a warning, or why a key did nothing" {
  expect screen_after(idle_night + "m\ry\r").contains("STARVED OUT")
  expect screen_after(idle_night + "m").contains("You'll starve")
  expect screen_after("dm\r").contains("only sleep in your den")
}

test "the forecast gives tonight's snow and two more nights', and what it takes to hide a mark" {
  var app = bare_app([2, 3, 6, 0], boredom: 0), session = ui.Session.new((80, 24))
  for (forecast, effect) in [
    (
      "2 cm, then 3, 6",
      "2 cm falls before dawn. A brush mark needs 3 cm to hide it, and a print 6 cm.",
    ),
    ("3 cm, then 6, 0", "3 cm falls before dawn. That hides brush marks, but not new prints."),
    ("6 cm, then 0", "6 cm falls before dawn. That buries every track"),
    ("0 cm", "No snow tonight. A brush mark needs 3 cm to hide it, and a print 6 cm."),
  ] {
    screen = render(edit session, edit app)
    expect screen.contains("Snow     {forecast}") and screen.contains(effect)

    // A swept raid keeps her fed and hidden.
    swept_raid = " " + keys_to(app.winter, [app.winter.team.site.camp, app.winter.yeti])
    session.send_keys(swept_raid + to_next_night)
  }
}

test "the morning replays by itself, and then waits" {
  var app = bare_app(), session = ui.Session.new((80, 24))
  session.send_keys("d".repeat(9) + "a".repeat(9) + "\r")
  expect render(edit session, edit app).contains("The scientists set out")
  for _ in 0..100 {
    session.advance(replay_beat)
    _ = render(edit session, edit app)
  }

  expect render(edit session, edit app).contains("They find 9 fresh prints")
  session.send_keys("\r")
  expect render(edit session, edit app).contains("Night 2 of 12")
}

test "the replay shows a print only once they've got to it" {
  var app = bare_app()
  for heading in List.filled(9, Heading.east) + List.filled(9, Heading.west) { app.step(heading) }
  app.sleep()
  edit replay = app.morning else panic("she slept")
  while not replay.is_over() {
    replay.advance()
    passed = replay.reached_so_far().filter(spot => replay.dusk.traces.marks.has(spot))
    expect replay.clues_so_far().map(clue => clue.evidence.spot) == passed
  }
}

test "the morning's map leaves out prints that they didn't reach" {
  screen = screen_after("ddaa\r\r")
  expect screen.contains("They find nothing new") and not screen.contains("←")
}

test "the last morning stays on the screen until she starts again" {
  lost = idle_night.repeat(4)
  expect screen_after(lost).contains("STARVED OUT")
  expect screen_after(lost + "r").contains("valley 1 ")
    and screen_after(lost + "r").contains("Night 1 of")
  expect screen_after(lost + "n").contains("valley 2 ")
}

test "undo takes back steps, with their prints, photos and loot" {
  there = "wwwdddsddddddd"
  expect screen_after(there).contains("You've stolen")
  expect screen_after(there + "u".repeat(there.size + each(0, 3))) == screen_after("")
  expect screen_after("ddd\x7f") == screen_after("dd")
}

test "until dawn, the keys take just the steps that they name, less those taken back" (seed: u32) {
  set_time_limit(120s)
  var app = App.new(seed), session = ui.Session.new((80, 24)), rng = random.new(seed)
  var game = app.winter, earlier = List<Winter>(), gait = Gait.walking
  while game.time_left > 0 {
    // The broom is soon put away, so that a night has many steps.
    match rng.below(if gait is :sweeping { 4 } else { 8 }) {
      0 => {
        session.send_keys(" ")
        gait = if gait is :walking { :sweeping } else { :walking }
      }
      1 => {
        session.send_keys("u")
        if earlier.pop() is some(before) { game = before }
      }
      else => {
        heading = Heading.all[rng.below(4)]
        session.send_keys("{key_for(heading)}")
        earlier.push(game)
        game.step(heading, gait) catch _ { _ = earlier.pop() }
      }
    }

    _ = render(edit session, edit app)
    expect app.winter.traces == game.traces
    expect (app.winter.yeti, app.winter.time_left) == (game.yeti, game.time_left)
  }
}

test "undo doesn't reach back past a morning" {
  expect screen_after("da" + to_next_night + "u") == screen_after("da" + to_next_night)
}

test "their map has yesterday's clues, and none of tonight's prints" {
  expect screen_after("wwddddddddm").contains("with 0 clues")
  expect not screen_after("wwddddddddm").contains("↑")
  screen = screen_after("d".repeat(9) + "a".repeat(9) + to_next_night + "m")
  expect screen.contains("with 9 clues") and screen.contains("⌂G" + "←G".repeat(9))
}

test "the help fits on the screen, and the game waits behind it" {
  screen = screen_after("?")
  expect screen.contains("anywhere but home.") and screen.contains("Enter to sleep.")
  expect screen.contains("Brush mark  +0        +1         3 cm snow") and not screen.contains("…")
  expect screen.contains("Print       +2        +2         6 cm snow")
  expect screen.contains("Photo       +12       +8         nothing")
  expect screen_after("d?dd" + each("\r", "?")) == screen_after("d")
}

test "the help's second page explains the watch, waiting and the panel's last line" {
  expect screen_after("?").contains("space next page")
  screen = screen_after("?" + each(" ", "\x1b[C", "\x1b[D"))
  for words in ["THE NIGHT WATCH", "Press . to wait", "earns 20", `"Under" line`, "once seen."] {
    expect screen.contains(words)
  }

  expect screen.contains("q quit") and not screen.contains("…")
}

test "the help says how the nights shorten, and that a raid still fits" {
  expect screen_after("?").contains("Nights 1 to 6 have 60 paces, then 57, 54, 51, 48, 45, 42.")
  expect screen_after("?").contains(each("Stock up in time.", "q quit"))
  expect screen_after("? ").contains("dawn waits just long enough to walk there")
}

test "the help's pages turn both ways, and it closes from either and reopens at the first" {
  expect screen_after("?  ") == screen_after("?")
  expect screen_after("d? .d" + each("\r", "?", "\x1b")) == screen_after("d")
  expect screen_after("? ??") == screen_after("?")
}

fn quits_after(keys: Str) -> Bool {
  var app = bare_app(), session = ui.Session.new((80, 24))
  session.send_keys(keys)
  _ = render(edit session, edit app)
  session.has_quit()
}

test "q asks first if there's a winter to lose" {
  expect quits_after("q") and quits_after("dqy") and quits_after(idle_night.repeat(2) + "q")
  expect not quits_after("dq") and not quits_after("dqny")
  expect screen_after("dqddn") == screen_after("d")
}

test "the letter keys work with Caps Lock on" {
  there = "WWAWAWAWAWA"
  expect valley_1_after(there) == valley_1_after("wwawawawawa")
  expect valley_1_after(there + "U") == valley_1_after("wwawawawaw")
  expect valley_1_after(there + "UM").contains("The scientists' map")
  expect valley_1_after(there + "UMQ").contains("Give up this winter?")
  expect valley_1_after(there + "UMQN") == valley_1_after(there + "UM")
  expect valley_1_after(idle_night + "\r\x1b\rY\r").contains("STARVED OUT")
}

// The keys that lead to each screen and question.
table Place      | keys: Str      | columns: Int {
  night          | "dd"           | 80
  map            | "ddm"          | 80
  rules          | "dd?"          | 80
  watch_rules    | "dd? "         | 80
  quit_question  | "ddq"          | 80
  sleep_question | "\r"           | 80
  replay         | "da\r"         | 80
  morning        | "da\r\r"       | 80
  last_morning   | "\ry\r\r\ry\r" | 80
  too_narrow     | ""             | 79
}

// Returns the screen, and whether the game has quit.
fn outcome(place: Place, key: Char) -> (Text, Bool) {
  var app = bare_app(), session = ui.Session.new((place.columns, 24))
  session.send_keys("{place.keys}{key}")
  screen = render(edit session, edit app)
  (screen, session.has_quit())
}

test "a capital does just what its small letter does, on every screen" {
  set_time_limit(120s)
  place = each(Place.all)
  for capital in "ABCDEFGHIJKLMNOPQRSTUVWXYZ".chars {
    expect outcome(place, capital) == outcome(place, capital.lower_ascii())
  }
}

test "the two bytes that terminals send for Backspace do the same, on every screen" {
  place = each(Place.all)
  expect outcome(place, '\x08') == outcome(place, '\x7f')
}

test "a terminal that's too small says so, and the game waits" {
  var app = bare_app(), session = ui.Session.new(each((79, 24), (80, 23)))
  session.send_keys("dd")
  expect render(edit session, edit app).contains("needs 80 by 24")
  session.resize((120, 40))
  expect render(edit session, edit app).contains("you're in it")
}

test "rock and ice that a camera watches are marked, and not only by color" {
  var app = App.new(3), session = ui.Session.new((80, 24))
  expect render(edit session, edit app).contains(each("*:", "*="))
}

type Choices = List<u8> where it.size <= 60

// A panic in the view would fail this.
test "any keys leave a whole screen, with nothing cut off" (seed: u32, choices: Choices) {
  set_time_limit(120s)
  var app = App.new(seed), session = ui.Session.new((80, 24))
  keys = [
    "wwww",
    "dddd",
    "ssss",
    "aaaa",
    "da".repeat(30),
    "...",
    " ",
    "\r",
    "\r\r",
    "\ry",
    "u",
    "m",
    "?",
    "n",
    "r",
  ]
  for choice in choices {
    session.send_keys(keys[choice % keys.size])
    screen = render(edit session, edit app)
    expect screen.contains("q quit") and not screen.contains("…")
  }
}
