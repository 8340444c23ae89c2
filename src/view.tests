// A Session runs the view with no terminal.
import ./almanac { Outlook }
import ./valley { Valley }
import ./winter { Winter }

// A game in the bare valley, with no snowfall. The den is G, ten steps west of the middle.
fn bare_app() -> App {
  outlooks = List.filled(almanac.nights, Outlook { snowfall: 0, boredom: 10, dish: :momos })
  App { seed: 1, winter: Winter.begin(Valley.bare(), :g, outlooks) }
}

// Returns the text on the screen after these keys are typed.
fn screen_after(keys: Str) -> Text {
  var app = bare_app(), session = ui.Session.new((80, 24))
  session.send_keys(keys)
  frame = session.render((edit provider) => with ui.View = edit provider { show(edit app) })
  frame.text()
}

test "the screen shows every cave, and which is the den" {
  expect screen_after("d").contains(each("∩A", "∩B", "∩C", "∩D", "∩E", "∩F", "⌂G"))
}

test "the arrows, WASD and HJKL all walk" {
  expect screen_after("ddwwas")
    == screen_after(each("llkkhj", "\x1b[C\x1b[C\x1b[A\x1b[A\x1b[D\x1b[B"))
}

test "Space takes out the broom, and puts it away" {
  expect screen_after("dd d").contains("⌂G→f~gÖΨ")
  expect screen_after("dd d d").contains("⌂G→f~g→fÖÖ")
}

test "Enter sleeps in the den, and elsewhere says why not" {
  expect screen_after("\r").contains("Night 2 of 12")
  expect screen_after("d\r").contains("only sleep in your den")
  expect not screen_after("d\rd").contains("only sleep in your den")
}

test "the camp is on the screen, and a raid shows what she carries" {
  expect screen_after("").contains("/\\")
  expect screen_after("wwdddddddddd").contains("Larder   3 +3")
}

test "a print shows its cave, in capitals if they'll find it, and the gauges show the effect" {
  screen = screen_after("ssdddddddwwwwaa")
  expect screen.contains("ÖÖ←G←G") and screen_after("dd").contains("→fÖÖ")

  // There are 14 prints, of which 2 point to the den.
  expect screen.contains("Interest 50→68") and screen.contains("⌂G ▒▒············ 0→4")
}

test "she's warned before she starves, or is caught by the dawn" {
  expect not screen_after("").contains("starve")
  expect screen_after("\r").contains("You'll starve")
  expect screen_after("dddd" + "da".repeat(27)).contains("can't get home before dawn")
  expect screen_after("dddd" + "da".repeat(28)).contains("Dawn!")
}
