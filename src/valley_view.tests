// What the valley shows at night, in the morning and on their map. src/paint.tests has its colors.
import ./helpers/games { bare_stroll, searching_nights, valley_1_way_out }
import ./helpers/playing { in_bare_valley, in_valley, searching_morning, through, to_next_night }
import ./helpers/reading { spot }
import ./helpers/steps { keys_to }
import ./main { last_screen }

test "the screen shows every cave, and which is the den" {
  expect in_bare_valley().press("d").contains(each("∩A", "∩B", "∩C", "∩D", "∩E", "∩F", "⌂G"))
}

test "rock and ice in a camera's view are marked, and not only by color" {
  expect in_valley(3).look().contains(each("*:", "*="))
}

test "at dawn the valley shows the prints that her bolt will leave, until she takes a step back" {
  var player = in_valley(1)
  screen = player.press(valley_1_way_out + "sw".repeat(24) + "s")
  (yeti, den) = (player.app.winter.yeti, player.app.winter.valley.mouth(:e))
  (east, south_east) = (yeti.step(:east), yeti.step(:east).step(:south))
  expect (screen.at(yeti), screen.at(east), screen.at(south_east)) == ("ÖÖ", "↓F", "→E")
  expect screen.at(den.step(:north)) == "↓e"
  screen.expect_readings([("Interest", "50→40"), ("⌂E", "0→4"), ("∩F", "0→4"), ("∩G", "0→2")])

  before_dawn = player.press("u").evidence()
  expect before_dawn[east] == "↑B" and not before_dawn.has(south_east)
}

test "a photo has a double arrow, at night, in the morning, on their map and on the rules page" {
  var player = in_valley(1)
  night = player.press(valley_1_way_out + "aawawawaw")
  camera = player.app.winter.yeti.step(:south)
  expect (night.at(camera), night.at(camera.step(:east))) == ("⇐A", "←A")

  player.hurry(keys_to(player.app.winter, [player.app.winter.valley.mouth(:e)]))
  expect player.press("\r\r").at(camera) == "⇐A"
  expect player.press("\rm").at(camera) == "⇐A"
  expect player.press("?").contains("⇑ ⇒ ⇓ ⇐")
}

test "the morning's map leaves out prints that they didn't reach" {
  screen = in_bare_valley().press("ddaa\r\r")
  expect screen.contains("They find nothing new") and not screen.contains("←")
}

test "the search party stands beside the cave that it searches, which is crossed off the next day" {
  (searching, after) = (searching_morning(2), searching_morning(3))
  expect searching.at(spot(11, 14)) == "@@" and searching.at(spot(11, 15)) == "∩F"
  expect not after.contains("@@") and after.at(spot(11, 15)) == "×F"
}

test "their map has yesterday's clues, and none of tonight's prints" {
  expect in_bare_valley().press("wwddddddddm").contains("with 0 clues")
  expect not in_bare_valley().press("wwddddddddm").contains("↑")
  screen = in_bare_valley().press(bare_stroll + to_next_night + "m")
  expect screen.contains("with 9 clues") and screen.contains("⌂G" + "←G".repeat(9))
}

test "their map shows the camp over an old photo, which still counts, and shows once it moves on"
    with main {
  (name, value) = each(("TERM", "xterm"), ("TERM", "xterm-256color"), ("NO_COLOR", "1"))
  Env.vars[name] = value
  map = last_screen(1154, ["\r", through(searching_nights), "m"])
  expect map.at(spot(13, 6)) == "/\\"
  expect map.at(spot(13, 3)) == "⇓E" and map.at(spot(12, 10)) == "⇓F"
  expect map.contains("with 50 clues") and map.contains("∩E █████········· 18\n")

  next_map = last_screen(1154, ["\r", through(searching_nights), "mm\ry\r\rm"])
  expect next_map.contains("Night 5 of 12")
  expect next_map.at(spot(13, 5)) == "/\\" and next_map.at(spot(13, 6)) == "⇓E"
}
