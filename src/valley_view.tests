// What the valley shows at night, in the morning and on their map. src/paint.tests has its colors.
import ./helpers/games { searching_nights }
import ./helpers/playing { through }
import ./helpers/reading { spot }
import ./main { last_screen }

test "their map shows the camp over an old photo, which still counts, and shows once it moves on"
    with main {
  (name, value) = each(("TERM", "xterm"), ("TERM", "xterm-256color"), ("NO_COLOR", "1"))
  Env.vars[name] = value
  map = last_screen(1154, ["\r", through(searching_nights), "m"])
  expect map.at(spot(13, 6)) == "/\\"
  expect map.at(spot(13, 3)) == "⇓E" and map.at(spot(12, 10)) == "⇓F"
  expect map.contains("with 50 clues") and map.contains("∩E █████········· 18\n")

  next_map = last_screen(1154, ["\r", through(searching_nights), "mm\ry\r\rm"])
  expect next_map.contains("Night 5 of 12")
  expect next_map.at(spot(13, 5)) == "/\\" and next_map.at(spot(13, 6)) == "⇓E"
}
