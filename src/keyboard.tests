// Arrow keys whose bytes arrive apart, as they may over a slow link.
import ./main { last_screen, play }

with main

test "an arrow whose bytes arrive apart steps its own way" {
  (last, x, y) = each(("A", 18, 13), ("B", 18, 15), ("C", 19, 14), ("D", 17, 14))
  middle = each("[", "O")
  (front, back) = each(("\x1b{middle}", "{last}"), ("\x1b", "{middle}{last}"))
  last_screen(1, ["\rw", front, back], pause: each(80ms, 300ms, 2s)).expect_yeti(x, y, dark: 58)
}

test "a capital that doesn't end an arrow is still a letter" {
  screen = last_screen(1, [each("\rw", "\rw\x1b", "\rw["), "D"], pause: 300ms)
  screen.expect_yeti(19, 14, dark: 58)
}

test "Ctrl-Left does nothing if it arrives whole, but if it's split its D is read as a capital" {
  last_screen(1, ["\rw", "\x1b[1;5D"]).expect_yeti(18, 14, dark: 59)
  last_screen(1, ["\rw", "\x1b[", "1;5D"], pause: 300ms).expect_yeti(19, 14, dark: 58)
}

test "an arrow whose last byte is late turns the rules' page, and Esc alone closes them" {
  expect last_screen(1, ["\x1b[", "C"], pause: 300ms).contains("THE NIGHT WATCH")
  last_screen(1, ["\x1b[", "C", "\x1b"], pause: 300ms).expect_yeti(18, 15, dark: 60)
}

test "on every screen, an arrow that arrives in pieces does just what a whole one does" {
  set_time_limit(120s)

  // The rules, the night, the map, both questions and the morning.
  place = each("", "\rw", "\rwm", "\rwq", "\r\r", "\rws\r\r")
  (middle, last) = (each("[", "O"), each("A", "B", "C", "D"))
  arrow = "\x1b{middle}{last}"
  whole = last_screen(1, ["{place}{arrow}"]).text
  expect last_screen(1, ["{place}\x1b{middle}", last], pause: 2s).text == whole
  expect last_screen(1, ["{place}\x1b", middle, last], pause: 20ms).text == whole

  // An Esc that's well ahead of the rest has acted by itself too.
  expect last_screen(1, ["{place}\x1b", middle, last], pause: 80ms).text
    == last_screen(1, ["{place}\x1b{arrow}"]).text
}

test "Esc by itself acts within 60 ms" {
  screens = play(1, [(1s, "\x1b"), (60ms, "\x03")])
  expect screens[screens.size - 1].contains("Night 1 of 12")
}

table Pause | length: Duration {
  instant   | 0s
  short     | 20ms
  late      | 80ms
  long      | 2s
}

table Middle | text: Str {
  bracket    | "["
  letter     | "O"
}

table Last | text: Str {
  a        | "A"
  b        | "B"
  c        | "C"
  d        | "D"
}

// An arrow with a pause before each of its bytes, or one of those bytes or another key by itself.
type Typed =
  | arrow(Pause, Pause, Middle, Pause, Last)
  | escape
  | middle(Middle)
  | last(Last)
  | wait
  | unknown_key

test "however keys are spaced, just the arrows are read as arrows" (keys: List<Typed>) {
  set_time_limit(120s)
  var typing: List<(Duration, Text)> = [(1s, "\rw")]
  for key in keys {
    typing.extend(match key {
      :arrow(first, second, middle, third, last) => [
        (first.length, "\x1b"),
        (second.length, middle.text),
        (third.length, last.text),
      ]
      :escape => [(2s, "\x1b")]
      :middle(middle) => [(2s, middle.text)]
      :last(last) => [(2s, last.text)]
      :wait => [(2s, ".")]
      :unknown_key => [(2s, "\x1b[99~")]
    })
  }

  // The same steps and waits, in small letters.
  var plain = "\rw"
  for at in 1..typing.size {
    is_arrow = at >= 2 and typing[at - 2].1 == "\x1b" and typing[at - 1].1 is "[" | "O"
    plain.add(match typing[at].1 {
      "A" => if is_arrow { "w" } else { "a" }
      "B" if is_arrow => "s"
      "C" if is_arrow => "d"
      "D" => if is_arrow { "a" } else { "d" }
      "." => "."
      else => ""
    })
  }

  screens = play(1, typing)
  expect screens[screens.size - 1].text == last_screen(1, [plain]).text
}
