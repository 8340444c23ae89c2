// The two pages of rules.
import ./helpers/playing { in_bare_valley }

test "the help fits on the screen, and the game waits behind it" {
  screen = in_bare_valley().press("?")
  expect screen.contains("anywhere but home.") and screen.contains("Enter to sleep.")
  expect screen.contains("Brush mark  +0        +1         3 cm snow") and not screen.contains("…")
  expect screen.contains("Print       +2        +2         6 cm snow")
  expect screen.contains("Photo       +12       +8         nothing")
  expect in_bare_valley().press("d?dd" + each("\r", "?")) == in_bare_valley().press("d")
}

test "the help's second page explains the watch, waiting and the panel's last line" {
  expect in_bare_valley().press("?").contains("space next page")
  screen = in_bare_valley().press("?" + each(" ", "\x1b[C", "\x1b[D"))
  for words in ["THE NIGHT WATCH", "Press . to wait", "earns 20", `"Under" line`, "once seen."] {
    expect screen.contains(words)
  }

  expect screen.contains("q quit") and not screen.contains("…")
}

test "the help says how the nights shorten, and that a raid still fits" {
  expect in_bare_valley()
    .press("?")
    .contains("Nights 1 to 6 have 60 paces, then 57, 54, 51, 48, 45, 42.")
  expect in_bare_valley().press("?").contains(each("Stock up in time.", "q quit"))
  expect in_bare_valley().press("? ").contains("dawn waits just long enough to walk there")
}

test "the help's pages turn both ways, and it closes from either and reopens at the first" {
  expect in_bare_valley().press("?  ") == in_bare_valley().press("?")
  expect in_bare_valley().press("d? .d" + each("\r", "?", "\x1b")) == in_bare_valley().press("d")
  expect in_bare_valley().press("? ??") == in_bare_valley().press("?")
}
