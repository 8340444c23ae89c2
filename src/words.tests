// The warnings at night, and the news in the morning.
import ./helpers/games { bare_raid, bare_stroll, bare_way_back, bare_way_out, racing_nights }
import ./helpers/playing {
  idle_night, in_bare_valley, in_valley, racing_dusk, searching_morning, to_next_night,
}

test "she's warned before she starves, or is caught by the dawn" {
  expect not in_bare_valley().look().contains("starve")
  expect in_bare_valley().press(idle_night).contains("You'll starve")
  expect in_bare_valley().press("dddd" + "da".repeat(27)).contains("can't get home before dawn")
  expect in_bare_valley().press("dddd" + "da".repeat(28)).contains("Dawn!")
}

test "she's warned of the discovery that her tracks will bring, and then it's named" {
  expect not in_bare_valley().press(bare_raid).contains("walk into your den")
  second_night = bare_raid + to_next_night + bare_stroll
  expect in_bare_valley().press(second_night).contains("they'll walk into your den!")
  expect in_bare_valley().press(second_night + "\r\r").contains("DISCOVERED")
}

test "she's warned that the scientists will give up, and then it's named" {
  boredom: Size = each(49, 50)
  var player = in_bare_valley([0, 0], boredom)
  expect player.look().contains("they'll give up") == (boredom == 50)
  expect player.press("\ry\r").contains("ABANDONED") == (boredom == 50)
}

test "she isn't warned of starving if she has just enough, in the larder or in her arms" {
  var player = in_bare_valley([9; 4], boredom: 0)
  expect not player.press(idle_night + bare_way_out).contains("starve")
  screen = player.press(bare_way_back + to_next_night)
  expect screen.contains("Larder   2, you eat 2") and not screen.contains("starve")
}

test "she's warned as soon as the way home is longer than the night" {
  expect not in_bare_valley().press("dddd" + "da".repeat(26)).contains("can't get home")
  expect in_bare_valley().press("dddd" + "da".repeat(26) + "w").contains("can't get home")
}

test "once dawn has caught her, the loot isn't counted, and she's warned if she'll starve" {
  caught = idle_night + bare_way_out + "da".repeat(24)
  expect in_bare_valley().press(caught + "\r\r").contains("STARVED OUT")
  screen = in_bare_valley().press(caught)
  expect screen.contains("Larder   1, you eat 2")
  expect screen.contains("Dawn!") and screen.contains("You'll starve")
}

test "she's warned if her bolt will lead them to the den" {
  caught = bare_raid + to_next_night + "ddddddddd" + "da".repeat(25) + "d"
  expect in_bare_valley().press(caught + "\r\r").contains("DISCOVERED")
  expect in_bare_valley().press(caught).contains("they'll walk into your den!")
}

test "their map doesn't hide a warning, or why a key did nothing" {
  expect in_bare_valley().press(idle_night + "m\ry\r").contains("STARVED OUT")
  expect in_bare_valley().press(idle_night + "m").contains("You'll starve")
  expect in_bare_valley().press("dm\r").contains("only sleep in your den")
}

test "the morning says when she has bolted, and what she dropped" {
  expect not in_bare_valley().press(bare_raid + "\r\r").contains("bolted")
  expect in_bare_valley().press("dddd" + "da".repeat(28) + "\r\r").contains("You bolted home.")
  expect in_bare_valley()
    .press(bare_way_out + "da".repeat(24) + "\r\r")
    .contains("dropped a tray of momos")
}

test "the camp gossips, until their interest is low" {
  var player = racing_dusk(3)
  expect player.play_night(racing_nights[2]).contains("The student has named you Margaret.")
  _ = player.press("\r")
  morning = player.play_night("")
  expect morning.gauge("Interest")[1] == "45→22"
  expect morning.contains("Someone is reading the bus timetable aloud.")
}

test "they play cards on a morning that brings them nothing" {
  expect in_valley(1).play_night("").contains("They play cards, and nobody mentions yetis.")
}

test "the morning says when her den is their likeliest cave" {
  expect searching_morning(3)
    .contains("Professor Holt draws a ring around cave B. That's your cave.")
}

test "the first night in README.md goes as it says" {
  var player = in_valley(1)
  expect player.press("wwawawawawa").contains("You've stolen a birthday cake!")
  morning = player.play_night("sdsdsdsdsds")
  expect morning.contains("\nThey find 5 fresh prints.\n")
  expect morning.contains("\nProfessor Holt draws a ring around cave E. That's your cave.\n")
  expect morning.evidence().count((_, glyph) => glyph.ends_with("E")) == 2
}
