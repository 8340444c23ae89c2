// Scenes from the short nights, as the player sees them. src/winter.tests has the rule that sets
// each night's paces.
import ./helpers/checking { expect_watch, sleep_and_look }
import ./helpers/games { paces_by_night, racing_nights }
import ./helpers/playing { in_valley, racing_dusk, sleep_question }
import ./watch { Lantern }

test "the dark begins at each night's paces, and at 60 again in the next winter" {
  var player = in_valley(1), screen = player.look()
  for night, keys in racing_nights {
    expect screen.dark() == paces_by_night[night]
    expect player.press(keys).dark() == paces_by_night[night] - keys.size
    expect player.app.winter.sighting is none
    screen = player.finish_night("")
  }

  expect screen.contains("SPRING!") and player.app.winter.team.interest == 4
  expect screen.gauge("Larder") == ["Larder", "0"]
  expect player.press("r").dark() == 60
}

test "a short night begins with its lantern in the camp, and undo goes no further back" {
  var player = racing_dusk(7)
  (at_dusk, camp) = (player.look(), player.app.winter.team.site.camp)
  expect at_dusk.gauge("Dark") == ["Dark", "███████████·", "57"]
  expect player.app.winter.lanterns().map(lantern => lantern.spot) == [camp]

  screen = player.press(".")
  expect screen.dark() == 56
  expect player.app.winter.lanterns() == [Lantern { spot: camp.step(:west), heading: :south }]
  expect_watch(screen, player.app.winter)

  expect player.press("uu") == at_dusk
  expect player.app.winter.lanterns().map(lantern => lantern.spot) == [camp]
}

test "she can wait out a short night, and no longer" {
  var player = racing_dusk(7)
  at_dawn = player.press(".".repeat(57))
  expect at_dawn.dark() == 0 and not at_dawn.contains("isn't enough night left")
  expect player.press(".").contains("isn't enough night left")
  expect player.press("\r").contains(sleep_question)
  night_8 = player.press("y\r\r")
  expect night_8.contains("Night 8 of 12") and night_8.dark() == 54
  expect player.app.winter.team.interest == 13 and player.app.winter.larder == 1
}

test "the last pace of a short night is enough to walk home, but not to sweep" {
  var player = racing_dusk(7)
  expect player.press("w" + ".".repeat(55)).dark() == 1
  refused = player.press(" s")
  expect refused.contains("isn't enough night left") and refused.dark() == 1
  expect player.press(" s").dark() == 0 and player.app.winter.is_home()
}

test "she can get home on the last pace of the winter" {
  var player = racing_dusk(12)
  expect player.look().gauge("Dark") == ["Dark", "████████····", "42"]
  home = player.press(".".repeat(12) + racing_nights[11])
  expect home.dark() == 0 and home.contains("You've stolen a tin of cocoa! Press Enter to sleep.")
  expect player.finish_night("").contains("SPRING!")
}

test "one wait too many on the last night starves her, and she's warned" {
  var player = racing_dusk(12)
  in_camp = player.press(".".repeat(13) + "wwawawawwwaaaww")
  expect player.app.winter.yeti == player.app.winter.team.site.camp and in_camp.dark() == 14
  expect in_camp.contains("You can't get home before dawn.")

  caught = player.press("ssdsdsdsdsdsds")
  expect caught.contains("Dawn!") and caught.contains("1 step away")
  expect caught.contains("You'll starve")
  morning = player.finish_night("")
  expect morning.contains("You bolted home, and dropped a tin of cocoa.")
  expect morning.contains("STARVED OUT")
}

// In valley 27, these ten nights lure the camp 23 steps from the den.
const luring_nights = [
  "d sdsdsds dwddddsdssssaawawwww aaaawawawa",
  "dddsdsdsddssdsdsdswwwwwda aaaaaaawawawa",
  "",
  "dsdsdsdssssdsddddsdawawawwww aaaawawawa",
  "dsdsdsddddssssdd.ddssaa wawawwwwaaaawawawa",
  "dddddddsdsdsdsdsdsddssdsaaaaaawa w a w www aaaawawawa",
  "",
  "",
  "",
  "ddddddsdsdsdsdsdsdsdsdsaaaaawa w a w wwwaaaawawawa",
]

test "if the camp is too far for a short night, the dark has just the paces for a raid" {
  var player = in_valley(27)
  for keys in luring_nights {
    player.hurry(keys)
    _ = player.finish_night("")
  }

  at_dusk = player.press("u")
  expect at_dusk.contains("Night 11 of 12") and at_dusk.dark() == 46
  expect at_dusk.gauge("Alarm") == ["Alarm", "2→1", "0", "lanterns"]
  expect player.press("ddddddsdsdsdsdsdsdsdsds").contains("23 steps away")
  home = player.press("aaaaawawawwwwaaaawawawa")
  expect home.dark() == 0 and home.contains("You've stolen") and player.app.winter.is_home()
  sleep_and_look(edit player)
}
