// The panel's gauges, and the marks that it lists.
import ./helpers/checking { expect_traces }
import ./helpers/games { bare_way_out, valley_1_raid, valley_1_way_out }
import ./helpers/playing {
  in_bare_valley, in_valley, night_3, racing_dusk, searching_morning, to_next_night,
}
import ./helpers/reading { Screen }
import ./helpers/steps { keys_to }

test "the panel counts the steps home" {
  expect in_bare_valley().press("dddw").contains("Den      4 steps away")
}

test "the forecast gives tonight's snow and two more nights', and what it takes to hide a mark" {
  var player = in_bare_valley([2, 3, 6, 0], boredom: 0)
  for (forecast, effect) in [
    (
      "2 cm, then 3, 6",
      "2 cm falls before dawn. A brush mark needs 3 cm to hide it, and a print 6 cm.",
    ),
    ("3 cm, then 6, 0", "3 cm falls before dawn. That hides brush marks, but not new prints."),
    ("6 cm, then 0", "6 cm falls before dawn. That buries every track"),
    ("0 cm", "No snow tonight. A brush mark needs 3 cm to hide it, and a print 6 cm."),
  ] {
    screen = player.look()
    expect screen.contains("Snow     {forecast}") and screen.contains(effect)

    // A swept raid keeps her fed and hidden.
    swept_raid =
      " " + keys_to(player.app.winter, [player.app.winter.team.site.camp, player.app.winter.yeti])
    _ = player.press(swept_raid + to_next_night)
  }
}

test "the camp is on the screen, and a raid shows what she carries" {
  expect in_bare_valley().look().contains("/\\")
  expect in_bare_valley().press(bare_way_out).contains("Larder   3 +3")
}

test "a print shows its cave, in capitals if they'll find it, and the gauges show the effect" {
  screen = in_bare_valley().press("ssdddddddwwwwaa")
  expect screen.contains("ÖÖ←G←G") and in_bare_valley().press("dd").contains("→fÖÖ")

  // There are 14 prints, of which 2 point to the den.
  expect screen.contains("Interest 50→68   -10/day") and screen.contains("⌂G ▒▒············ 0→4")
  expect screen.contains("█".repeat(12) + "▒".repeat(4) + "·".repeat(8))
}

test "the panel shows the alarm, and what the morning will make it" {
  expect in_valley(1).look().contains("Alarm    0")
    and not in_valley(1).look().contains("Alarm    0→")
  expect in_valley(1).press(valley_1_way_out).contains("Alarm    0→1")
  expect in_valley(1).press(valley_1_raid + to_next_night).contains("Alarm    1→0")
}

test "the morning's panel has no dark, broom, snow or lanterns" {
  morning = searching_morning(2)
  expect List.filled_by(6, line => morning.panel_line(line))
    == ["", "Den      z z Z", "", "Larder   3", "", ""]
  expect morning.gauge("Alarm") == ["Alarm", "1→2"] and morning.gauge("∩F").last() == "20→57"
}

const red = 1
const green = 2
const blue = 4

// The colors of the filled cells of the bar on this line.
fn bar_inks(screen: Screen, line: Int) -> Set<Int> {
  Set.of(
    screen.panel_cells(line).filter(cell => cell.symbol is '█' | '▒').map(cell => cell.look.ink)
  )
}

test "the interest's bar turns red when the morning would leave less than 25" {
  (enough, low) = (night_3().look(), racing_dusk(4).look())
  expect enough.gauge("Interest")[1] == "47→25" and bar_inks(enough, 7) == Set.of([green])
  expect low.gauge("Interest")[1] == "45→22" and bar_inks(low, 7) == Set.of([red])
}

test "the dark's bar turns red once she can't get home" {
  var player = in_valley(1)
  enough = player.press("ww" + ".".repeat(56))
  expect enough.dark() == 2 and bar_inks(enough, 0) == Set.of([blue])
  late = player.press(".")
  expect late.dark() == 1 and bar_inks(late, 0) == Set.of([red])
}

test "the panel lists the mark under the camp, whether it's a print or a brush mark" {
  var player = in_valley(1)
  expect player.look().covered_marks() == ""
  expect player.press(valley_1_way_out + "sd").covered_marks() == "Under /\\↓F"
  expect player.press("uu s d").covered_marks() == "Under /\\~F"
}

test "the panel lists a mark that has a photo or the yeti drawn over it" {
  var player = in_valley(1)
  expect player.press(valley_1_way_out + "aawawawaw").covered_marks() == "Under /\\←G [o↑B"
  expect player.press("s").covered_marks() == "Under /\\←G [o↑B"
  expect player.app.winter.team.site.cameras.has(player.app.winter.yeti)
}

test "the panel has room for the marks under the camp and all three cameras" {
  var player = in_valley(4)
  site = player.app.winter.team.site
  player.hurry(keys_to(player.app.winter, site.cameras + [site.camp]))
  screen = player.press("a")
  expect_traces(screen, player.app.winter, player.app.winter.preview().report.clues)
  expect screen.covered_marks() == "Under /\\←G [o→C [o↑B [o↓E"
}
