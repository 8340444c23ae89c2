// The lanterns, their light and their fairness, against plain models, and then scenes of the watch
// as the player sees them.
import random
import ./helpers/checking { expect_watch, sleep_and_look }
import ./helpers/games { paces_by_night, winning_nights }
import ./helpers/playing { Player, in_valley, night_3, sleep_question, through, to_next_night }
import ./helpers/steps { key_for }

const bare = Valley.bare()

// The camp is at (13, 9). From left to right, the cameras are west, north and south of it.
fn crossroads() -> Site {
  Site.pitch(bare, valley.center, [
    Spot { x: 13, y: 13 },
    Spot { x: 13, y: 5 },
    Spot { x: 8, y: 9 },
  ])
}

fn first_headings(alarm: Size) -> List<Heading> {
  Watch.post(bare, crossroads(), Cave.all, alarm, 60)
    .lanterns_after(0)
    .map(lantern => lantern.heading)
}

test first_headings {
  0  => []
  1  => []
  2  => [:west]
  3  => [:west]
  4  => [:west, :north]
  5  => [:west, :north]
  6  => [:west, :north, :south]
  11 => [:west, :north, :south]
}

test "a lantern walks to its camera, back, and out again, without pausing" {
  watch = Watch.post(bare, crossroads(), Cave.all, 2, 60)
  walk = List.filled_by(12, paces => watch.lanterns_after(paces)[0])
  expect walk.map(lantern => lantern.spot.x) == [13, 12, 11, 10, 9, 8, 9, 10, 11, 12, 13, 12]
  expect walk.map(lantern => lantern.heading.dx) == [-1, -1, -1, -1, -1, 1, 1, 1, 1, 1, -1, -1]
}

// A valley, with the camp and cameras where a few mornings' leads have taken them.
fn random_site(seed: u32) -> (Valley, Site) {
  var rng = random.new(seed)
  land = Valley.generate(edit rng)
  var site = Site.first(land)
  for _ in 0..rng.below(5) {
    site = site.follow(land, [Cave.all[rng.below(7)]], rng.choice(site.round))
  }

  (land, site)
}

fn with_neighbors(land: Valley, spot: Spot) -> List<Spot> {
  neighbors = Heading.all.map(heading => spot.step(heading))
  [spot] + neighbors.filter(next => land.ground_at(next) is :snow | :ice | :rock)
}

// A plain model of the light, at dusk and after each pace of the night.
fn light_by_pace(land: Valley, site: Site, lanterns: Int) -> List<Set<Spot>> {
  var light = List.filled(61, Set<Spot>())
  for camera in site.cameras.sorted_by(each => 100 * each.x + each.y)[..lanterns] {
    out = land.path(site.camp, camera)
    var walk: List<Spot> = [site.camp]
    while walk.size < light.size { walk += out + out.reversed()[1..] + [site.camp] }
    for paces, edit lit in light {
      for near in with_neighbors(land, walk[paces]) { lit.extend(with_neighbors(land, near)) }
      for cave in Cave.all { _ = lit.swap_remove(land.mouth(cave)) }
    }
  }

  light
}

test "all night, the light is within a 2-step walk of a lantern, and off the caves" (seed: u32) {
  set_time_limit(120s)
  (land, site) = random_site(seed)
  watch = Watch.post(land, site, [], 6, 60)
  for paces, lit in light_by_pace(land, site, 3) {
    for y in 0..valley.height {
      for x in 0..valley.width {
        expect watch.lights(land, Spot { x, y }, paces) == lit.has(Spot { x, y })
      }
    }
  }
}

test "a cave's mouth stays dark, even with a lantern in it" {
  mouth = bare.mouth(:g)
  watch = Watch { beats: [Beat { path: [mouth, mouth.step(:east)] }] }
  expect not watch.lights(bare, mouth, each(0, 1))
  expect watch.lights(bare, mouth.step(:west), each(0, 1))
}

// A plain model of a fair watch, which follows everywhere that she could be after each pace.
fn can_raid(land: Valley, camp: Spot, home: Spot, light: [Set<Spot>]) -> Bool {
  var places = Set.of([(home, false)])
  for lit in light[1..] {
    var later = Set<(Spot, Bool)>()
    for (spot, has_raided) in places {
      for next in with_neighbors(land, spot) {
        if not lit.has(next) { later.add((next, has_raided or next == camp)) }
      }
    }

    if later.has((home, true)) { return true }
    places = later
  }

  false
}

// Short nights are tried too, since they more often keep a lantern in bed.
test "a lantern stays in bed only if some open cave would have no unseen raid" (seed: u32) {
  set_time_limit(120s)
  (land, site) = random_site(seed)
  var rng = random.new(seed)
  (open_caves, max_paces) = (Cave.all.filter(_ => rng.chance(0.7)), each(40, 60))
  var lanterns = 3
  while lanterns > 0 {
    light = light_by_pace(land, site, lanterns)
    if open_caves.all(cave => can_raid(land, site.camp, land.mouth(cave), light[..=max_paces])) {
      break
    }

    lanterns -= 1
  }

  watch = Watch.post(land, site, open_caves, 6, max_paces)
  expect watch.beats == Watch.post(land, site, [], 6, max_paces).beats[..lanterns]
}

test "a raid may end on the last pace of the night, and a searched cave needs none" {
  (site, mouth) = (crossroads(), bare.mouth(:a))
  light = light_by_pace(bare, site, 1)
  max_paces = List
      .filled_by(61, paces => can_raid(bare, site.camp, mouth, light[..=paces]))
      .find(true)
    else panic("there's a raid from A")
  expect Watch.post(bare, site, [:a], 2, max_paces).size() == 1
  expect Watch.post(bare, site, [:a, :b], 2, max_paces - 1).size() == 0
  expect Watch.post(bare, site, [:b], 2, max_paces - 1).size() == 1
}

// What follows is played on the screen.

test "two raids bring out a lantern, which is in the camp at dusk" {
  var player = night_3()
  screen = player.look()
  expect screen.gauge("Alarm") == ["Alarm", "2→1", "1", "lantern"]
  screen.expect_readings([("Interest", "47→25"), ("Larder", "6,")])
  camp = player.app.winter.team.site.camp
  expect player.app.winter.lanterns().map(lantern => lantern.spot) == [camp]
  expect screen.at(camp) == "/\\" and screen.lit_spots().has(camp)
}

test "the lantern walks to its camera and back while she waits, and a quiet night sends it to bed" {
  var player = night_3()
  (camp, traces) = (player.app.winter.team.site.camp, player.app.winter.traces)
  var spot = camp
  for heading in [Heading.east, :north, :east] {
    expect player.app.winter.lanterns()[0].heading == heading
    spot = spot.step(heading)
    expect_watch(player.press("."), player.app.winter)
    expect player.app.winter.lanterns()[0].spot == spot
  }

  screen = player.look()
  expect player.app.winter.team.site.cameras.has(spot) and player.app.winter.traces == traces
  expect screen.dark() == 57
  expect not screen.lit_spots().has(camp) and screen.lit_spots().has(camp.step(:east))

  _ = player.press("...")
  expect player.app.winter.lanterns()[0].spot == camp
  expect player.press("u").dark() == 55
  expect player.app.winter.lanterns()[0].spot == camp.step(:east)
  expect player.press("\r").contains(sleep_question)
  expect player.press("y\r\r").gauge("Alarm") == ["Alarm", "1→0", "0", "lanterns"]
}

// An unseen raid on night 3 keeps the alarm up.
fn night_4() -> Player {
  var player = night_3()
  home = player.press("..aaawwwdasssddd")
  expect player.app.winter.is_home() and home.contains("You've stolen instant noodles!")
  home.expect_readings([("Dark", "44"), ("Interest", "47→27")])
  _ = player.press(to_next_night)
  player
}

test "raids that are timed to miss the light bring out a second lantern" {
  var player = night_4()
  expect player.look().gauge("Alarm") == ["Alarm", "3→2", "1", "lantern"]
  expect player.app.winter.lanterns().map(lantern => lantern.heading) == [:west]
  expect player.press("wwwaasdssd").contains("Press Enter to sleep")
  expect player.press(to_next_night).gauge("Alarm") == ["Alarm", "4→3", "2", "lanterns"]
  expect_watch(player.press("."), player.app.winter)
  camp = player.app.winter.team.site.camp
  expect player.app.winter.lanterns().map(lantern => lantern.spot)
    == [camp.step(:west), camp.step(:south)]
}

test "a lantern stays in bed for the sake of a cave that isn't hers" {
  var player = in_valley(226)
  nights = through(["wwawawwaawasdddsssdsds", "wwwawawadsssdsds"])
  expect player.press(nights).gauge("Alarm") == ["Alarm", "2→1", "0", "lanterns"]
  (land, site) = (player.app.winter.valley, player.app.winter.team.site)
  unfair = Cave.all.filter(cave => Watch.post(land, site, [cave], 2, 60).size() == 0)
  expect player.app.winter.den == :e and unfair.has(:a) and not unfair.has(:e)
}

test "she's seen when she steps into the light, and can take it back or bolt" {
  var player = night_3()
  expect player.press("wwa").dark() == 57 and player.app.winter.sighting is none

  seen = player.press("w")
  expect seen.contains("You've been seen!") and seen.dark() == 0
  expect player.app.winter.lanterns()[0].spot == player.app.winter.yeti.step(:north)
  seen.expect_readings([("Interest", "47→79"), ("Alarm", "2→1")])
  seen.expect_readings([("∩C", "8→16"), ("∩D", "0→8"), ("⌂E", "24→40"), ("∩F", "8→10")])
  for key in ["s", "."] {
    refused = player.press(key)
    expect refused.contains("isn't enough night left")
      and refused.text.lines()[..20] == seen.text.lines()[..20]
  }

  unseen = player.press("u")
  expect not unseen.contains("seen")
  unseen.expect_readings([("Dark", "57"), ("Interest", "47→41")])

  expect player.press("w\r\r").contains("You were seen by the watch. You bolted home.")
  night = player.press("\r")
  expect player.app.winter.team.interest == 79 and player.app.winter.larder == 4
  expect night.gauge("Alarm") == ["Alarm", "1→0", "0", "lanterns"]
}

test "a wait or a sweep can get her seen too" {
  var player = night_3()
  (keys, interest) = each(("wwa.", "47→65"), ("ww a", "47→63"))
  screen = player.press(keys)
  expect screen.contains("You've been seen!") and screen.gauge("Interest")[1] == interest
  sleep_and_look(edit player)
}

test "if she's seen as she steps into the camp, she drops the dish and raises the alarm" {
  var player = night_3()
  screen = player.press("wwaaw")
  expect screen.contains("You've been seen!")
    and player.app.winter.yeti == player.app.winter.team.site.camp
  screen.expect_readings([("Interest", "47→69"), ("⌂E", "24→42"), ("Alarm", "2→3")])
  sleep_and_look(edit player)
  expect player.app.winter.larder == 4
}

test "if she's seen outside their round, they pick up her trail there" {
  var player = night_4()
  screen = player.press(".aaawaa")
  yeti = player.app.winter.yeti
  expect screen.contains("You've been seen!") and not player.app.winter.team.site.round.has(yeti)
  screen.expect_readings([("Interest", "27→28"), ("⌂E", "24→28")])
  expect (screen.at(yeti), screen.at(yeti.step(:east))) == ("ÖÖ", "→E")
  expect screen.gauge("Seen") == ["Seen", "on", "→E"]
  morning = player.press("\r\r")
  expect (morning.at(yeti), morning.at(yeti.step(:east))) == ("→E", "→E")
}

// She heads for the camp with random steps, sweeps and waits, and takes back whatever gets her
// seen.
test "she's seen just when a step or a wait ends in light that the valley shows" (seed: u32) {
  set_time_limit(120s)
  var player = in_valley(1), rng = random.new(seed)
  night = 2 + rng.below(10)
  for keys in winning_nights.lines()[..night] {
    player.hurry(keys)
    player.app.sleep()
    player.app.morning = none
  }

  for _ in 0..40 {
    before = player.app.winter
    player.app.gait = if rng.chance(0.3) { :sweeping } else { :walking }
    way = before.valley.route(before.yeti, before.team.site.camp).first() else :north
    key = if rng.chance(0.5) { "{key_for(way)}" } else { ["w", "d", "s", "a", "."][rng.below(5)] }

    screen = player.press(key)
    is_seen = screen.contains("You've been seen!")
    expect is_seen == screen.lit_spots().has(player.app.winter.yeti)
    expect_watch(screen, player.app.winter)
    if player.app.refusal is not none { continue }

    is_sweep =
      key != "." and player.app.gait is :sweeping and before.valley.ground_at(before.yeti) is :snow
    paces = paces_by_night[night] - before.time_left + if is_sweep { 2 } else { 1 }
    expect player.app.winter.lanterns() == before.watch.lanterns_after(paces)
    expect screen.dark() == if is_seen { 0 } else { paces_by_night[night] - paces }
    if is_seen {
      if rng.chance(0.2) { return sleep_and_look(edit player) }
      player.app.undo()
    }
  }
}
