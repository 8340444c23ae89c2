// The rules of a night and its morning, with no screen.
import ./helpers/games {
  bare_raid, bare_stroll, bare_way_back, bare_way_out, bare_winter, paces_by_night,
}
import ./helpers/steps { Move, go, keys_to, make_move }
import ./traces { Sign }

// A winter in the bare valley, in which she's neither hungry nor boring unless a test says so.
fn winter_with(snowfalls: [Size], boredom: Size = 0, larder: Size = 20) -> Winter {
  Winter { ..bare_winter(snowfalls, boredom), larder }
}

fn Winter.sign_at(self, x: Int, y: Int) -> Sign? { @traces.marks.get(Spot { x, y })?.evidence.sign }

test "walking leaves prints, sweeping leaves brush marks, and rock takes neither" {
  var winter = winter_with([0])
  go(edit winter, " d d w d")
  expect winter.sign_at(3, 11) is none
  expect winter.sign_at(4, 11) == :print(:east)
  expect winter.sign_at(5, 11) == :brush_mark
  expect winter.sign_at(5, 10) == :print(:east)
  expect winter.time_left == longest_night - 3 - sweeping_time
}

test "a cliff stops her, and costs no time" {
  var winter = winter_with([0])
  go(edit winter, "aa")
  expect go(edit winter, "a") fails :blocked
  expect winter.time_left == longest_night - 2
}

test "the last pace of the night is enough to walk, but not to sweep" {
  var winter = winter_with([0])
  go(edit winter, "d" + "da".repeat(longest_night / 2 - 1))
  expect go(edit winter, " a") fails :out_of_time
  go(edit winter, "a")
  expect go(edit winter, "d") fails :out_of_time
}

test "a wait takes a pace, and leaves no mark or photo" {
  var winter = winter_with([0])
  winter.yeti = winter.team.site.cameras[0].step(:east)
  before = winter
  winter.wait()
  expect winter.time_left == longest_night - 1 and winter.yeti == before.yeti
  expect winter.traces == before.traces
}

test "she can wait until dawn, and no longer" {
  var winter = winter_with([0])
  for _ in 0..longest_night { winter.wait() }
  expect winter.wait() fails :out_of_time
  _ = winter.sleep()
  expect winter.wait() fails :winter_is_over
}

test "she can't sleep outside while it's dark" {
  var winter = winter_with([0])
  go(edit winter, "d")
  expect winter.sleep() fails :far_from_home
}

test "caught by the dawn, she bolts home and leaves prints all the way" {
  var winter = winter_with([0, 0])
  go(edit winter, "dddd" + "da".repeat(longest_night / 2 - 2))
  _ = winter.sleep()
  expect winter.is_home() and winter.night == 1 and winter.time_left == longest_night
  expect winter.sign_at(each(4..=7), 11) == :print(:west)
}

test "each night's snow falls on that night's marks too" {
  var winter = winter_with([2, 1, 3, 0])
  go(edit winter, "dda a")
  _ = winter.sleep()
  expect winter.sign_at(4, 11) == :brush_mark
  _ = winter.sleep()
  expect winter.sign_at(4, 11) is none and winter.sign_at(5, 11) == :print(:west)
  _ = winter.sleep()
  expect winter.traces.marks.is_empty()
}

test "spring comes after the last night, and then nothing moves" {
  var winter = winter_with([0, 0])
  _ = winter.sleep()
  expect winter.ending is none
  _ = winter.sleep()
  expect winter.ending == :spring
  expect go(edit winter, "d") fails :winter_is_over
  expect winter.sleep() fails :winter_is_over
}

test "with no fresh evidence, the scientists go home" {
  var winter = winter_with([0, 0, 0], boredom: 25)
  _ = winter.sleep()
  expect winter.ending is none
  _ = winter.sleep()
  expect winter.ending == :abandoned
}

test "walking straight home from the camp, night after night, brings them to the door" {
  // The path to a camera leads them to the whole trail home, which is 6 far prints and 4 near ones.
  var winter = winter_with([0, 0, 0, 0])
  for night in 0..2 {
    expect winter.ending is none and winter.team.notebook.suspicion(:g) == 28 * night
    go(edit winter, bare_raid)
    _ = winter.sleep()
  }

  expect winter.ending == :discovered
}

test "prints that the snow has buried by dawn are never found" {
  var winter = winter_with([6, 0])
  go(edit winter, bare_raid)
  expect winter.sleep().clues.is_empty()
}

test "a raid brings home one dish, however often she steps into the camp" {
  var winter = winter_with([0, 0], larder: 0)
  go(edit winter, bare_way_out + "dada" + bare_way_back)
  expect winter.loot() == 3
  _ = winter.sleep()
  expect winter.larder == 1 and winter.loot() == 0 and winter.ending is none
}

test "bolting home drops the loot, and steals nothing on the way through the camp" {
  var winter = winter_with([0, 0], larder: 5)
  go(edit winter, bare_way_out + "dd" + "da".repeat(longest_night / 2 - 7))
  _ = winter.sleep()
  expect winter.larder == 3 and winter.loot() == 0
}

test "the alarm rises after a raid, and otherwise falls as far as 0" {
  var winter = winter_with(List.filled(6, 9))
  for (steps, alarm) in [("", 0), (bare_way_out + "da" + bare_way_back, 1), ("da", 0), ("", 0)] {
    go(edit winter, steps)
    expect winter.next_alarm() == alarm
    _ = winter.sleep()
    expect winter.alarm == alarm
  }
}

test "a dropped dish raises the alarm, and a bolt through the camp doesn't" {
  var winter = winter_with([0, 0])
  go(edit winter, bare_way_out + "da".repeat(longest_night / 2 - 6))
  _ = winter.sleep()
  expect winter.alarm == 1

  winter = winter_with([0, 0])
  winter.yeti = valley.center.step(:east)
  winter.time_left = 0
  _ = winter.sleep()
  expect winter.sign_at(13, 9) == :print(:west) and winter.alarm == 0
}

test "she starves when the larder can't give her a night's meals" {
  var winter = winter_with([0, 0], larder: each(2, 3))
  _ = winter.sleep()
  expect winter.ending is none
  _ = winter.sleep()
  expect winter.ending == :starved
}

// How a winter of two nights ends, if its last morning brings just these troubles.
fn last_ending(is_hungry: Bool, is_tracked_home: Bool, is_bored: Bool) -> Ending? {
  var winter = winter_with([0, 0])
  go(edit winter, bare_raid)
  _ = winter.sleep()
  winter.outlooks[1].boredom = if is_bored { 999 } else { 0 }
  if is_hungry { winter.larder = 1 }
  if is_tracked_home { go(edit winter, bare_stroll) }
  report = winter.sleep()
  expect (report.entered == :g) == is_tracked_home and (winter.team.interest == 0) == is_bored
  winter.ending
}

test last_ending {
  false, false, false => :spring
  false, false, true  => :abandoned
  false, true, false  => :discovered
  false, true, true   => :discovered
  true, false, false  => :starved
  true, false, true   => :starved
  true, true, false   => :starved
  true, true, true    => :starved
}

test "a camera takes one photo a night, which no broom or blizzard hides" {
  var winter = winter_with([9, 9, 9], boredom: 20)
  camera = winter.team.site.cameras[0]
  go(edit winter, " " + keys_to(winter, [camera, winter.yeti]))
  [clue] = winter.sleep().clues else panic("expected one clue")
  expect clue.evidence.spot == camera and clue.evidence.sign is :photo(_)
  expect winter.team.interest == 50 + 12 - 20
  expect winter.traces.photos.is_empty() and winter.sleep().clues.is_empty()
}

test "a photo has the heading of her first step beside the camera" {
  var winter = winter_with([0, 0])
  (camera, heading) = (winter.team.site.cameras[0], each(Heading.all))
  winter.yeti = Spot { x: camera.x - 3 * heading.dx, y: camera.y - 3 * heading.dy }
  winter.step(heading, :walking)
  expect winter.traces.photos.is_empty()
  winter.step(heading, each(Gait.walking, :sweeping))
  go(edit winter, "ws")
  expect winter.traces.photos.get(camera)?.sign == :photo(heading)
}

test "a camera photographs her as she bolts past it" {
  var winter = winter_with([0, 0])
  camera = winter.team.site.cameras[0]
  winter.yeti = Spot { x: camera.x + 2, y: camera.y }
  winter.time_left = 0
  photos = winter.sleep().clues.map(clue => clue.evidence).filter(each => each.sign is :photo(_))
  expect photos.map(photo => (photo.spot, photo.sign)) == [(camera, :photo(:west))]
}

test "the preview in the den is just what the morning brings" {
  var winter = winter_with([each(0, 3, 6), 0], boredom: 5)
  go(edit winter, bare_way_out + "ssaaaaaa aaaa")
  preview = winter.preview()
  expect winter.sleep() == preview.report and winter.team.interest == preview.interest
}

test "once dawn has caught her, the preview includes the prints of her bolt" {
  var winter = winter_with([0, 0])
  go(edit winter, bare_way_out + "da".repeat(longest_night / 2 - 6))
  preview = winter.preview()
  expect winter.sleep() == preview.report
}

// One lantern walks west from the camp at (13, 9) to a camera at (8, 9), and back.
fn watched_from(x: Int, y: Int, time_left: Size = longest_night) -> Winter {
  var winter = Winter { ..winter_with([0, 0], boredom: 10), yeti: Spot { x, y }, time_left }
  winter.team = Expedition.arrive(Site.pitch(winter.valley, valley.center, [Spot { x: 8, y: 9 }]))
  winter.watch = posted(winter.team, winter.valley, 2, winter.night)
  winter
}

test "she's seen if the light comes to her, and then her night is over and the lanterns stop" {
  var winter = watched_from(12, 11)
  winter.wait()
  expect winter.sighting == Sighting { spot: winter.yeti, paces: 1 } and winter.time_left == 0
  expect winter.lanterns()[0].spot == Spot { x: 12, y: 9 } and winter.is_lit(winter.yeti)
  expect winter.wait() fails :out_of_time
  expect go(edit winter, "s") fails :out_of_time
  _ = winter.sleep()
  expect winter.is_home() and winter.sighting is none and winter.time_left == longest_night
}

test "she may step onto a spot that the light is leaving" {
  var winter = watched_from(13, 12)
  expect winter.is_lit(Spot { x: 13, y: 11 })
  go(edit winter, "w")
  expect winter.sighting is none and winter.time_left == longest_night - 1
}

test "only the end of a sweep counts" {
  // After 1 pace the light is on (12, 11), and after 2 it's on (11, 11).
  var passed_over = watched_from(12, 12), met = watched_from(11, 12)
  go(edit passed_over, " w")
  go(edit met, " w")
  expect passed_over.sighting is none and met.sighting?.paces == 2
}

test "she can be seen on the last pace of the night" {
  var winter = watched_from(13, 11, time_left: 1)
  winter.wait()
  expect winter.sighting?.paces == longest_night
}

test "nobody sees her during a bolt" {
  var winter = watched_from(17, 9, time_left: 1)
  winter.wait()
  expect winter.sighting is none
    and winter.valley.path(winter.yeti, winter.valley.mouth(:g)).any(spot => winter.is_lit(spot))
  report = winter.sleep()
  expect winter.team.interest == 50 - 10 + expedition.earned(report.clues)
}

// The same evening, had she lived in another cave and left the same traces.
fn Winter.moved_to(self, den: Cave) -> Winter { Winter { ..self, den, yeti: @valley.mouth(den) } }

// The same dusk, had she lived in another cave.
fn Winter.waking_in(self, den: Cave) -> Winter {
  var twin = @moved_to(den)
  twin.begin_night()
  twin
}

// Plays the raid that makes tonight's watch fair.
fn Winter.raid_unseen(edit self) {
  walk = @watch.find_raid(@valley, @yeti, @team.site.camp, @night_length)
    else panic("there's always a way")
  for spot in walk[1..] {
    heading = Heading.all.first_where(each => @yeti.step(each) == spot)
    make_move(edit self, Move { heading, gait: :walking })
  }

  expect @is_home() and @has_raided and @sighting is none
}

test "every night has an unseen raid from every unsearched cave, however high the alarm" (
  seed: u32,
) {
  set_time_limit(120s)
  var winter = Winter { ..Winter.new(seed), alarm: each(1, 5) }
  winter.begin_night()
  for edit outlook in winter.outlooks { outlook.boredom = 0 }
  while winter.ending is none {
    // She lives on in the cave that's least suspected, so that the winter is a long one.
    homes = winter.team.notebook.open_caves()
    for home in homes {
      var twin = winter.waking_in(home)
      expect twin.watch == winter.watch
      twin.raid_unseen()
    }

    winter = winter.waking_in(
      homes.min_by(cave => winter.team.notebook.suspicion(cave)) else panic("her den is still open")
    )
    winter.raid_unseen()
    _ = winter.sleep()
  }
}

test "if she leaves no evidence, the scientists do the same wherever she lives" (seed: u32) {
  game = Winter.new(seed)
  var first = Winter.begin(game.valley, :a, game.outlooks)
  var second = Winter.begin(game.valley, :e, game.outlooks)
  expect first.sleep() == second.sleep() and first.team.site == second.team.site
}

test "with the same evidence, the scientists do the same wherever she lives" (seed: u32) {
  set_time_limit(120s)
  var winter = Winter { ..Winter.new(seed), larder: 99 }, rng = random.new(seed)
  while winter.ending is none {
    winter.raid_unseen()

    // She carries on from either den, so that suspicion builds up on several caves.
    homes = winter.team.notebook.open_caves()
    var twin = winter.moved_to(rng.choice(homes) else panic("her den is still open"))
    expect winter.sleep() == twin.sleep() and winter.team.notebook == twin.team.notebook
    if twin.ending is none {
      expect winter.ending is not none or (winter.team == twin.team and winter.watch == twin.watch)
      if rng.chance(0.5) { winter = twin }
    }
  }
}

// Raids the camp where these leads have taken it, by a shortest way, and sleeps.
fn raid_after(game: Winter, leads: [Cave]) -> Winter {
  var winter = game, site = game.team.site
  for lead in leads { site = site.follow(game.valley, [lead], none) }
  winter.team = Expedition.arrive(site)
  winter.begin_night()
  go(edit winter, keys_to(winter, [site.camp, game.yeti]))
  _ = winter.sleep()
  winter
}

test "the camp doesn't move too far for a raid, even in a valley that has room to" {
  // These leads once took it 31 steps from the den.
  game = Winter.new(483)
  expect game.den == :a
  expect raid_after(game, [:d, :d, :d, :e, :d, :e]).larder == 3 + game.tonight().dish.meals - 2
}

type Leads = List<Cave> where it.size <= 11

test "wherever the camp goes, there's time to raid it from every cave" (seed: u32, leads: Leads) {
  set_time_limit(120s)
  game = Winter { ..Winter.new(seed).moved_to(each(Cave.all)), night: each(0, 11) }
  expect raid_after(game, leads).larder == 3 + game.tonight().dish.meals - 2
}

expect 2 * valley.longest_commute <= longest_night

test "the nights shorten after the sixth, and spare paces aren't carried over" {
  var winter = winter_with(List.filled(12, 0), larder: 24)
  waits = each(0, 1, 42)
  for paces in paces_by_night {
    expect winter.time_left == paces
    for _ in 0..waits { winter.wait() }
    _ = winter.sleep()
  }

  expect winter.ending == :spring
}

// The paces of a night, counted from 1, if the camp is this many steps from the den.
fn paces_with_commute(night: Size, steps: Int) -> Int {
  var winter = Winter { ..winter_with(List.filled(12, 0)), night: night - 2 }
  camp = Spot { x: 3 + steps - 8, y: 3 }
  winter.team =
    Expedition.arrive(Site.pitch(winter.valley, camp, Site.first(winter.valley).cameras))
  _ = winter.sleep()
  winter.time_left
}

test paces_with_commute {
  6, 30  => 60
  7, 28  => 57
  7, 29  => 58
  8, 27  => 54
  8, 28  => 56
  12, 21 => 42
  12, 22 => 44
  12, 30 => 60
}

test "a night that's lengthened has just time for a raid, and no lanterns" {
  // One of this valley's caves is 28 steps from the first camp.
  dusk = Winter { ..Winter.new(20166), night: 10, alarm: 6 }
  var winter = dusk.waking_in(
    Cave.all.max_by(cave => dusk.valley.route(valley.center, dusk.valley.mouth(cave)).size)
      else panic("there are caves")
  )
  expect winter.time_left == 56 and winter.watch.size() == 0
  winter.raid_unseen()
  expect winter.time_left == 0 and winter.loot() == winter.tonight().dish.meals
}

test "any cave can be the den" {
  expect Set.of(List.filled_by(40, seed => Winter.new(u32(seed)).den)).size == Cave.all.size
}
