import random

const bare = Valley.bare()

// The camp is at (13, 9). From left to right, the cameras are west, north and south of it.
fn crossroads() -> Site {
  Site.pitch(bare, valley.center, [
    Spot { x: 13, y: 13 },
    Spot { x: 13, y: 5 },
    Spot { x: 8, y: 9 },
  ])
}

fn first_headings(alarm: Size) -> List<Heading> {
  Watch.post(bare, crossroads(), Cave.all, alarm, 60)
    .lanterns_after(0)
    .map(lantern => lantern.heading)
}

test first_headings {
  0  => []
  1  => []
  2  => [:west]
  3  => [:west]
  4  => [:west, :north]
  5  => [:west, :north]
  6  => [:west, :north, :south]
  11 => [:west, :north, :south]
}

test "a lantern walks to its camera, back, and out again, without pausing" {
  watch = Watch.post(bare, crossroads(), Cave.all, 2, 60)
  walk = List.filled_by(12, paces => watch.lanterns_after(paces)[0])
  expect walk.map(lantern => lantern.spot.x) == [13, 12, 11, 10, 9, 8, 9, 10, 11, 12, 13, 12]
  expect walk.map(lantern => lantern.heading.dx) == [-1, -1, -1, -1, -1, 1, 1, 1, 1, 1, -1, -1]
}

// A valley, with the camp and cameras where a few mornings' leads have taken them.
fn random_site(seed: u32) -> (Valley, Site) {
  var rng = random.new(seed)
  land = Valley.generate(edit rng)
  var site = Site.first(land)
  for _ in 0..rng.below(5) {
    site = site.follow(land, [Cave.all[rng.below(7)]], rng.choice(site.round))
  }

  (land, site)
}

fn with_neighbors(land: Valley, spot: Spot) -> List<Spot> {
  neighbors = Heading.all.map(heading => spot.step(heading))
  [spot] + neighbors.filter(next => land.ground_at(next) is :snow | :ice | :rock)
}

// A plain model of the light, at dusk and after each pace of the night.
fn light_by_pace(land: Valley, site: Site, lanterns: Int) -> List<Set<Spot>> {
  var light = List.filled(61, Set<Spot>())
  for camera in site.cameras.sorted_by(each => 100 * each.x + each.y)[..lanterns] {
    out = land.path(site.camp, camera)
    var walk = [site.camp] + List<Spot>()
    while walk.size < light.size { walk += out + out.reversed()[1..] + [site.camp] }
    for paces, edit lit in light {
      for near in with_neighbors(land, walk[paces]) { lit.extend(with_neighbors(land, near)) }
      for cave in Cave.all { _ = lit.swap_remove(land.mouth(cave)) }
    }
  }

  light
}

test "all night, the light is within a 2-step walk of a lantern, and off the caves" (seed: u32) {
  set_time_limit(120s)
  (land, site) = random_site(seed)
  watch = Watch.post(land, site, [], 6, 60)
  for paces, lit in light_by_pace(land, site, 3) {
    for y in 0..valley.height {
      for x in 0..valley.width {
        expect watch.lights(land, Spot { x, y }, paces) == lit.has(Spot { x, y })
      }
    }
  }
}

test "a cave's mouth stays dark, even with a lantern in it" {
  mouth = bare.mouth(:g)
  watch = Watch { beats: [Beat { path: [mouth, mouth.step(:east)] }] }
  expect not watch.lights(bare, mouth, each(0, 1))
  expect watch.lights(bare, mouth.step(:west), each(0, 1))
}

// A plain model of a fair watch, which follows everywhere that she could be after each pace.
fn can_raid(land: Valley, camp: Spot, home: Spot, light: [Set<Spot>]) -> Bool {
  var places = Set.of([(home, false)])
  for lit in light[1..] {
    var later = Set<(Spot, Bool)>()
    for (spot, has_raided) in places {
      for next in with_neighbors(land, spot) {
        if not lit.has(next) { later.add((next, has_raided or next == camp)) }
      }
    }

    if later.has((home, true)) { return true }
    places = later
  }

  false
}

// Short nights are tried too, since they more often keep a lantern in bed.
test "a lantern stays in bed only if some open cave would have no unseen raid" (seed: u32) {
  set_time_limit(120s)
  (land, site) = random_site(seed)
  var rng = random.new(seed)
  (open_caves, dawn) = (Cave.all.filter(_ => rng.chance(0.7)), each(40, 60))
  var lanterns = 3
  while lanterns > 0 {
    light = light_by_pace(land, site, lanterns)
    if open_caves.all(cave => can_raid(land, site.camp, land.mouth(cave), light[..=dawn])) { break }
    lanterns -= 1
  }

  watch = Watch.post(land, site, open_caves, 6, dawn)
  expect watch.beats == Watch.post(land, site, [], 6, dawn).beats[..lanterns]
}

test "a raid may end on the last pace of the night, and a searched cave needs none" {
  (site, mouth) = (crossroads(), bare.mouth(:a))
  light = light_by_pace(bare, site, 1)
  dawn = List.filled_by(61, paces => can_raid(bare, site.camp, mouth, light[..=paces])).find(true)
    else panic("there's a raid from A")
  expect Watch.post(bare, site, [:a], 2, dawn).size() == 1
  expect Watch.post(bare, site, [:a, :b], 2, dawn - 1).size() == 0
  expect Watch.post(bare, site, [:b], 2, dawn - 1).size() == 1
}
