// The lanterns that guard the pantry at night. Like the rest of the expedition, they're never told
// where the den is.
import ./geometry { Heading, Spot, steps_apart }
import ./site { Site, camera_count }
import ./valley { Cave, Valley }

// Each lantern takes this much more alarm to bring out.
pub const alarm_per_lantern = 2

// A lantern lights every spot within a walk of this many steps.
pub const light_range = 2

// `heading` is the way that it will step next.
pub data Lantern { spot: Spot, heading: Heading }

// One lantern's way from the camp to its camera, including both.
type Beat { path: List<Spot> }

fn Beat.spot_after(self, paces: Size) -> Spot {
  lap = 2 * (@path.size - 1)
  along = paces % lap
  @path[min(along, lap - along)]
}

// One night's lanterns. Where they are depends only on how many paces have passed since dusk.
pub type Watch { beats: List<Beat> }

pub fn Watch.in_bed() -> Watch { Watch { beats: [] } }

// Brings out as many lanterns as the alarm calls for, less any that would be unfair to a yeti in
// one of the `open_caves`, who has `max_paces` for her raid. The caves all count alike, so the
// watch says nothing about the den.
pub fn Watch.post(
  land: Valley,
  site: Site,
  open_caves: [Cave],
  alarm: Size,
  max_paces: Size,
) -> Watch {
  claim result.size() <= called_out(alarm)
  claim every cave in open_caves { result.is_fair_to(cave, land, site.camp, max_paces) }

  cameras = site.cameras_from_left()
  wanted = cameras.first_items(min(alarm / alarm_per_lantern, camera_count))
  beats = wanted.map(camera => Beat { path: [site.camp] + land.path(site.camp, camera) })
  var watch = Watch { beats }
  while not open_caves.all(cave => watch.is_fair_to(cave, land, site.camp, max_paces)) {
    _ = watch.beats.pop()
  }

  watch
}

pub spec fn called_out(alarm: Int) -> Int {
  if alarm >= 6 { 3 } else if alarm >= 4 { 2 } else if alarm >= 2 { 1 } else { 0 }
}

pub fn Watch.size(self) -> Size { @beats.size }

pub fn Watch.lanterns_after(self, paces: Size) -> List<Lantern> {
  @beats.map(beat => {
    (spot, next) = (beat.spot_after(paces), beat.spot_after(paces + 1))
    heading = Heading.all.first_where(each => spot.step(each) == next)
      else panic("a lantern never pauses or leaps")
    Lantern { spot, heading }
  })
}

pub fn Watch.lights(self, land: Valley, spot: Spot, paces: Size) -> Bool {
  claim if result {
    (every cave: Cave { land.mouth(cave) != spot })
      and any beat in @beats { steps_apart(beat.spot_after(paces), spot) <= 2 }
  }

  land.cave_at(spot) is none and @beats.any(beat => shines(land, beat.spot_after(paces), spot))
}

// The distance is only tested first because it's quicker than the walk.
fn shines(land: Valley, lantern: Spot, spot: Spot) -> Bool {
  lantern.distance(spot) <= light_range and land.steps_from(lantern, light_range).has(spot)
}

// With no lanterns there's nothing to search for, since her night always has time for the walk.
pub fn Watch.is_fair_to(self, cave: Cave, land: Valley, camp: Spot, max_paces: Size) -> Bool {
  @beats.is_empty() or @find_raid(land, land.mouth(cave), camp, max_paces) is not none
}

// Whether each pace of `walk` is a wait or a step that ends on open ground and in the dark.
spec fn Watch.misses(self, walk: [Spot], land: Valley) -> Bool {
  every paces in 1..walk.size {
    steps_apart(walk[paces - 1], walk[paces]) <= 1
      and land.ground_at(walk[paces]) is :snow | :ice | :rock
      and not @lights(land, walk[paces], paces)
  }
}

// A way from `home` into the camp and back, unseen, as her spot at dusk and after each pace. This
// heads straight for its goal, and backs out of each dead end until it has tried every way.
pub fn Watch.find_raid(self, land: Valley, home: Spot, camp: Spot, max_paces: Size) -> List<Spot>? {
  claim if result is some(walk) {
    walk.first() == home
      and walk.has(camp)
      and walk.last() == home
      and walk.size - 1 <= max_paces
      and @misses(walk, land)
  }

  (to_camp, to_home) = (land.steps_from(camp), land.steps_from(home))
  var walk: List<Spot> = [home], tried = Set<(Spot, Int, Bool)>()
  while walk.last() is some(spot) {
    invariant walk.is_empty() or walk[0] == home

    // Any start of an unseen walk is unseen too, so backing out of a dead end keeps this true.
    invariant walk.size - 1 <= max_paces and @misses(walk, land)

    (paces, has_raided) = (walk.size, walk.has(camp))
    if has_raided and spot == home { return walk }

    var best: Spot? = none, fewest = max_paces - paces + 1
    for next in Heading.all.map(heading => spot.step(heading)) + [spot] {
      invariant fewest <= max_paces - paces + 1
      invariant if best is some(way) {
        paces <= max_paces
          and steps_apart(spot, way) <= 1
          and land.ground_at(way).is_walkable
          and not @lights(land, way, paces)
      }

      if not land.ground_at(next).is_walkable or tried.has((next, paces, has_raided)) { continue }
      to_go = if has_raided { to_home[next] } else { to_camp[next] + to_home[camp] }
      if to_go < fewest and not @lights(land, next, paces) {
        best = next
        fewest = to_go
      }
    }

    if best is some(next) {
      tried.add((next, paces, has_raided))
      walk.push(next)
    } else {
      _ = walk.pop()
    }
  }

  none
}
