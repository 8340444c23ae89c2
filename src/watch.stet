// The lanterns that guard the pantry at night. Like the rest of the expedition, they're never told
// where the den is.
import ./geometry { Heading, Spot, steps_apart }
import ./site { Site, camera_count }
import ./valley { Cave, Valley }

// Each lantern takes this much more alarm to bring out.
pub const alarm_per_lantern = 2

// A lantern lights every spot within a walk of this many steps.
pub const light_range = 2

// `heading` is the way that it will step next.
pub data Lantern { spot: Spot, heading: Heading }

// One lantern's way from the camp to its camera, including both.
type Beat { path: List<Spot> }

fn Beat.spot_after(self, paces: Size) -> Spot {
  lap = 2 * (@path.size - 1)
  along = paces % lap
  @path[min(along, lap - along)]
}

// One night's lanterns. Where they are depends only on how many paces have passed since dusk.
pub type Watch { beats: List<Beat> }

pub fn Watch.post(land: Valley, site: Site, alarm: Size) -> Watch {
  claim result.size() == min(called_out(alarm), site.cameras.size)

  cameras = site.cameras_from_left()
  wanted = cameras.first_items(min(alarm / alarm_per_lantern, camera_count))
  Watch { beats: wanted.map(camera => Beat { path: [site.camp] + land.path(site.camp, camera) }) }
}

pub spec fn called_out(alarm: Int) -> Int {
  if alarm >= 6 { 3 } else if alarm >= 4 { 2 } else if alarm >= 2 { 1 } else { 0 }
}

pub fn Watch.size(self) -> Size { @beats.size }

pub fn Watch.lanterns_after(self, paces: Size) -> List<Lantern> {
  @beats.map(beat => {
    (spot, next) = (beat.spot_after(paces), beat.spot_after(paces + 1))
    heading = Heading.all.first_where(each => spot.step(each) == next)
      else panic("a lantern never pauses or leaps")
    Lantern { spot, heading }
  })
}

pub fn Watch.lights(self, land: Valley, spot: Spot, paces: Size) -> Bool {
  claim if result {
    (every cave: Cave { land.mouth(cave) != spot })
      and any beat in @beats { steps_apart(beat.spot_after(paces), spot) <= 2 }
  }

  land.cave_at(spot) is none and @beats.any(beat => shines(land, beat.spot_after(paces), spot))
}

// The distance is only tested first because it's quicker than the walk.
fn shines(land: Valley, lantern: Spot, spot: Spot) -> Bool {
  lantern.distance(spot) <= light_range and land.steps_from(lantern, light_range).has(spot)
}
