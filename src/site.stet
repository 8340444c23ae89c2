// Where the scientists put their camp and cameras, and the round that they walk between them.
import ./geometry { Spot }
import ./valley { Cave, Valley }

pub const camera_count = 3

// The camp moves this many steps in a day at most, and stays this far from every cave.
const camp_pace = 3
const camp_clearance = 5

// A camera is this far from the camp, the caves and the other cameras, so that none of them is
// in its view.
const camera_clearance = 3

// The round covers this many steps from the camp, and from the path to each camera.
const camp_range = 3
const path_range = 1

// `round` is what they'll look at in the morning, whatever the night brings.
pub type Site {
  pub readonly camp: Spot,
  pub readonly cameras: List<Spot>,
  pub readonly round: List<Spot>,
}

// Each camera goes as near as it can to one of the `wanted` spots, in order.
pub fn Site.pitch(land: Valley, camp: Spot, wanted: [Spot]) -> Site {
  var cameras = List<Spot>(), round = Set.of(land.steps_from(camp, camp_range).keys())
  var hidden = Cave.all.map(cave => land.mouth(cave)) + [camp]
  for wish in wanted.first_items(camera_count) {
    camera = nearest_clear_spot(land, wish, hidden, camp)
    cameras.push(camera)
    hidden.push(camera)
    for spot in land.path(camp, camera) { round.extend(land.steps_from(spot, path_range).keys()) }
  }

  Site { camp, cameras, round: round.keys() }
}

fn nearest_clear_spot(land: Valley, wish: Spot, hidden: [Spot], toward: Spot) -> Spot {
  steps = land.steps_from(wish)
  clear = steps.keys().filter(spot => hidden.all(other => spot.distance(other) >= camera_clearance))
  clear.min_by(spot => (steps[spot], spot.distance(toward)))
    else panic("a valley has far more room than the cameras need")
}

// They begin in the middle of the valley, with a camera out in each of three directions.
pub fn Site.first(land: Valley) -> Site {
  posts = [Cave.a, :c, :f].map(cave => {
    path = land.path(valley.center, land.mouth(cave))
    path[path.size / 2]
  })

  Site.pitch(land, valley.center, posts)
}

// The camp heads for the likeliest cave. Cameras go to the two likeliest and to the end of the
// morning's trail, and any that are left over stay about where they are.
pub fn Site.follow(self, land: Valley, suspects: [Cave], trail_end: Spot?) -> Site {
  claim result.camp == @camp or land.is_handy_for_every_cave(result.camp)

  var camp = @camp
  if suspects.first() is some(likeliest) {
    path = land.path(@camp, land.mouth(likeliest))
    camp = path.first_items(camp_pace).last_where(spot => is_campsite(land, spot)) else @camp
  }

  var wanted = suspects.first_items(2).map(cave => land.mouth(cave))
  if trail_end is some(spot) { wanted.push(spot) }
  wanted.extend(@cameras.last_items(camera_count - wanted.size))
  Site.pitch(land, camp, wanted)
}

// The upper one is first on a tie.
pub fn Site.cameras_from_left(self) -> List<Spot> {
  @cameras.sorted_by(camera => (camera.x, camera.y))
}

// Every cave counts alike, so that where they may camp says nothing about the den.
fn is_campsite(land: Valley, spot: Spot) -> Bool {
  Cave.all.all(cave => spot.distance(land.mouth(cave)) >= camp_clearance)
    and land.is_handy_for_every_cave(spot)
}

pub spec fn is_on_or_beside(camera: Spot, spot: Spot) -> Bool {
  camera.x - 1 <= spot.x <= camera.x + 1 and camera.y - 1 <= spot.y <= camera.y + 1
}

// A camera's view is its own spot, and the eight around it.
pub fn has_in_view(camera: Spot, spot: Spot) -> Bool {
  claim result == is_on_or_beside(camera, spot)

  (spot.x - camera.x).abs() <= 1 and (spot.y - camera.y).abs() <= 1
}
