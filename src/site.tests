import random
import ./geometry { Heading }

const bare = Valley.bare()

test "with nothing to go on, they stay where they are" {
  site = Site.first(bare)
  expect site.follow(bare, [], none) == site
}

test "the camp heads for the likeliest cave, and stops short of it" {
  var site = Site.first(bare)
  for distance in [8, 5, 5] {
    site = site.follow(bare, [:d, :g], none)
    expect site.camp.distance(bare.mouth(:d)) == distance
  }
}

test "cameras go to the two likeliest caves, and to the end of the trail" {
  trail_end = Spot { x: 14, y: 13 }
  site = Site.first(bare).follow(bare, [:d, :g, :a], trail_end)
  expect site.cameras[0].distance(bare.mouth(:d)) == camera_clearance
  expect site.cameras[1].distance(bare.mouth(:g)) == camera_clearance
  expect site.cameras[2] == trail_end
}

test "on a morning with no trail, the third camera stays where it is" {
  trail_end = Spot { x: 14, y: 13 }
  site = Site.first(bare).follow(bare, [:d, :g], trail_end).follow(bare, [:d, :g], none)
  expect site.cameras.has(trail_end)
}

type Leads = List<Cave> where it.size <= 6

test "wherever they go, the pantry can be reached, and neither it nor a cave is in a camera's view" (
  seed: u32,
  leads: Leads,
) {
  var rng = random.new(seed)
  land = Valley.generate(edit rng)
  var site = Site.first(land)
  for lead in leads {
    site = site.follow(land, [lead], rng.choice(site.round))
    expect land.ground_at(site.camp).is_walkable and land.cave_at(site.camp) is none
    expect site.cameras.size == camera_count
    for camera in site.cameras {
      expect site.round.has(camera) and not has_in_view(camera, site.camp)
      expect not Cave.all.any(cave => has_in_view(camera, land.mouth(cave)))
    }
  }
}

// The spots that can be walked to from any of `start`, in this many steps or fewer.
fn spread(land: Valley, start: [Spot], steps: Int) -> Set<Spot> {
  var spots = Set.of(start)
  for _ in 0..steps {
    for spot in spots.keys() {
      neighbors = Heading.all.map(heading => spot.step(heading))
      spots.extend(neighbors.filter(next => land.ground_at(next) is :snow | :ice | :rock))
    }
  }

  spots
}

test "each move of the camp, the cameras and the round is as NOTES.md says" (
  seed: u32,
  leads: Leads,
) {
  set_time_limit(120s)
  var rng = random.new(seed)
  land = Valley.generate(edit rng)
  mouths = Cave.all.map(cave => land.mouth(cave))
  var site = Site.first(land)
  for lead in leads {
    runner_up = Cave.all[(Int(lead) + 1 + rng.below(6)) % 7]
    suspects = copy [lead, runner_up][..min(rng.below(4), 2)]
    trail_end: Spot? = if rng.chance(0.6) { rng.choice(site.round) } else { none }
    before = site
    site = site.follow(land, suspects, trail_end)
    expect spread(land, [before.camp], 3).has(site.camp)
    expect mouths.all(mouth => site.camp.distance(mouth) >= 5)
    to_lead = land.steps_from(land.mouth(lead))
    expect site.camp == before.camp
      or (not suspects.is_empty() and to_lead[site.camp] < to_lead[before.camp])

    // Each lead takes one camera, and each other camera keeps its own post.
    var posts = copy before.cameras, taken = mouths + [site.camp]
    for number, cave in suspects { posts[number] = land.mouth(cave) }
    if trail_end is some(spot) { posts[suspects.size] = spot }
    for number, wish in posts {
      (camera, steps) = (site.cameras[number], land.steps_from(wish))
      clear = steps.keys().filter(spot => taken.all(other => spot.distance(other) >= 3))
      expect clear.has(camera) and clear.all(spot => steps[spot] >= steps[camera])
      ties = clear.filter(spot => steps[spot] == steps[camera])
      expect ties.all(spot => spot.distance(site.camp) >= camera.distance(site.camp))
      taken.push(camera)
    }

    paths = site.cameras.flat_map(camera => land.path(site.camp, camera))
    round = spread(land, [site.camp], 3).union(spread(land, paths, 1))
    expect Set.of(site.round) == round and site.round.size == round.size
  }
}
