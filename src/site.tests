import random

const bare = Valley.bare()

test "with nothing to go on, they stay where they are" {
  site = Site.first(bare)
  expect site.follow(bare, [], none) == site
}

test "the camp heads for the likeliest cave, and stops short of it" {
  var site = Site.first(bare)
  for distance in [8, 5, 5] {
    site = site.follow(bare, [:d, :g], none)
    expect site.camp.distance(bare.mouth(:d)) == distance
  }
}

test "cameras go to the two likeliest caves, and to the end of the trail" {
  trail_end = Spot { x: 14, y: 13 }
  site = Site.first(bare).follow(bare, [:d, :g, :a], trail_end)
  expect site.cameras[0].distance(bare.mouth(:d)) == camera_clearance
  expect site.cameras[1].distance(bare.mouth(:g)) == camera_clearance
  expect site.cameras[2] == trail_end
}

type Leads = List<Cave> where it.size <= 6

test "wherever they go, the pantry can be reached, and no camera watches it or a cave" (
  seed: u32,
  leads: Leads,
) {
  var rng = random.new(seed)
  land = Valley.generate(edit rng)
  var site = Site.first(land)
  for lead in leads {
    site = site.follow(land, [lead], rng.choice(site.round))
    expect land.ground_at(site.camp).is_walkable and land.cave_at(site.camp) is none
    expect site.cameras.size == camera_count
    for camera in site.cameras {
      expect site.round.has(camera) and not can_see(camera, site.camp)
      expect not Cave.all.any(cave => can_see(camera, land.mouth(cave)))
    }
  }
}
