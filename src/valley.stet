// The lie of the land, which everyone knows and nothing changes. It doesn't say which cave is the
// den, so the scientists can be given all of it.
import random { Rng }
import ./geometry { Heading, Spot, steps_apart }

pub const width = 27
pub const height = 18
pub const center = Spot { x: 13, y: 9 }

// A raid has to fit in the longest night, so the camp is never a longer walk than this from any
// cave.
pub const longest_commute = 30

const pine_groves = 20
const scree_patches = 9

pub table Ground | is_walkable: Bool {
  snow           | true
  ice            | true
  rock           | true
  pine           | false
  cliff          | false
}

// The caves ring the valley clockwise. Each is within a step or two of its `anchor`.
pub table Cave | letter: Str | anchor: Spot {
  a            | "A"         | Spot { x: 4, y: 4 }
  b            | "B"         | Spot { x: 12, y: 2 }
  c            | "C"         | Spot { x: 20, y: 3 }
  d            | "D"         | Spot { x: 24, y: 9 }
  e            | "E"         | Spot { x: 19, y: 15 }
  f            | "F"         | Spot { x: 10, y: 15 }
  g            | "G"         | Spot { x: 3, y: 11 }
}

// `ground` leaves out the cliffs.
pub type Valley { ground: Map<Spot, Ground>, mouths: [Spot; 7] }

// Everywhere that can be walked on in the result can be reached from everywhere else.
pub fn Valley.generate(edit rng: Rng) -> Valley {
  claim result.is_handy_for_every_cave(center)

  loop {
    valley = Valley.sketch(edit rng)
    walkable = valley.ground.count((_, ground) => ground.is_walkable)
    if valley.steps_from(center).size == walkable and valley.is_handy_for_every_cave(center) {
      return valley
    }
  }
}

// A valley with nothing in it but snow and its caves, in which it's easy to work out examples.
pub fn Valley.bare() -> Valley {
  var valley = Valley { ground: Map(), mouths: [center; 7] }
  for y in 1..height - 1 {
    for x in 1..width - 1 { valley.ground[Spot { x, y }] = :snow }
  }

  for cave in Cave.all { valley.dig(cave, cave.anchor) }
  valley
}

// Pines may wall off a part of the result.
fn Valley.sketch(edit rng: Rng) -> Valley {
  var valley = Valley.bare()
  valley.ground.retain((spot, _) => rim_distance(spot) < 1.0 - 0.25 * rng.float())
  for cave in Cave.all { valley.paint(cave.anchor, :snow) }
  for _ in 0..pine_groves { valley.scatter(:pine, 3, edit rng) }
  for _ in 0..scree_patches { valley.scatter(:rock, 4, edit rng) }
  valley.freeze_stream(edit rng)
  valley.clear_around(center)
  for cave in Cave.all {
    mouth = cave.anchor.step(Heading.all[rng.below(Heading.all.size)])
    valley.clear_around(mouth)
    valley.dig(cave, mouth)
  }

  valley
}

// This is 0 in the middle of the valley, and 1 along a rectangle with rounded corners.
fn rim_distance(spot: Spot) -> F64 {
  across = F64(2 * spot.x - (width - 1)) / F64(width - 1)
  down = F64(2 * spot.y - (height - 1)) / F64(height - 1)
  across.powi(4) + down.powi(4)
}

// Cliffs are left as they are.
fn Valley.paint(edit self, spot: Spot, ground: Ground) {
  if @ground.has(spot) { @ground[spot] = ground }
}

fn Valley.scatter(edit self, ground: Ground, size: Int, edit rng: Rng) {
  var spot = Spot { x: rng.below(width), y: rng.below(height) }
  for _ in 0..size {
    @paint(spot, ground)
    spot = spot.step(Heading.all[rng.below(Heading.all.size)])
  }
}

// The stream winds from north to south, on one side of the valley.
fn Valley.freeze_stream(edit self, edit rng: Rng) {
  bed = center.x + if rng.chance(0.5) { 4 } else { -5 }
  var x = bed
  for y in 0..height {
    @paint(Spot { x, y }, :ice)
    x = (x + rng.between(-1, 1)).clamp(bed - 2, bed + 2)
    @paint(Spot { x, y }, :ice)
  }
}

// Snow on every side means that nobody gets in or out of here without leaving some trace.
fn Valley.clear_around(edit self, spot: Spot) {
  for y in spot.y - 1..=spot.y + 1 {
    for x in spot.x - 1..=spot.x + 1 {
      if 0 < x < width - 1 and 0 < y < height - 1 { @ground[Spot { x, y }] = :snow }
    }
  }
}

fn Valley.dig(edit self, cave: Cave, mouth: Spot) {
  @mouths[Int(cave)] = mouth
  @ground[mouth] = :rock
}

pub fn Valley.ground_at(self, spot: Spot) -> Ground { @ground.get(spot) else :cliff }

pub fn Valley.mouth(self, cave: Cave) -> Spot { @mouths[Int(cave)] }

pub fn Valley.cave_at(self, spot: Spot) -> Cave? {
  Cave.all.first_where(cave => @mouth(cave) == spot)
}

// How many steps it takes to walk to each spot that's at most `limit` steps away, nearest first.
pub fn Valley.steps_from(self, origin: Spot, limit: Int = width * height) -> Map<Spot, Int> {
  claim every spot, count in result { steps_apart(origin, spot) <= count <= max(limit, 0) }

  var steps = Map.of_pairs([(origin, 0)]), done = 0
  while done < steps.size and steps.value_at(done) < limit {
    (spot, so_far) = (steps.key_at(done), steps.value_at(done))
    for heading in Heading.all {
      next = spot.step(heading)
      if @ground_at(next).is_walkable and not steps.has(next) { steps[next] = so_far + 1 }
    }

    done += 1
  }

  steps
}

pub fn Valley.is_handy_for_every_cave(self, spot: Spot) -> Bool {
  steps = @steps_from(spot, longest_commute)
  Cave.all.all(cave => steps.has(@mouth(cave)))
}

// The steps in a shortest walk from a cave to the camp, which is always handy for it.
pub fn Valley.commute(self, cave: Cave, camp: Spot) -> Int {
  @steps_from(camp, longest_commute)[@mouth(cave)]
}

// A shortest walk between two walkable spots, which keeps close to the straight line.
pub fn Valley.route(self, from: Spot, to: Spot) -> List<Heading> {
  claim if from == to { result.is_empty() }
  claim from.x + result.sum(heading => heading.dx) == to.x
  claim from.y + result.sum(heading => heading.dy) == to.y

  steps = @steps_from(to)
  var route = List<Heading>(), spot = from
  while spot != to {
    invariant from.x + route.sum(heading => heading.dx) == spot.x
    invariant from.y + route.sum(heading => heading.dy) == spot.y

    closer = Heading.all.filter(heading => steps.get(spot.step(heading)) == steps[spot] - 1)
    heading = closer.max_by(each => each.dx * (to.x - spot.x) + each.dy * (to.y - spot.y))
      else panic("every spot on a route has a neighbor that's closer to its end")
    route.push(heading)
    spot = spot.step(heading)
  }

  route
}

// The spots along `route`, which include `to` but not `from`.
pub fn Valley.path(self, from: Spot, to: Spot) -> List<Spot> {
  var path = List<Spot>()
  for heading in @route(from, to) { path.push((path.last() else from).step(heading)) }
  path
}
