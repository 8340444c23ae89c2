import random
import ./geometry { Heading }

const land = Valley.bare()

// The camp is at (13, 9), so its round reaches west as far as (10, 9).
fn without_cameras() -> Expedition { Expedition.arrive(Site.pitch(land, valley.center, [])) }

// Prints along row 9, at these columns.
fn trail(columns: [Int], heading: Heading = :west) -> Traces {
  var left = Traces.new()
  for x in columns { left.tread(Spot { x, y: 9 }, heading) }
  left
}

fn columns_found(left: Traces) -> List<Int> {
  var team = without_cameras()
  team.search(land, left, 0).clues.map(clue => clue.evidence.spot.x)
}

test "prints that they don't reach earn nothing, and stay off the map" {
  var team = without_cameras()
  expect team.search(land, trail([9, 8, 7]), 10).clues.is_empty()
  expect team.interest == first_interest - 10 and team.notebook.suspects().is_empty()
}

test "they follow a trail out of their round, over a gap of one but not of two" {
  expect columns_found(trail([10, 9, 7, 6, 3, 2])) == [10, 9, 7, 6]
}

test "a sighting earns 20, and casts no suspicion" {
  var team = without_cameras()
  report = team.search(land, Traces.new(), 5, sighting: Spot { x: 4, y: 11 })
  expect team.interest == first_interest + 20 - 5
  expect report.clues.is_empty() and team.notebook == Notebook.new()
}

test "the spot where she was seen joins the end of that morning's round, if it isn't in it" {
  var team = without_cameras()
  (round, outside) = (team.site.round, Spot { x: 4, y: 11 })
  expect team.search(land, Traces.new(), 0, sighting: outside).reached == round + [outside]
  expect team.search(land, Traces.new(), 0, sighting: valley.center).reached == round
  expect team.search(land, Traces.new(), 0).reached == round
}

test "they pick up her trail where she was seen, and follow it as far as one from their round" {
  var left = trail([8, 7, 6, 5, 4, 3, 2]), team = without_cameras()
  for y in 1..9 { left.tread(Spot { x: 1, y }, :north) }
  expect columns_found(left).is_empty()
  expect team.search(land, left, 0, sighting: Spot { x: 8, y: 9 }).clues.size == 1 + 10 + 2
}

test "they note a brush mark, but don't follow it" {
  var left = trail([10, 9, 8, 7])
  left.sweep(Spot { x: 10, y: 9 })
  expect columns_found(left) == [10]
}

test "prints on their round don't tire them, and they look around every one" {
  var left = Traces.new(), team = without_cameras()
  for spot in team.site.round { left.tread(spot, :north) }
  reached = team.search(land, left, 0).reached
  expect Set.of(reached) == Set.of(land.steps_from(valley.center, 5).keys())
}

test "they don't follow a trail again once they've examined its start" {
  var team = without_cameras(), left = trail([10])
  _ = team.search(land, left, 0)
  left.tread(Spot { x: 9, y: 9 }, :west)
  expect team.search(land, left, 0).clues.is_empty()
}

test "they look around each fresh print on their round, and the first 10 beyond it" (seed: u32) {
  var rng = random.new(seed), left = Traces.new(), team = without_cameras()
  for spot, _ in land.steps_from(valley.center) {
    if rng.chance(0.4) { left.tread(spot, :west) }
  }

  round = team.site.round
  reached = team.search(land, left, 0).reached
  prints = reached.filter(spot => left.marks.has(spot))
  followed = prints.first_items(prints.count(spot => round.has(spot)) + 10)
  around = followed.flat_map(spot => land.steps_from(spot, 2).keys())
  expect Set.of(reached) == Set.of(round + around)
}

test "evidence that they don't reach changes nothing that they do" (seed: u32) {
  var rng = random.new(seed), left = Traces.new()
  everywhere = land.steps_from(valley.center).keys()
  for spot in everywhere {
    if rng.chance(0.15) { left.tread(spot, :west) }
  }

  var team = without_cameras(), twin = without_cameras()
  report = team.search(land, left, 0)
  for spot in everywhere.filter(each => not report.reached.has(each)) {
    match rng.below(3) {
      0 => left.tread(spot, :east)
      1 => left.sweep(spot)
      else => left.photograph(spot, :east)
    }
  }

  expect twin.search(land, left, 0) == report and twin == team
}

test "they tire of a long trail" {
  var left = trail([10, 9, 8, 7, 6, 5, 4, 3, 2])
  for y in 1..9 { left.tread(Spot { x: 1, y }, :north) }

  // They follow 8 prints along the row and 2 up the column, and see 2 more from the last.
  expect columns_found(left).size == 1 + 10 + 2
}

test "a print earns interest on the morning that it's found, and never again" {
  var team = without_cameras(), left = trail([12, 11, 10])
  _ = team.search(land, left, 0)
  expect team.interest == first_interest + 6
  left.snow(1)
  expect team.search(land, left, 0).clues.is_empty()
  expect team.interest == first_interest + 6 and team.notebook.suspicion(:g) == 6
}

test "sweeping a print that they've examined doesn't take it off their map" {
  var team = without_cameras(), left = trail([12])
  _ = team.search(land, left, 0)
  left.sweep(Spot { x: 12, y: 9 })
  _ = team.search(land, left, 0)
  expect team.notebook.suspicion(:g) == 2 and team.interest == first_interest + 2
}

test "they enter a cave on the morning that they become sure of it, and only then" {
  var team = without_cameras(), left = Traces.new()
  for morning in 1..=certainty / 2 + 1 {
    left.tread(Spot { x: 12, y: 9 }, :west)
    entered = team.search(land, left, 0).entered
    expect entered == if morning == certainty / 2 { Cave.g } else { none }
  }

  expect team.notebook.ruled_out == [:g] and team.interest == max_interest
}

// The caves that they search on three mornings, with this much suspicion on B and on G.
fn searches(on_b: Int, on_g: Int) -> List<Cave?> {
  var team = without_cameras(), next_id = 1000
  for (spot, count) in [(valley.center, on_b), (Spot { x: 8, y: 10 }, on_g)] {
    marks = List.filled_by(count, i => traces.Evidence { id: next_id + i, spot, sign: :brush_mark })
    _ = team.notebook.examine(marks, land)
    next_id += count
  }

  List.filled_by(3, _ => team.search(land, Traces.new(), 0).entered)
}

test searches {
  49, 49 => [none, none, none]
  49, 50 => [:g, none, none]
  50, 51 => [:g, :b, none]
  51, 50 => [:b, :g, none]
  50, 50 => [:b, :g, none]
}

test "they find prints beside the path to a camera" {
  var team = Expedition.arrive(Site.pitch(land, valley.center, [Spot { x: 6, y: 9 }]))
  expect team.search(land, trail([7]), 0).clues.size == 1
}

test "after a morning's trail, the camp and cameras move after it" {
  var team = without_cameras()
  report = team.search(land, trail([10, 9, 8, 7, 6]), 0)
  team.move_on(land, report)
  expect team.site.camp.distance(land.mouth(:g)) == valley.center.distance(land.mouth(:g)) - 3
  expect team.site.cameras.size == 2
}

test "the trail ends at the last print that they found, and not at a brush mark" {
  var team = without_cameras(), left = trail([10, 9, 8])
  left.sweep(Spot { x: 6, y: 9 })
  report = team.search(land, left, 0)
  expect report.clues.last()?.evidence.sign == :brush_mark
  before = team.site
  team.move_on(land, report)
  expect team.site == before.follow(land, team.notebook.suspects(), Spot { x: 8, y: 9 })
}
