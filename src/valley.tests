fn generated(seed: u32) -> Valley {
  var rng = random.new(seed)
  Valley.generate(edit rng)
}

test "there's a walk from the middle to every cave" (seed: u32) {
  valley = generated(seed)
  for cave in Cave.all {
    var spot = center
    for heading in valley.route(center, valley.mouth(cave)) {
      spot = spot.step(heading)
      expect valley.ground_at(spot).is_walkable
    }

    expect valley.cave_at(spot) == cave
  }
}

test "cliffs go all the way around, and most of the inside is open" (seed: u32) {
  open = generated(seed).steps_from(center)
  expect open.all((spot, _) => 0 < spot.x < width - 1 and 0 < spot.y < height - 1)
  expect open.size > width * height / 2
}

test "a seed always gives the same valley" {
  expect generated(1) == generated(1) and generated(1) != generated(2)
}

test "a route goes around a pine by the shortest way" {
  var valley = Valley.bare()
  goal = Spot { x: 15, y: 9 }
  expect valley.route(center, goal) == [:east, :east]
  valley.paint(center.step(:east), :pine)
  expect valley.route(center, goal).size == 4
  expect valley.route(center, center).is_empty()
}

test "steps are counted by the shortest walk, and a route takes no more" (seed: u32) {
  valley = generated(seed)
  steps = valley.steps_from(center)
  expect steps.size == valley.ground.count((_, ground) => ground is :snow | :ice | :rock)
  for spot, count in steps {
    nearest = Heading.all.filter_map(heading => copy steps.get(spot.step(heading))).min()
    expect valley.ground_at(spot) is :snow | :ice | :rock
    expect if spot == center { count == 0 } else { nearest == count - 1 }
  }

  for cave in Cave.all {
    expect valley.route(valley.mouth(cave), center).size == steps[valley.mouth(cave)]
  }
}

test "steps are counted as far as the limit" {
  near = Valley.bare().steps_from(center, 2)
  expect near.size == 13 and near.all((spot, steps) => steps == center.distance(spot))
}
