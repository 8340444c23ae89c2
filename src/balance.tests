// Robots play whole winters, to check that the game rewards leaving just enough.
import random { Rng }
import ./geometry { Heading, Spot }
import ./traces { Evidence }
import ./winter { Ending, Gait, Winter }

// When a robot sweeps. `wary` sweeps only a print that would point to the den.
type Habit = careless | wary | spotless
data Leg { goal: Spot, habit: Habit }

fn gait_for(game: Winter, heading: Heading, habit: Habit) -> Gait {
  print = Evidence { id: 0, spot: game.yeti, sign: :print(heading) }
  sweeps = match habit {
    :careless => false
    :wary => game.team.notebook.interpret(print, game.valley).cave == game.den
    :spotless => true
  }

  if sweeps { :sweeping } else { :walking }
}

// The legs end at the den. She stops sweeping when she has no time to spare for it.
fn play_night(edit game: Winter, legs: [Leg]) {
  var steps = List<(Heading, Habit)>(), from = game.yeti
  for leg in legs {
    for heading in game.valley.route(from, leg.goal) { steps.push((heading, leg.habit)) }
    from = leg.goal
  }

  for done, (heading, habit) in steps.first_items(winter.night_length) {
    spare_time = game.time_left - (steps.size - done)
    can_sweep = spare_time >= winter.sweeping_time - 1
    game.step(heading, if can_sweep { gait_for(game, heading, habit) } else { :walking })
  }

  _ = game.sleep()
}

fn there_and_back(game: Winter, habit: Habit) -> List<Leg> {
  [Leg { goal: game.team.site.camp, habit }, Leg { goal: game.valley.mouth(game.den), habit }]
}

fn ending_by_habit(seed: u32, habit: Habit) -> Ending {
  var game = Winter.new(seed)
  loop {
    play_night(edit game, there_and_back(game, habit))
    if game.ending is some(ending) { return ending }
  }
}

// A raid, with a detour or two through the scientists' round.
fn random_plan(game: Winter, edit rng: Rng) -> List<Leg> {
  var legs = there_and_back(game, :wary)
  round = game.team.site.round
  for _ in 0..rng.below(3) {
    legs.insert(rng.below(legs.size), Leg { goal: round[rng.below(round.size)], habit: :wary })
  }

  if rng.chance(0.3) { legs[rng.below(legs.size)].habit = :spotless }
  legs
}

fn score(game: Winter) -> Int {
  if game.ending is some(ending) {
    return if ending is :spring { 10_000 } else { -10_000 }
  }

  notebook = game.team.notebook
  others = notebook.open_caves().sum(cave => notebook.suspicion(cave))
  commute = game.team.site.camp.distance(game.yeti)
  3 * min(game.team.interest, 60)
    + 20 * min(game.larder, 6)
    - 8 * notebook.suspicion(game.den)
    - others / 2
    - 60 * notebook.ruled_out.size
    - 10 * max(commute - 16, 0)
}

// Each night it tries a few plans, and keeps the one with the best morning.
fn ending_by_planning(seed: u32, plans: Int) -> Ending {
  var game = Winter.new(seed), rng = random.new(seed)
  loop {
    mornings = List.filled_by(plans, _ => {
      var trial = game
      play_night(edit trial, random_plan(game, edit rng))
      trial
    })

    game = mornings.max_by(score) else panic("there's always a plan")
    if game.ending is some(ending) { return ending }
  }
}

const seeds: List<u32> = [1, 2, 3, 4, 5, 6, 7, 8]

test "never sweeping brings them to the door" {
  expect seeds.all(seed => ending_by_habit(seed, :careless) is :discovered)
}

test "sweeping everything usually sends them home, and never wins" {
  endings = seeds.map(seed => ending_by_habit(seed, :spotless))
  expect not endings.has(:spring) and endings.count(ending => ending is :abandoned) > seeds.size / 2
}

test "sweeping just the prints that point home is seldom enough" {
  expect seeds.count(seed => ending_by_habit(seed, :wary) is :spring) <= seeds.size / 4
}

test "a little planning usually gets her to spring" {
  set_time_limit(120s)
  expect seeds.count(seed => ending_by_planning(seed, 12) is :spring) >= seeds.size * 3 / 4
}
