// Robots play whole winters, to check that the game rewards leaving just enough.
import random { Rng }
import ./geometry { Heading, Spot }
import ./helpers/steps { Move, make_move }
import ./traces { Evidence }
import ./winter { Ending, Gait, Winter }

// When a robot sweeps. `wary` sweeps only a print that would point to the den.
type Habit = careless | wary | spotless
data Leg { goal: Spot, habit: Habit }

fn gait_for(game: Winter, spot: Spot, heading: Heading, habit: Habit) -> Gait {
  print = Evidence { id: 0, spot, sign: :print(heading) }
  sweeps = match habit {
    :careless => false
    :wary => game.team.notebook.interpret(print, game.valley).cave == game.den
    :spotless => true
  }

  if sweeps and game.valley.ground_at(spot) is :snow { :sweeping } else { :walking }
}

// How far a robot has got. `leg` counts the legs that are done.
data Progress { spot: Spot, leg: Int, paces: Int }

// `to_go` has, for each leg, the steps from each spot to the end of the last leg.
data Planner { legs: List<Leg>, to_go: List<Map<Spot, Int>>, tried: Set<Progress> }

fn Planner.new(game: Winter, legs: [Leg]) -> Planner {
  var to_go = List<Map<Spot, Int>>()
  for _, leg in reverse legs {
    var steps = game.valley.steps_from(leg.goal)
    later = if to_go.is_empty() { 0 } else { to_go[0][leg.goal] }
    for _, edit count in steps { count += later }
    to_go.insert(0, steps)
  }

  Planner { legs, to_go, tried: Set() }
}

// The rest of a night that keeps out of the light. It takes the shortest route where it can, and
// otherwise waits or goes around. She stops sweeping when she has no time to spare for it.
fn Planner.moves_from(edit self, game: Winter, at: Progress) -> List<Move>? {
  leg = @legs.get(at.leg) else return []
  if at.spot == leg.goal { return @moves_from(game, Progress { ..at, leg: at.leg + 1 }) }
  (goal, habit) = (leg.goal, leg.habit)
  spare_time = game.night_length - at.paces - @to_go[at.leg][at.spot]
  if spare_time < 0 or @tried.has(at) { return none }
  @tried.add(at)

  var moves: List<Move> = [Move { heading: none, gait: :walking }]
  for heading in Heading.all {
    if not @to_go[at.leg].has(at.spot.step(heading)) { continue }
    gait = if spare_time > 0 { gait_for(game, at.spot, heading, habit) } else { :walking }
    moves.push(Move { heading, gait })
  }

  moves.sort_by(move => {
    spot = move.end(at.spot)
    ahead =
      (spot.x - at.spot.x) * (goal.x - at.spot.x) + (spot.y - at.spot.y) * (goal.y - at.spot.y)
    (@to_go[at.leg][spot], -ahead)
  })

  for move in moves {
    (spot, paces) = (move.end(at.spot), at.paces + if move.gait is :sweeping { 2 } else { 1 })
    if game.watch.lights(game.valley, spot, paces) { continue }
    if @moves_from(game, Progress { spot, leg: at.leg, paces }) is some(rest) {
      return [move] + rest
    }
  }

  none
}

fn Move.end(self, from: Spot) -> Spot { @heading.map(heading => from.step(heading)) else from }

// The legs end at the den. If they can't be walked unseen by dawn, she stays in.
fn play_night(edit game: Winter, legs: [Leg]) {
  var planner = Planner.new(game, legs)
  for move in planner.moves_from(game, Progress { spot: game.yeti, leg: 0, paces: 0 }) else [] {
    make_move(edit game, move)
  }

  _ = game.sleep()
}

fn there_and_back(game: Winter, habit: Habit) -> List<Leg> {
  [Leg { goal: game.team.site.camp, habit }, Leg { goal: game.valley.mouth(game.den), habit }]
}

fn ending_by_habit(seed: u32, habit: Habit) -> Ending {
  var game = Winter.new(seed)
  loop {
    play_night(edit game, there_and_back(game, habit))
    if game.ending is some(ending) { return ending }
  }
}

// A raid, with a detour or two through the scientists' round.
fn random_plan(game: Winter, edit rng: Rng) -> List<Leg> {
  var legs = there_and_back(game, :wary)
  round = game.team.site.round
  for _ in 0..rng.below(3) {
    legs.insert(rng.below(legs.size), Leg { goal: round[rng.below(round.size)], habit: :wary })
  }

  if rng.chance(0.3) { legs[rng.below(legs.size)].habit = :spotless }
  legs
}

fn score(game: Winter) -> Int {
  if game.ending is some(ending) {
    return if ending is :spring { 10_000 } else { -10_000 }
  }

  notebook = game.team.notebook
  others = notebook.open_caves().sum(cave => notebook.suspicion(cave))
  commute = game.team.site.camp.distance(game.yeti)
  3 * min(game.team.interest, 60)
    + 20 * min(game.larder, 6)
    - 8 * notebook.suspicion(game.den)
    - others / 2
    - 60 * notebook.ruled_out.size
    - 10 * max(commute - 16, 0)
}

// Each night it tries a few plans, and keeps the one with the best morning.
fn ending_by_planning(seed: u32, plans: Int) -> Ending {
  var game = Winter.new(seed), rng = random.new(seed)
  loop {
    mornings = List.filled_by(plans, _ => {
      var trial = game
      play_night(edit trial, random_plan(game, edit rng))
      trial
    })

    game = mornings.max_by(score) else panic("there's always a plan")
    if game.ending is some(ending) { return ending }
  }
}

const seeds: List<u32> = [1, 2, 3, 4, 5, 6, 7, 8]

test "never sweeping brings them to the door" {
  expect seeds.all(seed => ending_by_habit(seed, :careless) is :discovered)
}

test "sweeping everything usually sends them home, and never wins" {
  endings = seeds.map(seed => ending_by_habit(seed, :spotless))
  expect not endings.has(:spring) and endings.count(ending => ending is :abandoned) > seeds.size / 2
}

test "sweeping just the prints that point home is seldom enough" {
  expect seeds.count(seed => ending_by_habit(seed, :wary) is :spring) <= seeds.size / 4
}

test "a little planning usually gets her to spring" {
  set_time_limit(120s)
  expect seeds.count(seed => ending_by_planning(seed, 12) is :spring) >= seeds.size * 3 / 4
}
