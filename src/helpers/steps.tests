// How every test writes a night's steps: as the keys that a player types. w, a, s and d step north,
// west, south and east, a dot waits, and a space takes out the broom or puts it away.
import random { Rng }
import ../geometry { Heading, Spot }
import ../winter { Gait, Winter }

pub table key_for(heading: Heading) -> Char {
  :north => 'w'
  :east  => 'd'
  :south => 's'
  :west  => 'a'
}

// With no heading, it's a wait.
pub data Move { heading: Heading?, gait: Gait }

// The broom begins put away.
pub fn moves_in(keys: Str) -> List<Move> {
  var moves = List<Move>(), gait = Gait.walking
  for key in keys.chars {
    if key == ' ' {
      gait = if gait is :walking { :sweeping } else { :walking }
    } else {
      heading = Heading.all.first_where(each => key_for(each) == key)
      if heading is none and key != '.' { panic("{key} isn't a step, a wait or the broom") }
      moves.push(Move { heading, gait })
    }
  }

  moves
}

pub fn make_move(edit game: Winter, move: Move) {
  if move.heading is some(heading) { game.step(heading, move.gait) } else { game.wait() }
}

// Fails at the first move that's refused.
pub fn go(edit game: Winter, keys: Str) {
  for move in moves_in(keys) { make_move(edit game, move) }
}

// The keys for a shortest walk from where she stands to each of the goals in turn.
pub fn keys_to(game: Winter, goals: [Spot]) -> Text {
  var keys = "", from = game.yeti
  for goal in goals {
    for heading in game.valley.route(from, goal) { keys.push_char(key_for(heading)) }
    from = goal
  }

  keys
}

// The keys for a night's three legs: to the camp, to a stray spot on the round, and home. She
// sweeps at random and takes no care of the light or the time, so the last keys may be refused.
pub fn random_night(game: Winter, edit rng: Rng) -> List<Text> {
  stray = rng.choice(game.team.site.round) else panic("a round is never empty")
  var trial = game, gait = Gait.walking, legs = List<Text>()
  for goal in [game.team.site.camp, stray, game.yeti] {
    var keys = ""
    for heading in game.valley.route(trial.yeti, goal) {
      wanted: Gait = if trial.time_left > 1 and rng.chance(0.4) { :sweeping } else { :walking }
      if replace(edit gait, wanted) != wanted { keys.add(" ") }
      keys.push_char(key_for(heading))
      if trial.time_left > 0 { trial.step(heading, gait) }
    }

    legs.push(keys)
  }

  legs
}
