// Plays whole winters, and checks each night's last screen, the morning's and their map against the
// game, by `sleep_and_look`.
import random
import ./geometry { Heading }
import ./helpers/checking { sleep_and_look }
import ./helpers/games { winning_nights }
import ./helpers/playing { in_valley }
import ./helpers/steps { keys_to, moves_in, random_night }

test "the screens tell the truth all through a random winter" (seed: u32) {
  set_time_limit(120s)
  var player = in_valley(seed), rng = random.new(seed)
  while player.app.winter.ending is none {
    player.hurry(random_night(player.app.winter, edit rng).join(""))
    sleep_and_look(edit player)
  }
}

// These nights bring each kind of loss, and often two at once.
test "the screens tell the truth when she skips raids, or stays out until dawn" (seed: u32) {
  set_time_limit(120s)
  var player = in_valley(seed), rng = random.new(seed)
  while player.app.winter.ending is none {
    (camp, den) = (player.app.winter.team.site.camp, player.app.winter.yeti)
    if rng.chance(0.7) { player.hurry(keys_to(player.app.winter, [camp])) }
    if rng.chance(0.6) { player.hurry(keys_to(player.app.winter, [den])) }
    while not player.app.winter.is_home() and player.app.winter.time_left > 0 {
      player.app.step(Heading.all[rng.below(Heading.all.size)])
    }

    sleep_and_look(edit player)
  }
}

test "the screens tell the truth all through a long winter, with a full notebook" {
  set_time_limit(120s)
  var player = in_valley(1)
  for keys in winning_nights.lines() {
    for move in moves_in(keys) {
      player.take_turn(move)
      expect not player.app.winter.is_lit(player.app.winter.yeti)
    }

    sleep_and_look(edit player)
  }

  notes = player.app.winter.team.notebook
  expect notes.clues.size > 100 and not notes.ruled_out.is_empty() and player.app.winter.alarm == 12
  expect player.look().contains("SPRING!")
}
