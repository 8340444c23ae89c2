// Plays whole winters, reads the map and the gauges back off the screen, and checks them against
// the scientists' notebook.
import random
import extra/term_ui as ui
import ./geometry { Heading }
import ./helpers/checking { expect_fair_warning, sleep_and_look }
import ./helpers/games { winning_nights }
import ./helpers/playing { in_valley, sleep_question }
import ./helpers/steps { keys_to, moves_in, random_night }

test "the screens tell the truth all through a random winter" (seed: u32) {
  set_time_limit(120s)
  var player = in_valley(seed), rng = random.new(seed)
  while player.app.winter.ending is none {
    player.hurry(random_night(player.app.winter, edit rng).join(""))
    sleep_and_look(edit player)
  }
}

// These nights bring each kind of loss, and often two at once.
test "the screens tell the truth when she skips raids, or stays out until dawn" (seed: u32) {
  set_time_limit(120s)
  var player = in_valley(seed), rng = random.new(seed)
  while player.app.winter.ending is none {
    (camp, den) = (player.app.winter.team.site.camp, player.app.winter.yeti)
    if rng.chance(0.7) { player.hurry(keys_to(player.app.winter, [camp])) }
    if rng.chance(0.6) { player.hurry(keys_to(player.app.winter, [den])) }
    while not player.app.winter.is_home() and player.app.winter.time_left > 0 {
      player.app.step(Heading.all[rng.below(Heading.all.size)])
    }

    sleep_and_look(edit player)
  }
}

test "the screens tell the truth all through a long winter, with a full notebook" {
  set_time_limit(120s)
  var player = in_valley(1)
  for keys in winning_nights.lines() {
    for move in moves_in(keys) {
      player.take_turn(move)
      expect not player.app.winter.is_lit(player.app.winter.yeti)
    }

    sleep_and_look(edit player)
  }

  notes = player.app.winter.team.notebook
  expect notes.clues.size > 100 and not notes.ruled_out.is_empty() and player.app.winter.alarm == 12
  expect player.look().contains("SPRING!")
}

// Enter comes up most, and a step is often taken back or retraced.
const stray_keys = "\r\r\r\r\r\ryyyn\x1bwsuu. m?q"

// Each key is judged by the screen that it's pressed on, which is sometimes too small for the game.
test "a night ends only by a key that means it, on a screen that warns of any loss" (seed: u32) {
  set_time_limit(120s)
  var player = in_valley(seed), rng = random.new(seed), are_steps = List<Bool>()
  for _ in 0..60 {
    if player.app.winter.ending is not none { return }
    (key, columns) =
      (stray_keys.chars.list()[rng.below(stray_keys.size)], if rng.chance(0.1) { 79 } else { 80 })
    dusk = player.app.winter

    // A session that has quit reads no more keys, so each key gets a new one.
    player.session = ui.Session.new((columns, 24))
    before = player.look()
    after = player.press("{key}")

    is_night = before.contains("Night {dusk.night + 1} of") and not before.contains("Give up")
    is_asked = is_night and before.contains(sleep_question)
    has_stepped = are_steps.has(true)
    has_slept = player.app.winter.night != dusk.night or player.app.winter.ending is not none
    expect has_slept == match key {
      '\r' => is_night and has_stepped and dusk.can_end_night()
      'y' => is_asked
      else => false
    }

    if has_slept { expect_fair_warning(before, player.app.winter) }
    if is_night and key != '?' {
      expect after.contains(sleep_question)
        == if is_asked { key is not 'y' | 'n' | '\x1b' } else { key == '\r' and not has_stepped }
    }

    // There's an entry for each of tonight's steps and waits that she hasn't taken back.
    if has_slept {
      are_steps.clear()
    } else if player.app.winter.time_left < dusk.time_left {
      are_steps.push(key != '.')
    } else if player.app.winter.time_left > dusk.time_left {
      _ = are_steps.pop()
    }

    // The night waits for her answer.
    if is_asked and key is not 'y' | 'n' | '\x1b' | '?' | 'q' { expect after == before }
  }
}
