// The morning's replay.
import ./helpers/games { bare_stroll }
import ./helpers/playing { in_bare_valley }

test "the morning replays by itself, and then waits" {
  var player = in_bare_valley()
  expect player.press(bare_stroll + "\r").contains("The scientists set out")
  for _ in 0..100 {
    player.session.advance(40ms)
    _ = player.look()
  }

  expect player.look().contains("They find 9 fresh prints")
  expect player.press("\r").contains("Night 2 of 12")
}

test "the replay shows a print only once they've got to it" {
  var player = in_bare_valley()
  player.hurry(bare_stroll)
  player.app.sleep()
  edit replay = player.app.morning else panic("she slept")
  while not replay.is_over() {
    replay.advance()
    passed = replay.reached_so_far().filter(spot => replay.bedtime.traces.marks.has(spot))
    expect replay.clues_so_far().map(clue => clue.evidence.spot) == passed
  }
}
