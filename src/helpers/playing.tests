// How a test plays through the view, with no terminal. src/main.fakes plays the real main instead.
import extra/term_ui as ui
import ../app { App }
import ../view
import ./games { bare_winter, racing_nights, searching_nights, two_raids }
import ./reading { Screen }
import ./steps { Move, moves_in }

// Enter sleeps, skips the morning's replay, and goes on.
pub const to_next_night = "\r\r\r"

// The keys that play each of these nights and go on to the next. Each needs a step in it.
pub fn through(nights: [Text]) -> Text { nights.map(keys => keys + to_next_night).join("") }

// If she has taken no step, it asks first.
pub const sleep_question = "Sleep through the night?"
pub const idle_night = "\ry\r\r"

// Someone at a screen of 80 by 24 with 256 colors, who has closed the opening rules.
pub data Player { app: App, session: ui.Session }

fn Player.new(take app: App) -> Player { Player { app, session: ui.Session.new((80, 24)) } }

pub fn in_valley(seed: u32) -> Player { Player(App.new(seed)) }

pub fn in_bare_valley(snowfalls: [Size] = [0; 12], boredom: Size = 10) -> Player {
  Player(App { seed: 1, winter: bare_winter(snowfalls, boredom) })
}

pub fn Player.look(edit self) -> Screen {
  Screen(@session.render((edit provider) => with ui.View = edit provider {
    view.show(edit @app, :ansi256)
  }))
}

// Returns the screen after these keys are typed.
pub fn Player.press(edit self, keys: Str) -> Screen {
  @session.send_keys(keys, uses_alt: false)
  @look()
}

// Takes these steps and waits without drawing a screen for each, which is much quicker.
pub fn Player.hurry(edit self, keys: Str) {
  for move in moves_in(keys) { @take_turn(move) }
}

pub fn Player.take_turn(edit self, move: Move) {
  @app.gait = move.gait
  if move.heading is some(heading) { @app.step(heading) } else { @app.wait() }
}

// Types the keys, sleeps and skips the replay. Returns the morning's screen.
pub fn Player.play_night(edit self, keys: Str) -> Screen {
  is_asked = @press(keys + "\r").contains(sleep_question)
  @press(if is_asked { "y\r" } else { "\r" })
}

// The same, but goes on to the next night unless the winter is over, and returns that screen.
pub fn Player.finish_night(edit self, keys: Str) -> Screen {
  _ = @play_night(keys)
  @press("\r")
}

// The start of the night after the `two_raids`.
pub fn night_3() -> Player {
  var player = in_valley(1)
  night_2 = player.press(two_raids[0] + to_next_night)
  expect night_2.gauge("Alarm") == ["Alarm", "1→0", "0", "lanterns"]
  _ = player.press(two_raids[1] + to_next_night)
  player
}

// The start of one of the `racing_nights`, counted from 1.
pub fn racing_dusk(night: Int) -> Player {
  var player = in_valley(1)
  for keys in racing_nights[..night - 1] { _ = player.finish_night(keys) }
  player
}

// The morning after one of the `searching_nights`, counted from 1.
pub fn searching_morning(night: Int) -> Screen {
  var player = in_valley(1154)
  for keys in searching_nights[..night - 1] { _ = player.finish_night(keys) }
  player.play_night(searching_nights[night - 1])
}
