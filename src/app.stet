// The state of the interface, and what the player can do to it.
import ./geometry { Heading }
import ./morning { Morning }
import ./winter { Gait, Refusal, Winter }

pub data App {
  seed: u32,
  winter: Winter,
  // While this is replayed, `winter` has already moved on to the next night.
  morning: Morning? = none,
  gait: Gait = :walking,
  // Why the last key did nothing.
  refusal: Refusal? = none,
}

pub fn App.new(seed: u32) -> App { App { seed, winter: Winter.new(seed) } }

pub fn App.step(edit self, heading: Heading) {
  @refusal = none
  @winter.step(heading, @gait) catch refusal { @refusal = refusal }
}

pub fn App.toggle_broom(edit self) {
  @refusal = none
  @gait = if @gait is :walking { :sweeping } else { :walking }
}

pub fn App.sleep(edit self) {
  @refusal = none
  dusk = @winter
  report = @winter.sleep() catch refusal {
    @refusal = refusal
    return
  }

  @gait = :walking
  @morning = Morning.new(dusk, report)
}

// Skips to the end of the morning, or from there to the next night. The last morning stays.
pub fn App.go_on(edit self) {
  edit replay = @morning else return
  if not replay.is_over() { replay.skip() } else if @winter.ending is none { @morning = none }
}
