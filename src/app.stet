// The state of the interface, and what the player can do to it.
import ./geometry { Heading }
import ./winter { Gait, Refusal, Winter }

pub data App {
  seed: u32,
  winter: Winter,
  gait: Gait = :walking,
  // Why the last key did nothing.
  refusal: Refusal? = none,
}

pub fn App.new(seed: u32) -> App { App { seed, winter: Winter.new(seed) } }

pub fn App.step(edit self, heading: Heading) {
  @refusal = none
  @winter.step(heading, @gait) catch refusal { @refusal = refusal }
}

pub fn App.toggle_broom(edit self) {
  @refusal = none
  @gait = if @gait is :walking { :sweeping } else { :walking }
}

pub fn App.sleep(edit self) {
  @refusal = none
  _ = @winter.sleep() catch refusal {
    @refusal = refusal
    return
  }

  @gait = :walking
}
