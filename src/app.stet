// The state of the interface, and what the player can do to it.
import ./geometry { Heading }
import ./help { Page }
import ./morning { Morning }
import ./winter { Gait, Refusal, Winter }

pub data App {
  seed: u32,
  winter: Winter,
  // While this is replayed, `winter` has already moved on to the next night.
  morning: Morning? = none,
  // The game before each of tonight's steps and waits.
  earlier: List<Winter> = [],
  is_reading_map: Bool = false,
  // The page of the rules that's open.
  help_page: Page? = none,
  is_confirming_quit: Bool = false,
  is_confirming_sleep: Bool = false,
  gait: Gait = :walking,
  // Why the last key did nothing.
  refusal: Refusal? = none,
}

pub fn App.new(seed: u32) -> App { App { seed, winter: Winter.new(seed) } }

// Nothing is saved, so quitting now would lose the player's progress.
pub fn App.is_midwinter(self) -> Bool {
  @winter.ending is none and (@winter.night > 0 or not @earlier.is_empty())
}

pub fn App.step(edit self, heading: Heading) { @take_turn(heading) }

pub fn App.wait(edit self) { @take_turn(none) }

// With no heading, she waits.
fn App.take_turn(edit self, heading: Heading?) {
  @refusal = none
  before = @winter
  {
    if heading is some(way) { @winter.step(way, @gait) } else { @winter.wait() }
  } catch refusal {
    @refusal = refusal
    return
  }

  @earlier.push(before)
  @is_reading_map = false
}

// Takes back a step or a wait. Nothing is hidden during a night, so this only saves the player from
// slips.
pub fn App.undo(edit self) {
  @refusal = none
  if @earlier.pop() is some(before) { @winter = before }
}

pub fn App.toggle_broom(edit self) {
  @refusal = none
  @gait = if @gait is :walking { :sweeping } else { :walking }
}

// The key that sleeps also moves the morning along, so one press too many mustn't cost her a night.
pub fn App.sleep_or_ask(edit self) {
  has_stepped = @earlier.any(before => before.yeti != @winter.yeti)
  if has_stepped { @sleep() } else { @is_confirming_sleep = true }
}

pub fn App.sleep(edit self) {
  @refusal = none
  @is_confirming_sleep = false
  bedtime = @winter
  report = @winter.sleep() catch refusal {
    @refusal = refusal
    return
  }

  @gait = :walking
  @earlier.clear()
  @is_reading_map = false
  @morning = Morning.new(bedtime, report)
}

// Skips to the end of the morning, or from there to the next night. The last morning stays.
pub fn App.go_on(edit self) {
  edit replay = @morning else return
  if not replay.is_over() { replay.skip() } else if @winter.ending is none { @morning = none }
}
