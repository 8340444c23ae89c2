// The state of the interface, and what the player can do to it.
import random
import ./valley { Valley }

pub data App { seed: u32, valley: Valley }

pub fn App.new(seed: u32) -> App {
  var rng = random.new(seed)
  App { seed, valley: Valley.generate(edit rng) }
}
