// What the game says.
import ./winter { Refusal }

pub table refusal(reason: Refusal) -> Str {
  :blocked        => "Even a yeti has to go around that."
  :out_of_time    => "There isn't enough night left for that."
  :far_from_home  => "You can only sleep in your den, ⌂."
  :winter_is_over => "The winter is over."
}
