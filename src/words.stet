// What the game says.
import ./traces
import ./winter { Preview, Refusal, Winter }

pub table refusal(reason: Refusal) -> Str {
  :blocked        => "Even a yeti has to go around that."
  :out_of_time    => "There isn't enough night left for that."
  :far_from_home  => "You can only sleep in your den, ⌂."
  :winter_is_over => "The winter is over."
}

// The most pressing thing that will go wrong if the night goes on as it is.
pub fn warning(game: Winter, preview: Preview) -> Text? {
  if not game.is_home() and game.time_left == 0 {
    return "Dawn! Press Enter to bolt for home, unswept and empty-handed."
  }

  if preview.report.entered == game.den { return "As the tracks lie, they'll walk into your den!" }
  if game.way_home().size > game.time_left { return "You can't get home before dawn." }
  if game.larder + game.loot() < winter.appetite {
    return "You'll starve unless you raid the pantry tonight."
  }

  if preview.interest == 0 {
    return "As the tracks lie, they'll give up and go home. Leave them more!"
  }

  if preview.report.entered is some(cave) {
    return "As the tracks lie, they'll search cave {cave.letter}, and you'll have one decoy fewer."
  }

  none
}

pub fn errand(game: Winter) -> Text {
  dish = game.tonight().dish
  if not game.has_raided {
    return "You can smell {dish.title} in the camp, /\\. That's {dish.meals} meals."
  }

  next = if game.is_home() { "Press Enter to sleep." } else { "Now get home." }
  "You've stolen {dish.title}! {next}"
}

pub fn weather(snowfall: Size) -> Text {
  if snowfall == 0 {
    return "No snow tonight. A brush mark needs {traces.brush_mark_depth} cm to hide it, and a print {traces.print_depth} cm."
  }

  effect = if snowfall >= traces.print_depth {
    "That buries every track, so only a photo will interest them."
  } else if snowfall >= traces.brush_mark_depth {
    "That hides brush marks, but not new prints."
  } else {
    "A brush mark needs {traces.brush_mark_depth} cm to hide it, and a print {traces.print_depth} cm."
  }

  "{snowfall} cm falls before dawn. {effect}"
}
