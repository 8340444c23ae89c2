// What the game says.
import ./almanac
import ./expedition { Report }
import ./traces
import ./winter { Ending, Preview, Refusal, Winter }

pub table refusal(reason: Refusal) -> Str {
  :blocked        => "Even a yeti has to go around that."
  :out_of_time    => "There isn't enough night left for that."
  :far_from_home  => "You can only sleep in your den, ⌂."
  :winter_is_over => "The winter is over."
}

table loss_warning(ending: Ending) -> Str? {
  :starved    => "You'll starve unless you bring dinner home by dawn."
  :discovered => "As the tracks lie, they'll walk into your den!"
  :abandoned  => "As the tracks lie, they'll give up and go home. Leave them more!"
  :spring     => none
}

// The most pressing thing that will go wrong if the night goes on as it is.
pub fn warning(game: Winter, preview: Preview) -> Text? {
  // While she's out, she may be on her way to the pantry, so these come before her hunger.
  if not game.can_end_night() {
    if preview.report.entered == game.den { return loss_warning(:discovered) }
    if game.way_home().size > game.time_left { return "You can't get home before dawn." }
  }

  if preview.ending is some(ending) and loss_warning(ending) is some(loss) { return loss }
  cave = try preview.report.entered
  "As the tracks lie, they'll search cave {cave.letter}, and you'll have one decoy fewer."
}

pub fn errand(game: Winter) -> Text {
  if game.must_bolt() {
    cause = if game.sighting is none { "Dawn!" } else { "You've been seen!" }
    return "{cause} Press Enter to bolt for home, unswept and empty-handed."
  }

  dish = game.tonight().dish
  if not game.has_raided {
    return "You can smell {dish.title} in the camp, /\\. That's {dish.meals} meals."
  }

  next = if game.is_home() { "Press Enter to sleep." } else { "Now get home." }
  "You've stolen {dish.title}! {next}"
}

pub fn map_caption(game: Winter) -> Text {
  clues = game.team.notebook.clues.size.with_noun("clue", "clues")
  "The scientists' map, with {clues} so far. Press m to put it down."
}

pub fn weather(snowfall: Size) -> Text {
  if snowfall == 0 {
    return "No snow tonight. A brush mark needs {traces.brush_mark_depth} cm to hide it, and a print {traces.print_depth} cm."
  }

  effect = if snowfall >= traces.print_depth {
    "That buries every track, so only photos count."
  } else if snowfall >= traces.brush_mark_depth {
    "That hides brush marks, but not new prints."
  } else {
    "A brush mark needs {traces.brush_mark_depth} cm to hide it, and a print {traces.print_depth} cm."
  }

  "{snowfall} cm falls before dawn. {effect}"
}

pub fn findings(report: Report) -> Text {
  counts = [
    (report.clues.count(clue => clue.evidence.sign is :print(_)), "fresh print"),
    (report.clues.count(clue => clue.evidence.sign is :brush_mark), "brush mark"),
    (report.clues.count(clue => clue.evidence.sign is :photo(_)), "photo"),
  ]
  found = counts
    .filter(((count, _)) => count > 0)
    .map(((count, noun)) => count.with_noun(noun, "{noun}s"))
  if found.is_empty() { "They find nothing new." } else { "They find {found.join(", ")}." }
}

pub fn bolting(bedtime: Winter) -> Text? {
  if bedtime.is_home() { return none }
  cause = if bedtime.sighting is none { "" } else { "You were seen by the watch. " }
  if bedtime.has_raided {
    "{cause}You bolted home, and dropped {bedtime.tonight().dish.title}."
  } else {
    "{cause}You bolted home."
  }
}

// There's a line for each morning but the last.
const gossip = [
  "Dr. Rai checks every measurement, and then reads them out in a whisper.",
  "The cook takes stock twice, and gives the student a long look.",
  "The student has named you Margaret.",
  "Dr. Okafor says that it's a bear. Nobody sits with him at lunch.",
  "The cook puts a padlock on the pantry. The pantry is a tent.",
  "Professor Holt runs out of plaster, and starts on the porridge.",
  "Someone has written the title of the paper, and nothing else.",
  "Dr. Okafor now says that it's two bears.",
  "The student has begun to knit something very large.",
  "Dr. Rai and Professor Holt aren't speaking. It's about whose name goes first.",
  "The cook has taken to laying an extra place.",
]

// A line from the camp, which also says how things stand. `after` is the game after the morning.
pub fn camp_news(bedtime: Winter, report: Report, after: Winter) -> Text {
  if report.entered is some(cave) {
    return "They creep into cave {cave.letter}, startle a marmot, and cross it off their map."
  }

  if after.team.notebook.suspects().first() == after.den {
    return "Professor Holt draws a ring around cave {after.den.letter}. That's your cave."
  }

  if expedition.is_low_interest(after.team.interest) {
    return "Someone is reading the bus timetable aloud."
  }

  if expedition.earned(report.clues) == 0 and bedtime.sighting is none {
    return "They play cards, and nobody mentions yetis."
  }

  gossip[bedtime.night]
}

pub table verdict(ending: Ending) -> (Str, Str) {
  :spring     => ("SPRING! You were just enough yeti.", "They leave with no proof, and a grant to come back next year with more cheese.")
  :discovered => ("DISCOVERED. Too much yeti.", "A torch shines into your den. You're going to be on television.")
  :abandoned  => ("ABANDONED. Not enough yeti.", "They agree that it was a bear, and take the pantry home with them.")
  :starved    => ("STARVED OUT. Not enough dinner.", "Your larder is bare, so you trudge over the pass to live with your sister.")
}

test "the weather fits on one line" { expect weather(each(0..=7)).size <= 80 }

test "every morning's gossip is there, and fits on one line" {
  expect gossip[each(0..almanac.nights - 1)].size <= 80
}
