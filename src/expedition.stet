// The scientists, and what they do each morning. They're never told where the den is.
import ./geometry { Spot, steps_apart }
import ./notebook { Clue, Notebook, cast_on, interest_in, leads }
import ./site { Site }
import ./traces { Traces }
import ./valley { Cave, Valley }

pub const max_interest = 100
const first_interest = 50

// They go into a cave once it has this much suspicion.
pub const certainty = 50

// From a fresh print they look this many steps around for the next. They do that for every print
// on their round, and for `stamina` more.
pub const tracking_range = 2
pub const stamina = 10

// The interest that it earns if the watch has seen her.
pub const sighting_interest = 20

// Whether they're close to going home.
pub fn is_low_interest(interest: Int) -> Bool { interest < max_interest / 4 }

// One morning's work. `reached` is in the order that they got there.
pub data Report { reached: List<Spot>, clues: List<Clue>, entered: Cave? }

pub type Expedition {
  pub readonly site: Site,
  pub readonly notebook: Notebook,
  pub readonly interest: Size,
}
  // Only a search changes their map or their interest.
  claim every method except [search] {
    identical(@notebook, old @notebook) and @interest == old @interest
  }

pub fn Expedition.arrive(take site: Site) -> Expedition {
  Expedition { site, notebook: Notebook.new(), interest: first_interest }
}

// The spot where she was seen joins the end of the morning's round, unless it's in it already.
spec fn Expedition.round_after(self, sighting: Spot?) -> [Spot] {
  if sighting is some(spot) and not @site.round.has(spot) {
    @site.round + [spot]
  } else {
    @site.round
  }
}

// They walk their whole round. Each spot after that is within 2 steps of one that they had already
// reached, and that has a print which is new to them.
pub spec fn Expedition.is_led_to(self, reached: [Spot], left: Traces, sighting: Spot?) -> Bool {
  round = @round_after(sighting)
  round.is_prefix_of(reached) and every at in round.size..reached.size {
    any earlier in 0..at { @leads_from(reached[earlier], reached[at], left) }
  }
}

spec fn Expedition.leads_from(self, from: Spot, to: Spot, left: Traces) -> Bool {
  steps_apart(from, to) <= 2
    and left.marks.get(from) is some(mark)
    and mark.evidence.sign is :print(_)
    and every clue in @notebook.clues { clue.evidence != mark.evidence }
}

// Their round, and wherever fresh prints lead them from it. Brush marks are too faint to follow.
fn Expedition.reach(self, land: Valley, left: Traces, sighting: Spot?) -> List<Spot> {
  claim @is_led_to(result, left, sighting)

  var reached = @site.round, done = 0, followed = 0
  if sighting is some(spot) { reached.push_unique(spot) }
  round_size = reached.size
  while done < reached.size and followed < stamina {
    if @is_fresh_print(left, reached[done]) {
      if done >= round_size { followed += 1 }
      for near, _ in land.steps_from(reached[done], tracking_range) { reached.push_unique(near) }
    }

    done += 1
  }

  reached
}

fn Expedition.is_fresh_print(self, left: Traces, spot: Spot) -> Bool {
  left.marks.get(spot) is some(mark)
    and mark.evidence.sign is :print(_)
    and not @notebook.has(mark.evidence)
}

// A print earns 2, a photo 12, a sighting 20 and a brush mark nothing, and interest stays between 0
// and 100.
pub spec fn interest_after(before: Int, clues: [Clue], was_seen: Bool, boredom: Int) -> Int {
  max(0, min(before + worth(clues) + (if was_seen { 20 } else { 0 }) - boredom, 100))
}

spec fn worth(clues: [Clue]) -> Int {
  2 * clues.count(clue => clue.evidence.sign is :print(_))
    + 12 * clues.count(clue => clue.evidence.sign is :photo(_))
}

// They search the likeliest cave that they haven't `ruled_out`, as soon as it has 50 suspicion.
pub spec fn is_right_search(entered: Cave?, clues: [Clue], ruled_out: [Cave]) -> Bool {
  cave = entered
    else return every other: Cave { ruled_out.has(other) or cast_on(other, clues) < 50 }
  not ruled_out.has(cave)
    and cast_on(cave, clues) >= 50
    and every other: Cave { ruled_out.has(other) or leads(cave, other, clues) }
}

// They have time for one cave a day.
fn cave_to_enter(notes: Notebook) -> Cave? {
  claim is_right_search(result, notes.clues, notes.ruled_out)

  likeliest = try notes.suspects().first()
  if notes.suspicion(likeliest) >= certainty { likeliest } else { none }
}

// Examines what's in reach, and enters a cave if they're sure of it. `boredom` is the interest that
// the day costs them, and `sighting` is where the watch saw her in the night.
pub fn Expedition.search(
  edit self,
  land: Valley,
  left: Traces,
  boredom: Size,
  sighting: Spot? = none,
) -> Report {
  claim (old self).is_led_to(result.reached, left, sighting)

  // The notebook gains only what really lies where they went, and that it didn't have.
  claim @notebook.clues == (old @notebook).clues + result.clues
  claim every clue in result.clues {
    result.reached.has(clue.evidence.spot)
      and left.has(clue.evidence)
      and not (old @notebook).has(clue.evidence)
  }

  // Each new clue points where its evidence does, with the weight that it deserves.
  claim every clue in result.clues { (old @notebook).is_right_reading(clue, land) }

  // They overlook no mark or photo in a spot that they reach.
  claim every spot in result.reached {
    if left.marks.get(spot) is some(mark) { @notebook.has(mark.evidence) }
  }

  claim every spot in result.reached {
    if left.photos.get(spot) is some(photo) { @notebook.has(photo) }
  }

  // Only those new clues and a sighting earn interest.
  claim @interest == interest_after(old @interest, result.clues, sighting is not none, boredom)

  // A cave is searched when it's due, and crossed off only when it's searched.
  claim is_right_search(result.entered, @notebook.clues, (old @notebook).ruled_out)
  claim @notebook.ruled_out == match result.entered {
    some(cave) => (old @notebook).ruled_out + [cave]
    none => (old @notebook).ruled_out
  }

  reached = @reach(land, left, sighting)
  clues = @notebook.examine(left.lying_in(reached), land)
  excitement = if sighting is none { 0 } else { sighting_interest }
  @interest = (@interest + earned(clues) + excitement - boredom).clamp(0, max_interest)

  entered = cave_to_enter(@notebook)
  if entered is some(cave) { @notebook.rule_out(cave) }
  Report { reached, clues, entered }
}

// The afternoon's work, after the morning that `report` describes.
pub fn Expedition.move_on(edit self, land: Valley, report: Report) {
  trail_end = report.clues.last_where(clue => clue.evidence.sign is :print(_))?.evidence.spot
  @site = @site.follow(land, @notebook.suspects(), trail_end)
}

pub fn earned(clues: [Clue]) -> Int {
  claim result == worth(clues)

  clues.sum(clue => interest_in(clue.evidence.sign))
}
