// One game: the yeti's nights, and what comes of them.
import random
import ./almanac { Outlook, longest_night, usual_paces }
import ./expedition { Expedition, Report }
import ./geometry { Heading, Spot }
import ./site { Site }
import ./traces { Traces }
import ./valley { Cave, Valley }
import ./watch { Lantern, Watch }

// A plain step takes one pace.
pub const sweeping_time = 2

// She eats this many meals at the end of each night.
pub const appetite = 2
const first_larder = 3

pub type Gait = walking | sweeping
pub type Refusal = blocked | out_of_time | far_from_home | winter_is_over
pub type Ending = spring | discovered | abandoned | starved

// `traces` is what she'll have left, before tonight's snow falls on it.
pub data Preview { traces: Traces, report: Report, interest: Size, ending: Ending? }

// Where the watch saw her, and how many paces after dusk.
pub data Sighting { spot: Spot, paces: Size }

pub type Winter {
  pub readonly valley: Frozen<Valley>,
  pub readonly den: Cave,
  pub readonly outlooks: List<Outlook>,
  pub readonly traces: Traces,
  pub readonly team: Expedition,
  pub readonly watch: Watch,
  pub readonly yeti: Spot,
  // This counts from 0.
  pub readonly night: Size = 0,
  // The paces that tonight began with.
  pub readonly night_length: Size = longest_night,
  pub readonly time_left: Size = longest_night,
  pub readonly larder: Size = first_larder,
  pub readonly has_raided: Bool = false,
  pub readonly alarm: Size = 0,
  pub readonly sighting: Sighting? = none,
  pub readonly ending: Ending? = none,
}
  // The notebook goes by ids, so this is why they never take a new print for an old one.
  claim every clue in @team.notebook.clues { @traces.has_issued(clue.evidence) }
  // She never has more paces than the night began with.
  claim @time_left <= @night_length
  // Being seen ends her night.
  claim @sighting is none or @time_left == 0
  // The land, the den and the almanac are settled at the start.
  claim every method {
    identical(@valley, old @valley) and @den == old @den and @outlooks == old @outlooks
  }
  // Only a morning ends a night or the winter, or changes the larder, the alarm, the scientists or
  // their watch.
  claim every pub method except [sleep] {
    @night == old @night
      and @night_length == old @night_length
      and @ending == old @ending
      and @larder == old @larder
      and @alarm == old @alarm
      and identical(@team, old @team)
      and identical(@watch, old @watch)
  }
  // She only gets loot by standing in the camp.
  claim every pub method {
    if @has_raided { old @has_raided or @yeti == @team.site.camp }
  }

pub fn Winter.new(seed: u32) -> Winter {
  claim result.night == 0 and result.outlooks.size == 12 and result.ending is none
  claim result.larder == 3 and not result.has_raided
  claim result.alarm == 0 and result.watch.size() == 0 and result.sighting is none
  claim result.team.notebook.clues.is_empty() and result.team.notebook.ruled_out.is_empty()

  // Only this function picks the den, and the scientists still begin from the land alone.
  claim identical(result.team, Expedition.arrive(Site.first(result.valley)))
  claim result.is_home() and result.time_left == 60 and result.night_length == 60
  claim result.traces.marks.is_empty() and result.traces.photos.is_empty()

  var rng = random.new(seed)
  land = Valley.generate(edit rng)
  den = Cave.all[rng.below(Cave.all.size)]
  Winter.begin(land, den, almanac.draw(edit rng))
}

pub fn Winter.begin(take land: Valley, den: Cave, take outlooks: List<Outlook>) -> Winter {
  // Where the scientists begin depends on the land alone.
  claim identical(result.team, Expedition.arrive(Site.first(old land)))

  Winter {
    yeti: land.mouth(den),
    team: Expedition.arrive(Site.first(land)),
    watch: Watch.in_bed(),
    valley: Frozen.of(land),
    den,
    outlooks,
    traces: Traces.new(),
  }
}

pub fn Winter.tonight(self) -> Outlook { @outlooks[@night] }

pub fn Winter.is_home(self) -> Bool { @yeti == @valley.mouth(@den) }

pub fn Winter.way_home(self) -> List<Heading> { @valley.route(@yeti, @valley.mouth(@den)) }

// Dawn has caught her outside, or the watch has seen her.
pub fn Winter.must_bolt(self) -> Bool { @time_left == 0 and not @is_home() }

pub fn Winter.can_end_night(self) -> Bool { @is_home() or @time_left == 0 }

// The meals that she's carrying. She drops them if she must bolt.
pub fn Winter.loot(self) -> Size {
  if @has_raided and not @must_bolt() { @tonight().dish.meals } else { 0 }
}

// The lanterns go by this, so they stop when she's seen.
fn Winter.paces_spent(self) -> Size { @sighting?.paces else (@night_length - @time_left) }

pub fn Winter.lanterns(self) -> List<Lantern> { @watch.lanterns_after(@paces_spent()) }

pub fn Winter.is_lit(self, spot: Spot) -> Bool { @watch.lights(@valley, spot, @paces_spent()) }

// What the morning will make the alarm. They miss the dish even if she drops it.
pub fn Winter.next_alarm(self) -> Size {
  if @has_raided { @alarm + 1 } else { max(@alarm - 1, 0) }
}

fn Winter.food(self) -> Int { @larder + @loot() }

// Ice and rock take no prints, so there's nothing on them to sweep.
fn Winter.is_on_snow(self) -> Bool { @valley.ground_at(@yeti) is :snow }

pub fn Winter.step(edit self, heading: Heading, gait: Gait) {
  spec from = old @yeti
  spec is_from_snow = (old @valley).ground_at(from) is :snow
  spec paces = if gait is :sweeping and is_from_snow { 2 } else { 1 }

  // She can take any step onto open ground that she has time for.
  claim succeeds
    == (old @ending is none
      and paces <= old @time_left
      and @valley.ground_at(from.step(heading)) is :snow | :ice | :rock)
  claim if succeeds {
    @yeti == from.step(heading) and @has_spent(paces, old @time_left)
  }

  claim if fails { identical(self, old self) }

  // Stepping into the camp gets her the loot, and no other step does.
  claim if succeeds { @has_raided == (old @has_raided or @yeti == @team.site.camp) }

  // A step on snow leaves a new print where she stood, or if she sweeps, a brush mark and no print.
  claim if succeeds and is_from_snow {
    @traces.marks.get(from) is some(mark)
      and mark.evidence.sign == (if gait is :sweeping { :brush_mark } else { :print(heading) })
      and mark.cover == 0
      and not @team.notebook.has(mark.evidence)
  }

  claim every spot: Spot {
    if spot != from or not is_from_snow { @traces.marks.get(spot) == (old @traces).marks.get(spot) }
  }

  // Each camera photographs her first step onto or beside it, with the heading of that step.
  claim if succeeds { @photos_follow(old @traces, heading) }

  time = if gait is :sweeping and @is_on_snow() { sweeping_time } else { 1 }
  if @ending is not none { fail Refusal.winter_is_over }
  if time > @time_left { fail Refusal.out_of_time }
  if not @valley.ground_at(@yeti.step(heading)).is_walkable { fail Refusal.blocked }

  @move(heading, gait)
  if @yeti == @team.site.camp { @has_raided = true }
  @spend(time)
}

// Spends a pace where she stands.
pub fn Winter.wait(edit self) {
  claim succeeds == (old @ending is none and old @time_left > 0)
  claim if fails { identical(self, old self) }

  // It leaves no mark, sets off no camera and steals nothing.
  claim identical(self, Winter { ..old self, time_left: @time_left, sighting: @sighting })
  claim if succeeds { @has_spent(1, old @time_left) }

  if @ending is not none { fail Refusal.winter_is_over }
  if @time_left == 0 { fail Refusal.out_of_time }

  @spend(1)
}

// The lanterns move for all of these paces, and only then does the watch look.
fn Winter.spend(edit self, paces: Size) {
  @time_left -= paces
  if @is_lit(@yeti) {
    @sighting = Sighting { spot: @yeti, paces: @paces_spent() }
    @time_left = 0
  }
}

// The lanterns have moved on by just these paces, and she's seen just if her spot is now lit. Then
// it's as if dawn had caught her there, and otherwise only those paces are gone.
spec fn Winter.has_spent(self, paces: Int, time_before: Int) -> Bool {
  @paces_spent() == @night_length - time_before + paces
    and if @is_lit(@yeti) {
      @sighting?.spot == @yeti and @time_left == 0 and not @is_home()
    } else {
      @sighting is none and @time_left == time_before - paces
    }
}

spec fn Winter.photos_follow(self, before: Traces, heading: Heading) -> Bool {
  every spot: Spot {
    is_in_shot = @team.site.cameras.has(spot) and site.is_on_or_beside(spot, @yeti)
    @traces.photo_follows(before, spot, heading, is_in_shot)
  }
}

// The mark goes on the spot that she leaves, so a print points at where she went next.
fn Winter.move(edit self, heading: Heading, gait: Gait) {
  if @is_on_snow() {
    match gait {
      :walking => @traces.tread(@yeti, heading)
      :sweeping => @traces.sweep(@yeti)
    }
  }

  @yeti = @yeti.step(heading)
  for camera in @team.site.cameras {
    if site.has_in_view(camera, @yeti) { @traces.photograph(camera, heading) }
  }
}

// What the morning would bring if she left no more traces, other than in a bolt that she
// can no longer avoid.
pub fn Winter.preview(self) -> Preview {
  // Whenever she can sleep, this is the same search that `sleep` claims to bring.
  claim if (@is_home() or @time_left == 0)
      and @bolted() returns home
      and home.next_search() returns search {
    result.report == search.report and result.interest == search.team.interest
  }

  // Whenever she can sleep, it has just the ending that the morning brings.
  claim if @slept() returns after { result.ending == after.ending }

  // While she has paces left, it supposes no bolt.
  claim if @time_left > 0 and @next_search() returns search { result.report == search.report }

  // Its traces are tonight's, with the bolt's once she has none, and every find is among them.
  claim if @time_left > 0 { identical(result.traces, @traces) }
  claim if @time_left == 0 and @bolted() returns home { identical(result.traces, home.traces) }
  claim every clue in result.report.clues { result.traces.has(clue.evidence) }

  var trial = copy self
  if @time_left == 0 { trial.bolt() }
  left = trial.traces
  report = trial.break_day()
  Preview {
    traces: left,
    report,
    interest: trial.team.interest,
    ending: trial.ending_after(report, @food()),
  }
}

fn Winter.bolt(edit self) {
  claim identical(self, Winter { ..old self, yeti: @yeti, traces: @traces })
  claim @is_home()
  claim if (old self).is_home() { identical(self, old self) }

  // She has no time to sweep, so she leaves a print on all the snow along her way home. No other
  // mark changes, so no old print is made new.
  spec way_home = (old self).way_home()
  claim every spot: Spot {
    if geometry.is_along(spot, old @yeti, way_home) and @valley.ground_at(spot) is :snow {
      @traces.marks.get(spot) is some(mark) and mark.evidence.sign is :print(_) and mark.cover == 0
    } else {
      @traces.marks.get(spot) == (old @traces).marks.get(spot)
    }
  }

  claim every spot, photo in (old @traces).photos { @traces.photos.get(spot) == photo }

  way = @way_home()
  for done, heading in way {
    // She's as far along the way as the steps that are done.
    invariant geometry.is_end_of(@yeti, old @yeti, way[..done])

    @move(heading, :walking)
  }
}

fn Winter.break_day(edit self) -> Report {
  claim identical(Search { team: @team, report: result }, (old self).next_search())

  @traces.snow(@tonight().snowfall)
  @team.search(@valley, @traces, @tonight().boredom, @sighting?.spot)
}

// Ends the night, and plays out the morning. If she must bolt, she runs for home without sweeping,
// and drops her loot.
pub fn Winter.sleep(edit self) -> Report {
  claim fails == (old @ending is not none or (not (old self).is_home() and old @time_left > 0))
  claim if fails { identical(self, old self) }

  // Each of these is spelled out below, in the same order.
  claim if succeeds { @has_settled_after(old self) }
  claim if succeeds { @has_weathered_after(old self) }
  claim if succeeds { @has_searched_after(old self, result) }
  claim if succeeds { @has_noted_every_mark(result) }
  claim if succeeds { @has_not_peeked_after(old self, result) }
  claim if succeeds { @has_ended_rightly_after(old self, result) }
  claim if succeeds and @ending is none { @has_its_paces() }
  claim if succeeds and @ending is none { @has_fair_watch_after(old self) }

  if @ending is not none { fail Refusal.winter_is_over }
  if not @can_end_night() { fail Refusal.far_from_home }

  food = @food()
  @bolt()
  report = @break_day()

  // The search notes each mark's id, and no other evidence has that id.
  prove every clue in @team.notebook.clues { @traces.has_issued(clue.evidence) }
  prove @has_noted_every_mark(report)

  @larder = max(food - appetite, 0)
  @alarm = @next_alarm()
  @has_raided = false
  @sighting = none
  @ending = @ending_after(report, food)
  if @ending is none {
    @team.move_on(@valley, report)
    @traces.reload_cameras()
    @night += 1
    @begin_night()
  }

  report
}

// Every night has time for a raid, so if the camp is too far for a short one, dawn waits.
fn Winter.begin_night(edit self) {
  proved require @sighting is none

  @watch = posted(@team, @valley, @alarm, @night)
  @night_length = max(usual_paces(@night), 2 * @valley.commute(@den, @team.site.camp))
  @time_left = @night_length
}

fn Winter.ending_after(self, report: Report, food: Int) -> Ending? {
  if food < appetite { return :starved }
  if report.entered == @den { return :discovered }
  if @team.interest == 0 { return :abandoned }
  if @night + 1 == @outlooks.size { return :spring }
  none
}

// Don't pass this the den, or a Winter, or the lanterns could give her away. So could the length of
// her night, which is why this goes by the usual one.
fn posted(team: Expedition, land: Valley, alarm: Size, night: Size) -> Watch {
  Watch.post(land, team.site, team.notebook.open_caves(), alarm, usual_paces(night))
}

// What `sleep` claims, by subject. `self` is the game after the morning, and `bedtime` is the game
// just before she slept.

// She's home and has eaten. Only a step into the camp raises the alarm, and a bolt through it
// doesn't.
spec fn Winter.has_settled_after(self, bedtime: Winter) -> Bool {
  alarm_change = if bedtime.has_raided { 1 } else if bedtime.alarm > 0 { -1 } else { 0 }
  @is_home()
    and @sighting is none
    and not @has_raided
    and @larder == max(meals_at(bedtime) - appetite, 0)
    and @alarm == bedtime.alarm + alarm_change
}

// The dish only counts if she has brought it home.
spec fn meals_at(bedtime: Winter) -> Int {
  bedtime.larder
    + if bedtime.is_home() and bedtime.has_raided { bedtime.tonight().dish.meals } else { 0 }
}

// Just the forecast snow falls, on the marks as she left them. No photo is kept for another day.
spec fn Winter.has_weathered_after(self, bedtime: Winter) -> Bool {
  snowfall = @outlooks[bedtime.night].snowfall
  traces.is_after_snow(@traces.marks, bedtime.bolted().traces.marks, snowfall)
    and (@ending is not none or @traces.photos.is_empty())
}

// The morning's finds and any sighting are all that the scientists gain, and they read them
// rightly.
spec fn Winter.has_searched_after(self, bedtime: Winter, report: Report) -> Bool {
  (notes, old_notes) = (@team.notebook, bedtime.team.notebook)
  (was_seen, boredom) = (bedtime.sighting is not none, @outlooks[bedtime.night].boredom)
  notes.clues == old_notes.clues + report.clues
    and (every clue in report.clues { old_notes.is_right_reading(clue, @valley) })
    and @team.interest
      == expedition.interest_after(bedtime.team.interest, report.clues, was_seen, boredom)
    and expedition.is_right_search(report.entered, notes.clues, old_notes.ruled_out)
}

// Every mark in a spot that they reached is itself in the notebook, and not just its id.
spec fn Winter.has_noted_every_mark(self, report: Report) -> Bool {
  every spot in report.reached {
    if @traces.marks.get(spot) is some(mark) {
      any clue in @team.notebook.clues { clue.evidence == mark.evidence }
    }
  }
}

// All that the scientists do follows from the land, the traces and any sighting. The watch follows
// from the land, the alarm, the date and what they know.
spec fn Winter.has_not_peeked_after(self, bedtime: Winter, report: Report) -> Bool {
  search = bedtime.bolted().next_search()
  report == search.report
    and if @ending is none {
      identical(@team, moved_on(search.team, @valley, report))
        and identical(@watch, posted(@team, @valley, @alarm, @night))
    } else {
      identical(@team, search.team)
    }
}

spec fn Winter.has_ended_rightly_after(self, bedtime: Winter, report: Report) -> Bool {
  meals = meals_at(bedtime)

  // Starving comes first, then discovery, then abandonment, and spring only after the last night.
  is_in_order = if meals < 2 {
    @ending == :starved
  } else if report.entered == @den {
    @ending == :discovered
  } else if @team.interest == 0 {
    @ending == :abandoned
  } else if bedtime.night == @outlooks.size - 1 {
    @ending == :spring
  } else {
    @ending is none and @night == bedtime.night + 1
  }

  // She loses only for a reason that she could see. No proof needs this, but the order above reads
  // like the code, and could share its mistakes.
  has_reason = match @ending {
    some(:starved) => meals < appetite
    some(:abandoned) => @team.interest == 0
    some(:discovered) => @team.notebook.suspicion(@den) >= expedition.certainty
    else => meals >= appetite and @team.interest > 0 and report.entered != @den
  }

  is_in_order and has_reason
}

// The next night has its usual paces, whatever was left of this one, unless they're too few to walk
// to the camp and back. Then it has just enough, which never changes the first six nights.
spec fn Winter.has_its_paces(self) -> Bool {
  (usual, round_trip) = (usual_paces(@night), 2 * @valley.commute(@den, @team.site.camp))
  @time_left == @night_length
    and round_trip <= @time_left
    and usual <= @time_left
    and (@time_left == usual or @time_left == round_trip)
    and (@night >= 6 or @time_left == 60)
}

// They can't cross off her den without finding her, so the watch always leaves her a raid.
spec fn Winter.has_fair_watch_after(self, bedtime: Winter) -> Bool {
  if not bedtime.team.notebook.ruled_out.has(@den) {
    not @team.notebook.ruled_out.has(@den)
      and @watch.is_fair_to(@den, @valley, @team.site.camp, usual_paces(@night))
  }
}

// What follows is only for the claims, which can't call a method that edits its receiver.

fn Winter.bolted(self) -> Winter {
  var after = self
  after.bolt()
  after
}

fn Winter.slept(self) -> Winter {
  var after = self
  _ = after.sleep()
  after
}

fn snowed(left: Traces, centimeters: Size) -> Traces {
  var after = left
  after.snow(centimeters)
  after
}

data Search { team: Expedition, report: Report }

fn Winter.next_search(self) -> Search {
  searched(
    @team,
    @valley,
    snowed(@traces, @tonight().snowfall),
    @tonight().boredom,
    @sighting?.spot,
  )
}

// Don't pass these the den, or a Winter. The proof that they never peek rests on what they aren't
// told.
fn searched(
  team: Expedition,
  land: Valley,
  left: Traces,
  boredom: Size,
  sighting: Spot?,
) -> Search {
  var after = team
  report = after.search(land, left, boredom, sighting)
  Search { team: after, report }
}

fn moved_on(team: Expedition, land: Valley, report: Report) -> Expedition {
  var after = team
  after.move_on(land, report)
  after
}
