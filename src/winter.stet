// One game: the yeti's nights, and what comes of them.
import random
import ./almanac { Outlook }
import ./expedition { Expedition, Report }
import ./geometry { Heading, Spot }
import ./traces { Traces }
import ./valley { Cave, Valley }

// Time is counted in paces, and a plain step takes one.
pub const night_length = 60
pub const sweeping_time = 2

pub type Gait = walking | sweeping
pub type Refusal = blocked | out_of_time | far_from_home | winter_is_over
pub type Ending = spring | discovered | abandoned

pub type Winter {
  pub readonly valley: Valley,
  pub readonly den: Cave,
  pub readonly outlooks: List<Outlook>,
  pub readonly traces: Traces,
  pub readonly team: Expedition,
  pub readonly yeti: Spot,
  // This counts from 0.
  pub readonly night: Size = 0,
  pub readonly time_left: Size = night_length,
  pub readonly ending: Ending? = none,
}

pub fn Winter.new(seed: u32) -> Winter {
  var rng = random.new(seed)
  land = Valley.generate(edit rng)
  den = Cave.all[rng.below(Cave.all.size)]
  Winter.begin(land, den, almanac.draw(edit rng))
}

pub fn Winter.begin(take land: Valley, den: Cave, take outlooks: List<Outlook>) -> Winter {
  Winter {
    yeti: land.mouth(den),
    valley: land,
    den,
    outlooks,
    traces: Traces.new(),
    team: Expedition.arrive(),
  }
}

pub fn Winter.tonight(self) -> Outlook { @outlooks[@night] }

pub fn Winter.is_home(self) -> Bool { @yeti == @valley.mouth(@den) }

pub fn Winter.way_home(self) -> List<Heading> { @valley.route(@yeti, @valley.mouth(@den)) }

// Ice and rock take no prints, so there's nothing on them to sweep.
fn Winter.is_on_snow(self) -> Bool { @valley.ground_at(@yeti) is :snow }

pub fn Winter.step(edit self, heading: Heading, gait: Gait) {
  claim if fails { identical(self, old self) }

  time = if gait is :sweeping and @is_on_snow() { sweeping_time } else { 1 }
  if @ending is not none { fail Refusal.winter_is_over }
  if time > @time_left { fail Refusal.out_of_time }
  if not @valley.ground_at(@yeti.step(heading)).is_walkable { fail Refusal.blocked }

  @time_left -= time
  @move(heading, gait)
}

// The mark goes on the spot that she leaves, so a print points at where she went next.
fn Winter.move(edit self, heading: Heading, gait: Gait) {
  if @is_on_snow() {
    match gait {
      :walking => @traces.tread(@yeti, heading)
      :sweeping => @traces.sweep(@yeti)
    }
  }

  @yeti = @yeti.step(heading)
}

// Ends the night, and plays out the morning. If dawn has caught her outside, she bolts for home
// without sweeping.
pub fn Winter.sleep(edit self) -> Report {
  claim if fails { identical(self, old self) }

  if @ending is not none { fail Refusal.winter_is_over }
  if not @is_home() and @time_left > 0 { fail Refusal.far_from_home }

  for heading in @way_home() { @move(heading, :walking) }
  @traces.snow(@tonight().snowfall)
  report = @team.search(@valley, @traces, @tonight().boredom)
  @ending = @ending_after(report)
  if @ending is none {
    @night += 1
    @time_left = night_length
  }

  report
}

fn Winter.ending_after(self, report: Report) -> Ending? {
  if report.entered == @den { return :discovered }
  if @team.interest == 0 { return :abandoned }
  if @night + 1 == @outlooks.size { return :spring }
  none
}
