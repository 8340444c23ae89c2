// A morning that has already been played out, as it's replayed for the player.
import ./expedition { Report }
import ./geometry { Spot }
import ./notebook { Clue }
import ./winter { Winter }

// The replay covers this many spots at each beat.
const spots_per_beat = 3

// `bedtime` is the game just before she slept, and `shown` counts the spots that have been
// replayed.
pub type Morning { pub readonly bedtime: Winter, pub readonly report: Report, shown: Size }
  claim @shown <= @report.reached.size

pub fn Morning.new(take bedtime: Winter, take report: Report) -> Morning {
  Morning { bedtime, report, shown: 0 }
}

pub fn Morning.is_over(self) -> Bool { @shown == @report.reached.size }

pub fn Morning.advance(edit self) { @shown = min(@shown + spots_per_beat, @report.reached.size) }

pub fn Morning.skip(edit self) { @shown = @report.reached.size }

pub fn Morning.reached_so_far(self) -> [Spot] { @report.reached[..@shown] }

pub fn Morning.clues_so_far(self) -> List<Clue> {
  @report.clues.filter(clue => @reached_so_far().has(clue.evidence.spot))
}
