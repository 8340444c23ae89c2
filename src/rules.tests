// Plays random winters beside a plain diary of every mark, and checks the rules in NOTES.md against
// it.
import random { Rng }
import ./expedition { Report }
import ./geometry { Heading, Spot }
import ./helpers/steps { moves_in, random_night }
import ./traces { Sign }
import ./winter { Gait, Winter }

// `snow` is all that has fallen since the mark was made.
data Entry {
  spot: Spot,
  sign: Sign,
  snow: Int = 0,
  is_trodden_out: Bool = false,
  was_examined: Bool = false,
}

fn Entry.is_visible(self) -> Bool {
  not @is_trodden_out and @snow < if @sign is :brush_mark { 3 } else { 6 }
}

fn note_step(edit diary: List<Entry>, game: Winter, from: Spot, heading: Heading, gait: Gait) {
  if game.valley.ground_at(from) is not :snow { return }
  for edit entry in diary {
    if entry.spot == from { entry.is_trodden_out = true }
  }

  diary.push(Entry {
    spot: from,
    sign: if gait is :sweeping { :brush_mark } else { :print(heading) },
  })
}

// Takes a random night's steps, for as long as the night lasts.
fn roam(edit game: Winter, edit diary: List<Entry>, edit rng: Rng) {
  for move in moves_in(random_night(game, edit rng).join("")) {
    if game.time_left == 0 { return }
    heading = move.heading else panic("a random night has no waits")
    note_step(edit diary, game, game.yeti, heading, move.gait)
    game.step(heading, move.gait)
  }
}

// Whether they could have walked to every spot from the camp or a sighting, without leaving the
// spots they list.
fn is_one_walk(bedtime: Winter, report: Report) -> Bool {
  var walked: List<Spot> = [bedtime.team.site.camp], done = 0
  if bedtime.sighting is some(sighting) { walked.push_unique(sighting.spot) }
  while done < walked.size {
    for heading in Heading.all {
      next = walked[done].step(heading)
      if report.reached.has(next) and bedtime.valley.ground_at(next).is_walkable {
        walked.push_unique(next)
      }
    }

    done += 1
  }

  walked.size == report.reached.size
}

test "the scientists find just the new marks that lie where they walked" (seed: u32) {
  set_time_limit(120s)
  var game = Winter.new(seed), diary = List<Entry>(), rng = random.new(seed)
  while game.ending is none {
    roam(edit game, edit diary, edit rng)
    bedtime = game
    var spot = game.yeti
    for heading in game.way_home() {
      note_step(edit diary, game, spot, heading, :walking)
      spot = spot.step(heading)
    }

    report = game.sleep()
    expect is_one_walk(bedtime, report)
    preview = bedtime.preview()
    expect (preview.report, preview.interest, preview.ending)
      == (report, game.team.interest, game.ending)

    var expected = Set<(Spot, Sign)>(), prints = 0
    for edit entry in diary {
      entry.snow += bedtime.tonight().snowfall
      if entry.is_visible() and not entry.was_examined and report.reached.has(entry.spot) {
        entry.was_examined = true
        expected.add((entry.spot, entry.sign))
        if entry.sign is :print(_) { prints += 1 }
      }
    }

    marks =
      report.clues.map(clue => clue.evidence).filter(evidence => evidence.sign is not :photo(_))
    expect marks.size == expected.size
      and Set.of(marks.map(mark => (mark.spot, mark.sign))) == expected
    expect game.traces.marks.size == diary.count(entry => entry.is_visible())

    photos = report.clues.size - marks.size
    sightings = if bedtime.sighting is none { 0 } else { 1 }
    interest =
      bedtime.team.interest + 2 * prints + 12 * photos + 20 * sightings - bedtime.tonight().boredom
    expect game.team.interest == interest.clamp(0, 100)
    expect game.team.notebook.clues.size == bedtime.team.notebook.clues.size + report.clues.size
  }
}
