// Draws the valley. Each spot is two columns wide, so that it's about square. The game can be
// played without color.
import colors { ColorSupport }
import extra/tui { Frame, Run, Style }
import ./geometry { Heading, Spot }
import ./morning { Morning }
import ./notebook { Clue }
import ./paint { Paint }
import ./site
import ./traces { Evidence, Sign }
import ./valley { Cave, Ground }
import ./watch { Lantern }
import ./winter { Gait, Preview, Winter }

// A glyph in `ink`, on a background of `paper`.
type Tile { glyph: Text, ink: Paint, paper: Paint, is_bold: Bool = false, is_lit: Bool = false }
  claim is_readable(@glyph, @ink, @paper)

// A glyph has to show as it is, unless it's the cliffs' shading, and also once it's lit.
spec fn is_readable(glyph: Str, ink: Paint, paper: Paint) -> Bool {
  is_cliff = glyph == "▒▒" and paper is :cliff
  (ink.shows_on(paper) or is_cliff) and lit_ink(ink, paper).shows_on(:light)
}

// A glyph that's pale on dark takes its background's paint in the light.
fn lit_ink(ink: Paint, paper: Paint) -> Paint {
  if ink is :white | :ice_glint { paper } else { ink }
}

fn tile(glyph: Str, ink: Paint, paper: Paint) -> Tile {
  proved require is_readable(glyph, ink, paper)

  Tile { glyph, ink, paper }
}

// Light is in reverse video, which shows even without color, whatever the glyph. Its colors are
// swapped to allow for that.
fn Tile.style(self, palette: ColorSupport) -> Style {
  (ink, paper) = (@ink.color(palette), @paper.color(palette))
  (color, background) = if @is_lit { (paper, ink) } else { (ink, paper) }
  Style { color, background, bold: @is_bold, reverse: @is_lit }
}

fn Tile.run(self, palette: ColorSupport) -> Run { Run { text: @glyph, style: @style(palette) } }

fn Tile.shade_as_round(edit self) {
  proved require is_readable(@glyph, @ink, :round)

  if @glyph.is_blank() { self = round_tile } else { @paper = :round }
}

// The round and a camera's view each keep a tint of their own.
fn Tile.light(edit self) {
  @ink = lit_ink(@ink, @paper)
  @paper = match @paper {
    :watched => :lit_watched
    :round => :lit_round
    else => :light
  }

  @is_lit = true
}

const camp_tile = tile("/\\", :black, :camp)
const round_tile = tile("· ", :round_dot, :round)
const camera_tile = tile("[o", :white, :camera)

fn den_tile(den: Cave) -> Tile { tile("⌂{den.letter}", :white, :home) }

fn ground_tile(ground: Ground) -> Tile {
  match ground {
    :snow => tile("  ", :black, :snow)
    :ice => tile("==", :ice_glint, :ice)
    :rock => tile("::", :rock_grain, :rock)
    :pine => tile("▲▲", :pine, :snow)
    :cliff => tile("▒▒", :cliff_shading, :cliff)
  }
}

table symbol(sign: Sign) -> Str {
  :print(:north) => "↑"
  :print(:east)  => "→"
  :print(:south) => "↓"
  :print(:west)  => "←"
  :photo(:north) => "⇑"
  :photo(:east)  => "⇒"
  :photo(:south) => "⇓"
  :photo(:west)  => "⇐"
  :brush_mark    => "~"
}

// No two signs look alike, even without color.
claim every a: Sign, b: Sign {
  if a != b { symbol(a) != symbol(b) }
}

// Evidence that the scientists get to is bold, with a capital for the cave that it points to.
fn clue_tile(clue: Clue, den: Cave, is_found: Bool) -> Tile {
  letter = clue.cave?.letter else " "
  glyph = symbol(clue.evidence.sign) + if is_found { "{letter}" } else { letter.lower_ascii() }
  ink: Paint = match (clue.cave == den, is_found) {
    (true, true) => :home
    (true, false) => :faint_home
    (false, true) => :black
    (false, false) => :faint_mark
  }

  Tile { glyph, ink, paper: :snow, is_bold: is_found }
}

// Once evidence has been examined, it's just a dent in the snow.
fn evidence_tile(game: Winter, evidence: Evidence, found: [Clue]) -> Tile {
  notes = game.team.notebook
  if notes.has(evidence) {
    return tile("{symbol(evidence.sign)} ", :examined_mark, :snow)
  }

  is_found = found.any(clue => clue.evidence == evidence)
  clue_tile(notes.interpret(evidence, game.valley), game.den, is_found)
}

fn yeti_tile(gait: Gait) -> Tile {
  glyph = if gait is :sweeping { "ÖΨ" } else { "ÖÖ" }
  Tile { glyph, ink: :white, paper: :yeti, is_bold: true }
}

fn lantern_tile(heading: Heading) -> Tile {
  glyph = "☼{symbol(:print(heading))}"
  Tile { glyph, ink: :lantern, paper: :snow, is_bold: true }
}

fn cave_tile(game: Winter, cave: Cave) -> Tile {
  if cave == game.den { return den_tile(cave) }
  if game.team.notebook.ruled_out.has(cave) {
    return tile("×{cave.letter}", :searched_letter, :searched_cave)
  }

  tile("∩{cave.letter}", :white, :black)
}

// The caves, the camp and the cameras, which are drawn in place of the ground.
fn landmark_tile(game: Winter, spot: Spot) -> Tile? {
  if game.valley.cave_at(spot) is some(cave) { return cave_tile(game, cave) }
  if spot == game.team.site.camp { return camp_tile }
  if game.team.site.cameras.has(spot) { return camera_tile }
  none
}

fn night_tile(game: Winter, preview: Preview, lanterns: [Lantern], spot: Spot) -> Tile {
  found = preview.report.clues
  if preview.traces.photos.get(spot) is some(photo) {
    return tile(evidence_tile(game, photo, found).glyph, :white, :camera)
  }

  if landmark_tile(game, spot) is some(landmark) { return landmark }

  ground = game.valley.ground_at(spot)
  is_watched =
    ground.is_walkable and game.team.site.cameras.any(camera => site.can_see(camera, spot))
  var shown = if preview.traces.marks.get(spot) is some(mark) {
    evidence_tile(game, mark.evidence, found)
  } else if lanterns.first_where(each => each.spot == spot) is some(lantern) {
    lantern_tile(lantern.heading)
  } else if is_watched {
    tile("*" + ground_tile(ground).glyph.last_bytes(1), :camera, :watched)
  } else {
    ground_tile(ground)
  }

  if is_watched {
    shown.paper = :watched
  } else if ground is :snow and game.team.site.round.has(spot) {
    shown.shade_as_round()
  }

  shown
}

// The scientists' map has only these clues on it, and shades the ground that they covered.
fn map_tile(game: Winter, clues: [Clue], covered: [Spot], spot: Spot) -> Tile {
  // The map always shows the camp, and nothing else looks like it.
  claim (result.glyph == "/\\") == (spot == game.team.site.camp)

  if spot == game.team.site.camp { return camp_tile }
  clue = clues.last_where(each => each.evidence.spot == spot)
  if clue is some(found) and found.evidence.sign is :photo(_) {
    return tile(clue_tile(found, game.den, true).glyph, :white, :camera)
  }

  if clue is none and landmark_tile(game, spot) is some(landmark) { return landmark }

  ground = game.valley.ground_at(spot)
  var shown = if clue is some(found) {
    clue_tile(found, game.den, true)
  } else {
    ground_tile(ground)
  }

  if ground is :snow | :pine { shown.paper = :daylit_snow }
  if ground is :snow and covered.has(spot) { shown.shade_as_round() }
  shown
}

fn put(edit frame: Frame, palette: ColorSupport, spot: Spot, shown: Tile) {
  frame.put(2 * spot.x, spot.y, shown.glyph, shown.style(palette))
}

fn fill(edit frame: Frame, palette: ColorSupport, tile_at: fn(Spot) -> Tile) {
  for y in 0..valley.height {
    for x in 0..valley.width {
      put(edit frame, palette, Spot { x, y }, tile_at(Spot { x, y }))
    }
  }
}

// The marks and photos come from the same preview as the gauges, so that the two agree.
pub fn draw_night(
  edit frame: Frame,
  palette: ColorSupport,
  game: Winter,
  preview: Preview,
  gait: Gait,
) {
  lanterns = game.lanterns()
  fill(edit frame, palette, spot => {
    var shown = if spot == game.yeti {
      yeti_tile(gait)
    } else {
      night_tile(game, preview, lanterns, spot)
    }

    if game.is_lit(spot) { shown.light() }
    shown
  })
}

// Each mark that `draw_night` hides under the camp or a camera, as (landmark, mark). The camp is
// first, and then the cameras from left to right.
pub fn covered_marks(palette: ColorSupport, game: Winter, preview: Preview) -> List<(Run, Run)> {
  cameras = game.team.site.cameras_from_left()
  ([game.team.site.camp] + cameras).filter_map(spot => {
    mark = try preview.traces.marks.get(spot)
    landmark = try landmark_tile(game, spot)
    (landmark.run(palette), evidence_tile(game, mark.evidence, preview.report.clues).run(palette))
  })
}

// The print that her bolt leaves where she was seen, which `draw_night` hides under her.
pub fn sighting_mark(palette: ColorSupport, game: Winter, preview: Preview) -> Run? {
  mark = try preview.traces.marks.get(try game.sighting?.spot)
  evidence_tile(game, mark.evidence, preview.report.clues).run(palette)
}

// Every clue of the winter so far, including those that have since been swept or buried.
pub fn draw_map(edit frame: Frame, palette: ColorSupport, game: Winter) {
  fill(edit frame, palette, spot => map_tile(game, game.team.notebook.clues, [], spot))
}

pub fn draw_morning(edit frame: Frame, palette: ColorSupport, replay: Morning) {
  (game, clues, covered) = (replay.dusk, replay.clues_so_far(), replay.reached_so_far())
  fill(edit frame, palette, spot => map_tile(game, clues, covered, spot))

  // They finish at the cave that they search, or else back in the camp.
  party = if not replay.is_over() {
    covered.last()
  } else {
    replay.report.entered.map(cave => beside(game, game.valley.mouth(cave)))
  }

  if party is some(spot) { put(edit frame, palette, spot, tile("@@", :black, :camp)) }
}

// The last spot before `goal` on the way from the camp.
fn beside(game: Winter, goal: Spot) -> Spot { game.valley.path(goal, game.team.site.camp)[0] }

// What the rules pages show a sample of.
pub type Swatch = yeti | camp | round | camera | photo | print | brush_mark | ice | lantern | light

pub fn Swatch.run(self, palette: ColorSupport) -> Run {
  var shown = match self {
    :yeti => yeti_tile(:walking)
    :camp => camp_tile
    :round => round_tile
    :camera => camera_tile
    :photo => tile("⇒B", :white, :camera)
    :print => tile("→B", :black, :snow)
    :brush_mark => tile("~B", :black, :snow)
    :ice => ground_tile(:ice)
    :lantern => lantern_tile(:east)
    :light => ground_tile(:snow)
  }

  if self is :lantern | :light { shown.light() }
  shown.run(palette)
}
