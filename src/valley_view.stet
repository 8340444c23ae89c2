// Draws the valley. Each spot is two columns wide, so that it's about square. The game can be
// played without color.
import colors { ColorSupport }
import extra/tui { Frame, Run, Style }
import ./geometry { Heading, Spot }
import ./morning { Morning }
import ./notebook { Clue }
import ./paint { Paint }
import ./site { Site, has_in_view }
import ./traces { Evidence, Mark, Sign }
import ./valley { Cave, Ground }
import ./watch { Lantern }
import ./winter { Gait, Preview, Winter }

// A glyph in `ink`, on a background of `paper`.
type Tile { glyph: Text, ink: Paint, paper: Paint, is_bold: Bool = false, is_lit: Bool = false }
  claim is_readable(@glyph, @ink, @paper)

// A glyph has to show as it is, unless it's the cliffs' shading, and also once it's lit.
spec fn is_readable(glyph: Str, ink: Paint, paper: Paint) -> Bool {
  is_cliff = glyph == "▒▒" and paper is :cliff
  (ink.shows_on(paper) or is_cliff) and lit_ink(ink, paper).shows_on(:light)
}

// A glyph that's pale on dark takes its background's paint in the light.
fn lit_ink(ink: Paint, paper: Paint) -> Paint {
  if ink is :white | :ice_glint { paper } else { ink }
}

fn tile(glyph: Str, ink: Paint, paper: Paint) -> Tile {
  proved require is_readable(glyph, ink, paper)

  Tile { glyph, ink, paper }
}

// Light is in reverse video, which shows even without color, whatever the glyph. Its colors are
// swapped to allow for that.
fn Tile.style(self, palette: ColorSupport) -> Style {
  (ink, paper) = (@ink.color(palette), @paper.color(palette))
  (color, background) = if @is_lit { (paper, ink) } else { (ink, paper) }
  Style { color, background, bold: @is_bold, reverse: @is_lit }
}

fn Tile.run(self, palette: ColorSupport) -> Run { Run { text: @glyph, style: @style(palette) } }

// The round and a camera's view each keep a tint of their own.
fn Tile.light(edit self) {
  @ink = lit_ink(@ink, @paper)
  @paper = match @paper {
    :camera_view => :lit_camera_view
    :round => :lit_round
    else => :light
  }

  @is_lit = true
}

// The background of whatever lies in the open: the ground, a mark or a lantern.
table Backdrop | paper: Paint {
  night        | :snow
  daylight     | :daylit_snow
  round        | :round
  camera_view  | :camera_view
}

// A camera's view has a * and the round has a dot, so that they show without color.
table ground_tile(ground: Ground, backdrop: Backdrop) -> Tile {
  :snow  | :camera_view => tile("* ", :camera, :camera_view)
  :ice   | :camera_view => tile("*=", :camera, :camera_view)
  :rock  | :camera_view => tile("*:", :camera, :camera_view)
  :snow  | :round       => tile("· ", :round_dot, :round)
  :snow  | :daylight    => tile("  ", :black, :daylit_snow)
  :pine  | :daylight    => tile("▲▲", :pine, :daylit_snow)
  :snow  | _            => tile("  ", :black, :snow)
  :pine  | _            => tile("▲▲", :pine, :snow)
  :ice   | _            => tile("==", :ice_glint, :ice)
  :rock  | _            => tile("::", :rock_grain, :rock)
  :cliff | _            => tile("▒▒", :cliff_shading, :cliff)
}

table symbol(sign: Sign) -> Str {
  :print(:north) => "↑"
  :print(:east)  => "→"
  :print(:south) => "↓"
  :print(:west)  => "←"
  :photo(:north) => "⇑"
  :photo(:east)  => "⇒"
  :photo(:south) => "⇓"
  :photo(:west)  => "⇐"
  :brush_mark    => "~"
}

// No two signs look alike, even without color.
claim every a: Sign, b: Sign {
  if a != b { symbol(a) != symbol(b) }
}

// What the scientists make of a piece of evidence, and the cave that it points to, if any. It's
// `missed` if they won't get to it in the morning, and `stale` once an earlier morning has.
type Reading = found(Cave?) | missed(Cave?) | stale

fn read_tonight(game: Winter, preview: Preview, evidence: Evidence) -> Reading {
  notes = game.team.notebook
  if notes.has(evidence) { return :stale }
  cave = notes.interpret(evidence, game.valley).cave
  is_found = preview.report.clues.any(clue => clue.evidence == evidence)
  if is_found { :found(cave) } else { :missed(cave) }
}

fn evidence_glyph(sign: Sign, reading: Reading) -> Text {
  match reading {
    :found(cave) => symbol(sign) + (cave?.letter else " ")
    :missed(cave) => symbol(sign) + (cave?.letter else " ").lower_ascii()
    :stale => symbol(sign) + " "
  }
}

fn mark_tile(sign: Sign, reading: Reading, den: Cave, backdrop: Backdrop) -> Tile {
  ink: Paint = match reading {
    :found(cave) => if cave == den { :home } else { :black }
    :missed(cave) => if cave == den { :faint_home } else { :faint_mark }
    :stale => :examined_mark
  }

  glyph = evidence_glyph(sign, reading)
  Tile { glyph, ink, paper: backdrop.paper, is_bold: reading is :found(_) }
}

fn tonights_mark_tile(game: Winter, preview: Preview, mark: Mark, backdrop: Backdrop) -> Tile {
  mark_tile(mark.evidence.sign, read_tonight(game, preview, mark.evidence), game.den, backdrop)
}

// A photo lies at its camera, and has a camera's colors.
fn photo_tile(sign: Sign, reading: Reading) -> Tile {
  tile(evidence_glyph(sign, reading), :white, :camera)
}

const camp_tile = tile("/\\", :black, :camp)
const camera_tile = tile("[o", :white, :camera)
const search_party_tile = tile("@@", :black, :camp)

fn yeti_tile(gait: Gait) -> Tile {
  glyph = if gait is :sweeping { "ÖΨ" } else { "ÖÖ" }
  Tile { glyph, ink: :white, paper: :yeti, is_bold: true }
}

fn lantern_tile(heading: Heading, backdrop: Backdrop) -> Tile {
  glyph = "☼{symbol(:print(heading))}"
  Tile { glyph, ink: :lantern, paper: backdrop.paper, is_bold: true }
}

fn cave_tile(game: Winter, cave: Cave) -> Tile {
  if cave == game.den { return tile("⌂{cave.letter}", :white, :home) }
  if game.team.notebook.ruled_out.has(cave) {
    return tile("×{cave.letter}", :searched_letter, :searched_cave)
  }

  tile("∩{cave.letter}", :white, :black)
}

// What a spot shows at night, from the top down: the first thing that's there hides all the rest.
fn night_tile(game: Winter, preview: Preview, gait: Gait, lanterns: [Lantern], spot: Spot) -> Tile {
  if spot == game.yeti { return yeti_tile(gait) }
  if preview.traces.photos.get(spot) is some(photo) {
    return photo_tile(photo.sign, read_tonight(game, preview, photo))
  }

  if game.valley.cave_at(spot) is some(cave) { return cave_tile(game, cave) }
  if spot == game.team.site.camp { return camp_tile }
  if game.team.site.cameras.has(spot) { return camera_tile }

  ground = game.valley.ground_at(spot)
  backdrop = night_backdrop(game.team.site, ground, spot)
  if preview.traces.marks.get(spot) is some(mark) {
    return tonights_mark_tile(game, preview, mark, backdrop)
  }

  if lanterns.first_where(each => each.spot == spot) is some(lantern) {
    return lantern_tile(lantern.heading, backdrop)
  }

  ground_tile(ground, backdrop)
}

// A camera's view is over the round, which only shows on snow.
fn night_backdrop(site: Site, ground: Ground, spot: Spot) -> Backdrop {
  if ground.is_walkable and site.cameras.any(camera => has_in_view(camera, spot)) {
    return :camera_view
  }

  if ground is :snow and site.round.has(spot) { :round } else { :night }
}

// The same for the scientists' map, which has only these clues on it, and shades the snow that
// they've `reached`.
fn map_tile(game: Winter, clues: [Clue], reached: [Spot], spot: Spot) -> Tile {
  // The map always shows the camp, and nothing else looks like it.
  claim (result.glyph == "/\\") == (spot == game.team.site.camp)

  ground = game.valley.ground_at(spot)
  backdrop: Backdrop = if ground is :snow and reached.has(spot) { :round } else { :daylight }

  if spot == game.team.site.camp { return camp_tile }
  if clues.last_where(each => each.evidence.spot == spot) is some(clue) {
    (sign, reading) = (clue.evidence.sign, Reading.found(clue.cave))
    return if sign is :photo(_) {
      photo_tile(sign, reading)
    } else {
      mark_tile(sign, reading, game.den, backdrop)
    }
  }

  if game.valley.cave_at(spot) is some(cave) { return cave_tile(game, cave) }
  if game.team.site.cameras.has(spot) { return camera_tile }
  ground_tile(ground, backdrop)
}

fn put(edit frame: Frame, palette: ColorSupport, spot: Spot, shown: Tile) {
  frame.put(2 * spot.x, spot.y, shown.glyph, shown.style(palette))
}

fn fill(edit frame: Frame, palette: ColorSupport, tile_at: fn(Spot) -> Tile) {
  for y in 0..valley.height {
    for x in 0..valley.width {
      put(edit frame, palette, Spot { x, y }, tile_at(Spot { x, y }))
    }
  }
}

// The marks and photos come from the same preview as the gauges, so that the two agree. The light
// falls on top of everything.
pub fn draw_night(
  edit frame: Frame,
  palette: ColorSupport,
  game: Winter,
  preview: Preview,
  gait: Gait,
) {
  lanterns = game.lanterns()
  fill(edit frame, palette, spot => {
    var shown = night_tile(game, preview, gait, lanterns, spot)
    if game.is_lit(spot) { shown.light() }
    shown
  })
}

// Each mark that `draw_night` hides under the camp or a camera, as (landmark, mark). The camp is
// first, and then the cameras from left to right.
pub fn covered_marks(palette: ColorSupport, game: Winter, preview: Preview) -> List<(Run, Run)> {
  cameras = game.team.site.cameras_from_left().map(camera => (camera, camera_tile))
  ([(game.team.site.camp, camp_tile)] + cameras).filter_map(((spot, landmark)) => {
    mark = try preview.traces.marks.get(spot)
    (landmark.run(palette), tonights_mark_tile(game, preview, mark, :night).run(palette))
  })
}

// The print that her bolt leaves where she was seen, which `draw_night` hides under her.
pub fn sighting_mark(palette: ColorSupport, game: Winter, preview: Preview) -> Run? {
  mark = try preview.traces.marks.get(try game.sighting?.spot)
  tonights_mark_tile(game, preview, mark, :night).run(palette)
}

// Every clue of the winter so far, including those that have since been swept or buried.
pub fn draw_map(edit frame: Frame, palette: ColorSupport, game: Winter) {
  fill(edit frame, palette, spot => map_tile(game, game.team.notebook.clues, [], spot))
}

pub fn draw_morning(edit frame: Frame, palette: ColorSupport, replay: Morning) {
  (game, clues, reached) = (replay.bedtime, replay.clues_so_far(), replay.reached_so_far())
  fill(edit frame, palette, spot => map_tile(game, clues, reached, spot))

  // The search party is drawn over the map. They finish at the cave that they search, or else back
  // in the camp.
  party = if not replay.is_over() {
    reached.last()
  } else {
    replay.report.entered.map(cave => beside(game, game.valley.mouth(cave)))
  }

  if party is some(spot) { put(edit frame, palette, spot, search_party_tile) }
}

// The last spot before `goal` on the way from the camp.
fn beside(game: Winter, goal: Spot) -> Spot { game.valley.path(goal, game.team.site.camp)[0] }

// What the rules pages show a sample of.
pub type Swatch = yeti | camp | round | camera | photo | print | brush_mark | ice | lantern | light

pub fn Swatch.run(self, palette: ColorSupport) -> Run {
  var shown = match self {
    :yeti => yeti_tile(:walking)
    :camp => camp_tile
    :round => ground_tile(:snow, :round)
    :camera => camera_tile
    :photo => photo_tile(:photo(:east), :found(:b))
    :print => tile("→B", :black, :snow)
    :brush_mark => tile("~B", :black, :snow)
    :ice => ground_tile(:ice, :night)
    :lantern => lantern_tile(:east, :night)
    :light => ground_tile(:snow, :night)
  }

  if self is :lantern | :light { shown.light() }
  shown.run(palette)
}
