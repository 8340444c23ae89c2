// Draws the valley. Each spot is two columns wide, so that it's about square. Everything has a
// glyph of its own, so the game can be played without color.
import extra/tui { Frame, Style }
import ./geometry { Heading, Spot }
import ./site
import ./traces { Evidence }
import ./valley { Ground }
import ./winter { Gait, Winter }

// These are from the terminal's 256 colors.
const black = 16
const white = 231
const snow_color = 189
const round_color = 223
const watched_color = 217

data Tile { glyph: Text, style: Style }

fn tile(glyph: Str, color: u8, background: u8) -> Tile {
  Tile { glyph, style: Style { color: :numbered(color), background: :numbered(background) } }
}

// `blank` takes the place of untouched snow.
fn Tile.tint(edit self, background: u8, blank: Str) {
  @style.background = :numbered(background)
  if @glyph.is_blank() {
    @glyph = blank
    @style.color = :numbered(137)
  }
}

table arrow(heading: Heading) -> Str {
  :north => "↑"
  :east  => "→"
  :south => "↓"
  :west  => "←"
}

fn ground_tile(ground: Ground) -> Tile {
  match ground {
    :snow => tile("  ", black, snow_color)
    :ice => tile("==", 195, 74)
    :rock => tile("∙:", 239, 247)
    :pine => tile("▲▲", 22, snow_color)
    :cliff => tile("▒▒", 238, 235)
  }
}

fn mark_tile(evidence: Evidence) -> Tile {
  match evidence.sign {
    :print(heading) => tile("{arrow(heading)} ", black, snow_color)
    :photo(heading) => tile("[{arrow(heading)}", white, 124)
    :brush_mark => tile("~ ", 243, snow_color)
  }
}

fn yeti_tile(gait: Gait) -> Tile {
  glyph = if gait is :sweeping { "ÖΨ" } else { "ÖÖ" }
  Tile { glyph, style: Style { ..tile(glyph, white, 54).style, bold: true } }
}

fn night_tile(game: Winter, spot: Spot) -> Tile {
  if game.valley.cave_at(spot) is some(cave) {
    return if cave == game.den {
      tile("⌂{cave.letter}", white, 160)
    } else {
      tile("∩{cave.letter}", white, black)
    }
  }

  if spot == game.team.site.camp { return tile("/\\", black, 208) }
  if game.traces.photos.get(spot) is some(photo) { return mark_tile(photo) }
  if game.team.site.cameras.has(spot) { return tile("[o", white, 124) }

  ground = game.valley.ground_at(spot)
  var shown = if game.traces.marks.get(spot) is some(mark) {
    mark_tile(mark.evidence)
  } else {
    ground_tile(ground)
  }

  if ground.is_walkable and game.team.site.cameras.any(camera => site.can_see(camera, spot)) {
    shown.tint(watched_color, "* ")
  } else if ground is :snow and game.team.site.round.has(spot) {
    shown.tint(round_color, "· ")
  }

  shown
}

fn put(edit frame: Frame, spot: Spot, shown: Tile) {
  frame.put(2 * spot.x, spot.y, shown.glyph, shown.style)
}

pub fn draw_night(edit frame: Frame, game: Winter, gait: Gait) {
  for y in 0..valley.height {
    for x in 0..valley.width {
      put(edit frame, Spot { x, y }, night_tile(game, Spot { x, y }))
    }
  }

  put(edit frame, game.yeti, yeti_tile(gait))
}
