// Draws the valley. Each spot is two columns wide, so that it's about square.
import extra/tui { Color, Frame, Style }
import ./geometry { Spot }
import ./valley { Ground, Valley }

data Tile { glyph: Text, style: Style }

fn tile(glyph: Str, color: u8, background: u8) -> Tile {
  Tile { glyph, style: Style { color: :numbered(color), background: :numbered(background) } }
}

fn ground_tile(ground: Ground) -> Tile {
  match ground {
    :snow => tile("  ", 16, 189)
    :ice => tile("==", 195, 74)
    :rock => tile("∙:", 239, 247)
    :pine => tile("▲▲", 22, 189)
    :cliff => tile("▒▒", 238, 235)
  }
}

pub fn draw(edit frame: Frame, land: Valley) {
  for y in 0..valley.height {
    for x in 0..valley.width {
      spot = Spot { x, y }
      shown = if land.cave_at(spot) is some(cave) {
        tile("∩{cave.letter}", 231, 16)
      } else {
        ground_tile(land.ground_at(spot))
      }

      frame.put(2 * x, y, shown.glyph, shown.style)
    }
  }
}
