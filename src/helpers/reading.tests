// How every test reads the screen, whether the view drew it or a terminal shows it.
import extra/tui { Color, Frame, Run, Style }
import ../geometry { Spot }
import ../valley

// How something looks to the player. `ink` and `paper` are the colors' numbers, after any reverse
// video, which is how light shows with or without color.
pub data Look { ink: Int, paper: Int, is_bold: Bool, is_reversed: Bool }

const named_colors = [Color.black, :red, :green, :yellow, :blue, :magenta, :cyan, :white]

fn number_of(color: Color) -> Int? {
  if color is :numbered(number) { Int(number) } else { named_colors.find(color) }
}

// The terminal's own colors are taken to be white on black.
fn look_of(style: Style) -> Look {
  (color, background) = (number_of(style.color) else 7, number_of(style.background) else 0)
  (ink, paper) = if style.reverse { (background, color) } else { (color, background) }
  Look { ink, paper, is_bold: style.bold, is_reversed: style.reverse }
}

// Counts 8 to 15 as the colors that they're the bright forms of.
pub fn hue(number: Int) -> Int {
  if number < 16 { number % 8 } else { number }
}

pub fn Look.is_readable(self) -> Bool { hue(@ink) != hue(@paper) }

// One character on the screen.
pub data Cell { symbol: Char, look: Look }

// The two cells that show a spot in the valley.
pub data Square { glyph: Text, look: Look }

pub data Screen { text: Text, runs: List<List<Run>>, columns: Size }

pub fn Screen.new(frame: Frame) -> Screen {
  Screen { text: frame.text(), runs: frame.runs(), columns: frame.columns }
}

pub fn Screen.contains(self, words: Str) -> Bool { @text.contains(words) }

pub fn Screen.cells(self, row: Int) -> List<Cell> {
  var cells = @runs[row].flat_map(run => {
    look = look_of(run.style)
    run.text.char_list().map(symbol => Cell { symbol, look })
  })

  // The runs leave out the blanks at the end of a row.
  cells.grow_to(@columns, Cell { symbol: ' ', look: look_of(Style {}) })
  cells
}

// The valley and the panel begin on the second line, and the valley has two cells for each spot.
const top = 1
const panel_column = 2 * valley.width + 1

pub fn is_in_valley(column: Int, row: Int) -> Bool {
  top <= row < top + valley.height and column < 2 * valley.width
}

fn Screen.row_of_squares(self, y: Int) -> List<Square> {
  @cells(top + y)[..2 * valley.width].chunks(2).map(pair => {
    expect pair[0].look == pair[1].look
    Square { glyph: "{pair[0].symbol}{pair[1].symbol}", look: pair[0].look }
  })
}

pub fn Screen.squares(self) -> Map<Spot, Square> {
  var squares = Map<Spot, Square>()
  for y in 0..valley.height {
    for x, square in @row_of_squares(y) { squares[Spot { x, y }] = square }
  }

  squares
}

// What a player can make out in a spot.
pub fn Screen.at(self, spot: Spot) -> Text {
  square = @row_of_squares(spot.y)[spot.x]
  if square.look.is_readable() { square.glyph } else { "  " }
}

pub fn spot(x: Int, y: Int) -> Spot { Spot { x, y } }

// Each glyph in the valley that begins with one of these symbols.
pub fn Screen.glyphs(self, symbols: Str) -> Map<Spot, Text> {
  var found = Map<Spot, Text>()
  for place, square in @squares() {
    if symbols.contains("{square.glyph.char_list()[0]}") { found[place] = square.glyph }
  }

  found
}

pub fn Screen.evidence(self) -> Map<Spot, Text> { @glyphs("↑→↓←⇑⇒⇓⇐~") }

pub fn Screen.lanterns(self) -> Map<Spot, Text> { @glyphs("☼") }

pub fn Screen.lit_spots(self) -> Set<Spot> {
  Set.of(@squares()
    .filter_map((place, square) => if square.look.is_reversed { place } else { none }))
}

// `line` counts from the panel's top.
pub fn Screen.panel_cells(self, line: Int) -> List<Cell> { @cells(top + line)[panel_column..] }

pub fn Screen.panel_line(self, line: Int) -> Text {
  @panel_cells(line).map(cell => "{cell.symbol}").join("").trim_end()
}

// The words of the panel's line that begins with `name`.
pub fn Screen.gauge(self, name: Str) -> List<Text> {
  for line in 0..valley.height {
    words = @panel_line(line).words().map(word => "{word}")
    if words.first() is some(first) and first == name { return words }
  }

  panic("the panel has no line for {name}")
}

// The paces that the panel says are left.
pub fn Screen.dark(self) -> Int {
  ["Dark", _, paces] = @panel_line(0).words().list() else panic("the panel begins with the dark")
  paces.to_int() else panic("the dark ends with a number")
}

// The panel's last line lists the marks under the camp and the cameras.
pub fn Screen.covered_marks(self) -> Text { @panel_line(valley.height - 1) }

pub fn Screen.expect_readings(self, readings: [(Str, Str)]) {
  for (name, reading) in readings { expect @gauge(name).has(reading) }
}

// Expects her at this spot, with this much of the dark left.
pub fn Screen.expect_yeti(self, x: Int, y: Int, dark: Int) {
  expect @at(spot(x, y)) == "ÖÖ" and @dark() == dark
}
