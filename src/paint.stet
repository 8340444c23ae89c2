// The valley's colors. Each has its own choice for a terminal with 16, since the nearest of those
// is often the same for a symbol as for the ground under it.
import colors { ColorSupport }
import extra/tui { Color }

// 0 to 7 are black, red, green, yellow, blue, magenta, cyan and white, and 8 to 15 are their bright
// forms. Some terminals show a color's two forms alike, so brightness alone tells nothing apart.
// Yellow is kept for the light.
pub table Paint   | of_256: u8 | of_16: u8 {
  black           | 16         | 0
  white           | 231        | 15
  snow            | 189        | 15
  daylit_snow     | 255        | 15
  ice             | 74         | 12
  ice_glint       | 195        | 15
  rock            | 247        | 7
  rock_grain      | 239        | 0
  pine            | 22         | 2
  cliff           | 235        | 0
  cliff_shading   | 238        | 8
  round           | 223        | 14
  round_dot       | 137        | 0
  camera_view     | 218        | 10
  light           | 228        | 11
  lit_round       | 226        | 11
  lit_camera_view | 220        | 11
  yeti            | 19         | 4
  camp            | 208        | 9
  camera          | 90         | 5
  lantern         | 130        | 5
  home            | 160        | 1
  faint_home      | 168        | 1
  faint_mark      | 61         | 4
  examined_mark   | 247        | 8
  searched_cave   | 238        | 8
  searched_letter | 245        | 7
}

pub fn Paint.color(self, palette: ColorSupport) -> Color {
  :numbered(if palette is :ansi16 { @of_16 } else { @of_256 })
}

// Whether a symbol in this paint shows against `paper`, with 256 colors and with 16.
pub spec fn Paint.shows_on(self, paper: Paint) -> Bool {
  @of_256 != paper.of_256 and @of_16 % 8 != paper.of_16 % 8
}
