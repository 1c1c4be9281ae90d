// Draws cloth on a terminal, with a column for each thread and two picks in each row of text.
import colors { ColorSupport }
import extra/tui { Frame, Run, Style }
import ./cloth { Row }
import ./dye { Color, Dye, Percent, rgb }
import ./xterm

// `grain` is how much darker a thread is where it dips under the weft. The 256 `numbered` colors
// are too coarse for that. With few colors or none, a dye is shown only by how dark it is.
pub type Ink = color(grain: Percent) | numbered | shades

pub table ink_for(support: ColorSupport) -> Ink {
  :true_color                    => :color(4)
  :ansi256                       => :numbered
  :plain or :no_color or :ansi16 => :shades
}

const black = rgb(0, 0, 0)

// A row of text shows one pick above another.
pub const picks_per_row = 2

// The width of the column that each room has to the left of its cloth.
pub const side_width = 26

pub const wood = Style { color: :rgb(190, 140, 84) }
pub const muted = Style { dim: true }
pub const strong = Style { bold: true }

// For a key's name, or a mark on what's chosen.
pub const accent = Style { color: :yellow }

// For the ▶ and ◀ on either side of a cursor.
pub const pointer_style = Style { ..accent, bold: true }

pub fn on_screen(color: Color, ink: Ink) -> tui.Color {
  if ink is :numbered { return :numbered(xterm.number_for(color)) }
  :rgb(color.red, color.green, color.blue)
}

// Returns the dot that stands for a bath, in the color of the dye itself.
pub fn dye_dot(dye: Dye, ink: Ink) -> Run {
  Run { text: "●", style: Style { color: on_screen(dye.color, ink) } }
}

// Returns from 0 for black to 255 for white.
pub fn lightness(color: Color) -> Int {
  (3 * Int(color.red) + 6 * Int(color.green) + Int(color.blue)) / 10
}

pub table shade(light: Int) -> Str {
  0..=44    => " "
  45..=99   => "░"
  100..=159 => "▒"
  160..=214 => "▓"
  else      => "█"
}

// Returns a block of one color that's this many columns wide.
pub fn solid(color: Color, width: Size, ink: Ink) -> Run {
  match ink {
    :color(_) | :numbered => Run {
      text: "█".repeat(width),
      style: Style { color: on_screen(color, ink), background: on_screen(color, ink) },
    }
    :shades => Run { text: shade(lightness(color)).repeat(width) }
  }
}

// Draws the rows downward from `top`, two to a row of text. An odd one at the end is left out.
pub fn put_cloth(edit frame: Frame, left: Int, top: Int, rows: [Row], ink: Ink) {
  var pen = Pen { ink }
  for line in 0..rows.size / picks_per_row {
    (uppers, lowers) = (rows[picks_per_row * line], rows[picks_per_row * line + 1])
    for column, upper in uppers {
      (text, style) = pen.cell(upper, lowers[column], column)
      frame.put(left + column, top + line, text, style)
    }
  }
}

// Numbering a color takes a search, and thousands of cells share a few colors. So a pen keeps those
// that it has numbered. Its methods run for every cell, which is why they're inline.
type Pen { ink: Ink, numbered: Map<Color, tui.Color> = Map() }

inline fn Pen.color(edit self, color: Color) -> tui.Color {
  if @ink is not :numbered { return on_screen(color, @ink) }
  @numbered.get_or_insert_by(color, () => on_screen(color, :numbered))
}

// Returns the character and the style that show two picks of the thread in this column.
inline fn Pen.cell(edit self, upper: Color, lower: Color, column: Int) -> (Str, Style) {
  if @ink is :shades { return (shade(lightness(upper.blend(lower, 50))), Style {}) }

  (above, below) = grained(upper, lower, column, @ink)
  ("▀", Style { color: @color(above), background: @color(below) })
}

// A thread dips under the weft at every other pick, and its neighbors at the picks between.
fn grained(upper: Color, lower: Color, column: Int, ink: Ink) -> (Color, Color) {
  :color(grain) = ink else return (upper, lower)
  if column % 2 == 0 {
    (upper, lower.blend(black, grain))
  } else {
    (upper.blend(black, grain), lower)
  }
}
