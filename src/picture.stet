// Draws cloth on a terminal, with a column for each thread and two picks in each row of text.
import colors { ColorSupport }
import extra/tui { Frame, Run, Style }
import ./cloth { Row }
import ./dye { Color, Dye, Percent, rgb }

// `grain` is how much darker a thread is where it dips under the weft. A palette of 256 colors is
// too coarse for that. With few colors or none, a dye is shown only by how dark it is.
pub type Ink = color(grain: Percent) | shades

pub table ink_for(support: ColorSupport) -> Ink {
  :true_color                    => :color(4)
  :ansi256                       => :color(0)
  :plain or :no_color or :ansi16 => :shades
}

const black = rgb(0, 0, 0)

// The width of the column that each room has to the left of its cloth.
pub const side_width = 26

pub const wood = Style { color: :rgb(190, 140, 84) }
pub const muted = Style { dim: true }
pub const strong = Style { bold: true }

pub fn on_screen(color: Color) -> tui.Color { :rgb(color.red, color.green, color.blue) }

pub fn swatch(dye: Dye) -> Run {
  Run { text: "●", style: Style { color: on_screen(dye.color) } }
}

// Returns from 0 for black to 255 for white.
pub fn lightness(color: Color) -> Int {
  (3 * Int(color.red) + 6 * Int(color.green) + Int(color.blue)) / 10
}

pub table shade(light: Int) -> Str {
  0..=44    => " "
  45..=99   => "░"
  100..=159 => "▒"
  160..=214 => "▓"
  else      => "█"
}

// Returns a block of one color that's this many columns wide.
pub fn solid(color: Color, width: Size, ink: Ink) -> Run {
  match ink {
    :color(_) => Run {
      text: "█".repeat(width),
      style: Style { color: on_screen(color), background: on_screen(color) },
    }
    :shades => Run { text: shade(lightness(color)).repeat(width) }
  }
}

// Draws one row of text, whose top half is `upper` and whose bottom half is `lower`.
pub fn put_picks(edit frame: Frame, left: Int, top: Int, upper: Row, lower: Row, ink: Ink) {
  for column in 0..upper.size {
    match ink {
      :color(grain) => {
        style = Style {
          color: on_screen(upper[column].blend(black, if column % 2 == 0 { 0 } else { grain })),
          background: on_screen(
            lower[column].blend(black, if column % 2 == 0 { grain } else { 0 })
          ),
        }

        frame.put(left + column, top, "▀", style)
      }
      :shades => {
        mixed = upper[column].blend(lower[column], 50)
        frame.put(left + column, top, shade(lightness(mixed)), Style {})
      }
    }
  }
}

// Draws the rows downward from `top`. An odd one at the end is left out.
pub fn put_cloth(edit frame: Frame, left: Int, top: Int, rows: [Row], ink: Ink) {
  for line in 0..rows.size / 2 {
    put_picks(edit frame, left, top + line, rows[2 * line], rows[2 * line + 1], ink)
  }
}
