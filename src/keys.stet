// The keys that every room shares, and the rows that offer keys to the player.
import extra/term_ui as ui
import extra/tui { Key, Run }
import ./app { App }
import ./picture { accent, muted }

pub fn is_typed(char: Char) -> Bool { ui.is_pressed(:char(char)) }

table Direction | arrow: Key | letter: Char | capital: Char | step: (i8, i8) {
  left          | :left      | 'h'          | 'H'           | (-1, 0)
  right         | :right     | 'l'          | 'L'           | (1, 0)
  up            | :up        | 'k'          | 'K'           | (0, -1)
  down          | :down      | 'j'          | 'J'           | (0, 1)
}

// Returns the step across and the step down, when an arrow or one of h, j, k and l is pressed.
pub fn pressed_step() -> (i8, i8)? {
  for direction in Direction.all {
    if ui.is_pressed(direction.arrow) or is_typed(direction.letter) { return direction.step }
  }

  none
}

// The same, with Shift held.
pub fn pressed_shifted_step() -> (i8, i8)? {
  for direction in Direction.all {
    if ui.is_pressed(direction.arrow, mods: :shift) or is_typed(direction.capital) {
      return direction.step
    }
  }

  none
}

// A key, and what it does.
pub type Hint = (Str, Str)

// Lists keys and what they do, on one row.
pub fn show_hints(hints: [Hint]) {
  var runs = List<Run>()
  for (key, action) in hints {
    runs.push(Run { text: key, style: accent })
    runs.push(Run { text: " {action}  ", style: muted })
  }

  ui.styled_text(runs, wraps: false)
}

// Shows a row that offers keys. While a dialog takes every key, the row is left blank.
pub fn unless_dialog(app: App, show_row: fn()) {
  if app.dialog is none { show_row() } else { ui.label("") }
}
