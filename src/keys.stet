// The keys that every room shares, and the line that lists a room's keys.
import extra/term_ui as ui
import extra/tui { Key, Run, Style }
import ./picture { muted }

pub fn is_typed(char: Char) -> Bool { ui.is_pressed(:char(char)) }

table Direction | arrow: Key | letter: Char | step_x: i8 | step_y: i8 {
  left          | :left      | 'h'          | -1         | 0
  right         | :right     | 'l'          | 1          | 0
  up            | :up        | 'k'          | 0          | -1
  down          | :down      | 'j'          | 0          | 1
}

// Returns the step across and the step down, when an arrow or one of h, j, k and l is pressed.
pub fn pressed_step() -> (i8, i8)? {
  for direction in Direction.all {
    if ui.is_pressed(direction.arrow) or is_typed(direction.letter) {
      return (direction.step_x, direction.step_y)
    }
  }

  none
}

// Lists keys and what they do, on one row.
pub fn show_hints(hints: [(Str, Str)]) {
  var runs = List<Run>()
  for (key, action) in hints {
    runs.push(Run { text: key, style: Style { color: :yellow } })
    runs.push(Run { text: " {action}  ", style: muted })
  }

  ui.styled_text(runs, wraps: false)
}
